# Reviews

## 2027-01-07, at 642d200: no bug found

### What was tried
- A separate model of placements, moves and repairs, on 10,000 generated maps and 280,000 objects. The maps had full, failed and weightless disks, shortfalls, every kind of limit, and the largest ids and weights. Brute force confirmed each spread, and that a waiting repair keeps the fewest copies, apart from NOTES.md's exception for short maps. Some runs were under the address and undefined-behavior sanitizers.
- README.md's release, its C example and its repairs, and the ticket's cases 1 to 3 and 5.
- The C calls from eight threads, with null empty lists, junk in the structs' padding, a layout that was moved, and arguments freed after the call.
- CR LF, a byte-order mark, signs and overlong numbers, a map given twice or as a folder, closed input, a full output device, and `where place` piped into `where repair`.
- A million objects with patterned numbers (5 s), two million lines about one object (0.6 s), and a million full disks (1 s).

### For the owner to decide
These aren't bugs, since README.md, NOTES.md or a ticket allows each one. They're listed because they could hurt, worst first. "The ticket's map" is the five disks of the ticket on full disks.

1. **Reports that are cut short can delete the last good copy.** In hosts/c/example.map, `3: 9 4 6 1` followed by `3: damaged 9 4 6` gives `read 1 write 9 4 6 delete 1`. If the second line is lost, it gives `3: delete 1 (spread 3)` and exits with 0. Should reports have an end mark?
2. **A repair that writes nothing still deletes the copies on failed disks.** In the ticket's map, fail disks 1 and 2, and mark 5 as full too. `3: 1 2 3` gives `3: wait 4 5 delete 1 2 (spread 1)`. If those machines were only down for a while, following that leaves one copy where there were three. The ticket's cases 3 and 8 ask for such deletes. Should they wait too, when so few copies work?
3. **A map that's cut short gives steps, and exits with 0.** Without example.map's last line, `3: 9 4 6`, which is in place, gets `read 4 6 write 1 delete 9`. Cutting its last weight from 16000 to 160 moves 7,368 of 10,000 objects. You accepted this for moves, and repairs now share it.
4. **A move can say that nothing works when a kept copy does.** In the ticket's map without the mark, give disk 3 no weight, and object 3 gets `keep 3`. Then fail disks 4 and 5, and the next move is `3: write 1 2 keep 4 5 (no working copy) (1 short)`. A repair finds the copy on disk 3.
5. **Two full disks can wait for each other.** In the ticket's map with disk 1 full too, `3: 1 3 5` gives `wait 4 keep 1`, and `1: 2 3 4` gives `wait 1 keep 4`. Neither disk gets any room back from these repairs. This follows from the open question in NOTES.md, and the other answer would cost each object a copy.
6. **A million repairs on a thousand disks can take minutes.** Under `copies 3 max_per_rack 1`, put 999 disks of weight 4000 in two racks, and one disk in a third. It takes 41 s if that disk weighs 4000, and 195 s if it weighs 1, against 5 s for three even racks. You accepted slow lookups on such maps before you asked for repairs in seconds.

Two other named gaps behave as README.md says, and you've settled both: a move may write to a full disk, and disks 81226 and 85608 have related scores.
