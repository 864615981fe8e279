# Reviews

## 2027-01-07, at 642d200: no bug found

### What was tried
- A separate model of placements, moves and repairs, on 10,000 generated maps and 280,000 objects. The maps had full, failed and weightless disks, shortfalls, every kind of limit, and the largest ids and weights. Brute force confirmed each spread, and that a waiting repair keeps the fewest copies, apart from NOTES.md's exception for short maps. Some runs were under the address and undefined-behavior sanitizers.
- README.md's release, its C example and its repairs, and the ticket's cases 1 to 3 and 5.
- The C calls from eight threads, with null empty lists, junk in the structs' padding, a layout that was moved, and arguments freed after the call.
- CR LF, a byte-order mark, signs and overlong numbers, a map given twice or as a folder, closed input, a full output device, and `where place` piped into `where repair`.
- A million objects with patterned numbers (5 s), two million lines about one object (0.6 s), and a million full disks (1 s).

### For the owner to decide
These aren't bugs, since README.md, NOTES.md or a ticket allows each one. They're listed because they could hurt, worst first. "The ticket's map" is the five disks of the ticket on full disks.

1. **Reports that are cut short can delete the last good copy.** In hosts/c/example.map, `3: 9 4 6 1` followed by `3: damaged 9 4 6` gives `read 1 write 9 4 6 delete 1`. If the second line is lost, it gives `3: delete 1 (spread 3)` and exits with 0. Should reports have an end mark?
2. **A repair that writes nothing still deletes the copies on failed disks.** In the ticket's map, fail disks 1 and 2, and mark 5 as full too. `3: 1 2 3` gives `3: wait 4 5 delete 1 2 (spread 1)`. If those machines were only down for a while, following that leaves one copy where there were three. The ticket's cases 3 and 8 ask for such deletes. Should they wait too, when so few copies work?
3. **A map that's cut short gives steps, and exits with 0.** Without example.map's last line, `3: 9 4 6`, which is in place, gets `read 4 6 write 1 delete 9`. Cutting its last weight from 16000 to 160 moves 7,368 of 10,000 objects. You accepted this for moves, and repairs now share it.
4. **A move can say that nothing works when a kept copy does.** In the ticket's map without the mark, give disk 3 no weight, and object 3 gets `keep 3`. Then fail disks 4 and 5, and the next move is `3: write 1 2 keep 4 5 (no working copy) (1 short)`. A repair finds the copy on disk 3.
5. **Two full disks can wait for each other.** In the ticket's map with disk 1 full too, `3: 1 3 5` gives `wait 4 keep 1`, and `1: 2 3 4` gives `wait 1 keep 4`. Neither disk gets any room back from these repairs. This follows from the open question in NOTES.md, and the other answer would cost each object a copy.
6. **A million repairs on a thousand disks can take minutes.** Under `copies 3 max_per_rack 1`, put 999 disks of weight 4000 in two racks, and one disk in a third. It takes 41 s if that disk weighs 4000, and 195 s if it weighs 1, against 5 s for three even racks. You accepted slow lookups on such maps before you asked for repairs in seconds.

Two other named gaps behave as README.md says, and you've settled both: a move may write to a full disk, and disks 81226 and 85608 have related scores.

## 2027-01-07, at 1aab4af: no bug found

This looked where the review above didn't. It didn't go over what README.md calls proved again.

### What was tried
- 1,000 histories of 25 changes each: disks that fail, come back, fill, move or leave, damaged copies, and new rules. About half of their 744,000 repairs were cut off at a random step. No step cost a working copy that the rule asks for, and on a healthy map one last repair put every readable object in place. Each change's moves agreed with a repair from the old placement.
- Running out of memory at each allocation of all eight calls, inside `copies_TRY`, with and without a heap. Later calls gave the same answers, and valgrind found no error or leak in the runs with a heap.
- The smallest thread stack, results freed on another thread, `fork` while threads were calling, and no `getentropy`. README.md's example linked statically and in a shared object, and the header compiled as C++.
- The shares of first copies, and of pairs of first and second copies, on 120 maps of 2 to 1,000 disks with patterned ids, such as network addresses and multiples of 65,536. None was four standard deviations off. A million patterned ids compile in 0.5 s.
- Steps or a map given as reports, which are refused, and a map through a link or a pipe. README.md's time and memory for a million repairs, and NOTES.md's 6%, are about right.

### For the owner to decide
These aren't bugs, since each follows from a rule or a limit in README.md or NOTES.md. They're worst first, and numbered on from those above.

7. **Two nodes with different versions of the map can delete every copy between them.** Let the old map be the ticket's disks 1 to 3. The new one has all five, unmarked, and `room 1 rack 3 machine 6 disk 6 weight 4000`. Once object 3's move has done its writes, the true report is `3: 1 2 3 4 5 6`. The old map gives `3: delete 4 5 6 (spread 3)`, the new one gives `3: delete 1 2 3 (spread 3)`, and both exit with 0. The move's own deletes are also 1 2 3, so one repair on the old map is enough. README.md warns of stale reports, but not of a stale map or of overlapping steps. Should it say to follow only one list of steps at a time?
8. **A move can delete the only copy of an object that waits.** In the ticket's map, mark disk 5 as full too. `3: 3` gives `3: wait 4 5 (spread 1)`. Now lower the rule to two copies. `where moves` gives `3: delete 3` and exits with 0, where a repair gives `3: wait 4 5 keep 3 (spread 1)`. Moves assume that every copy is in place, but an object may wait for a long time. Should README.md say to use only repairs while any object waits?
9. **Joining the nodes' reports can hide a line.** If one file has `3: 9 4 6 1` and ends with a comment and no newline, and the next has `3: damaged 9 4 6`, `cat` makes that part of the comment. In hosts/c/example.map it gives `3: delete 1 (spread 3)` and exits with 0. That's the harm of item 1, from files that are complete.
10. **A repair that waits may keep the copy on a disk that's being emptied, and delete a better one.** In the ticket's map, give disk 1 `weight 0 full`, and add `room 1 rack 1 machine 6 disk 6 weight 1`. `3: 1 3 5 6` gives `3: wait 4 delete 6 keep 1 (spread 3)`, since the lower number is kept. Keeping 6 would give the same count and spread, and make room on disk 1.
11. **Item 6's slow repairs also come on ordinary maps.** These are times for a million objects on a thousand disks, scaled up from 100,000 that all need repair, under `max_per_rack 1`. Three copies on three equal-sized racks take 69 s while one is being brought in at weight 1 against 4000. Fourteen copies on 14 racks take 28 s, and 50 on 50 take 210 s. Three copies on 50 racks take 5 s.
