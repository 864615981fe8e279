# Notes

## Rules that must always hold
1. **Two copies never share a rack when the rule forbids it.** The same goes for a room or a machine, and two copies never share a disk. That's of a placement, and rule 9 covers old copies that are kept beside it.
2. **Any shortfall is reported,** and there's only one if the working disks can't hold all the copies under the rule.
3. **A failed disk gets no copies, and marking it as failed moves only the copies that were on it.**
4. **The order in which equipment is listed never changes a placement.**
5. **Every node gets the same answer** from the same map, rule and object, on any processor and in any later version of the library. The scores never change. If two disks' scores tie, the lower id wins.
6. **The listed moves take an object from its old disks to its new ones,** with none left out and none needless. They're in the order that the objects were given, repeats included.
7. **A disk's share of the first copies follows its weight.** Later copies needn't. README.md gives the one exception, which is rare pairs of ids.
8. **Adding, removing or reweighting a disk moves at most one copy of an object,** to or from that disk. An expansion of any size moves copies only to its new or heavier disks.
9. **Steps never crowd copies together.** When an object that has a working copy has finished its steps, no room, rack or machine holds more of its working copies than the new rule allows, unless it held at least that many before.
10. **Steps never leave an object with fewer working copies than it had,** unless it still has all that the new rule asks for.
11. **One repair is enough.** When its steps are finished, asking again gives nothing to write or delete. If the object had a working copy, isn't short and doesn't wait, its copies are then exactly its placement, all working. One that waits needs another repair once the mark is gone.
12. **A repair never crowds copies or costs one,** in the sense of rules 9 and 10. With its writes done before its deletes, stopping it at any point never leaves the spread lower than was reported.
13. **The order of the reports never changes a repair or the order of the repairs,** and nor does how they're repeated or split among lines.
14. **A repair never writes to a full disk.**
15. **Marking a disk as full never changes a placement, a move or a move's steps.**
16. **A map or reports whose last line has no newline are refused.** There's no end mark, so a cut goes unnoticed if it's just after a newline, and may if another file is joined to it.
17. **Joining files of reports hides no report, if each lacks at most its last newline.** The joined input is either read in full or refused.
18. **A repair that waits never deletes an undamaged copy on a failed disk,** whether or not it also writes.

A working copy is an undamaged one on a disk that the new map lists and doesn't mark as failed, whatever its weight. Its room, rack and machine are those that the new map gives. An object's spread is the most of its working copies that could be taken together without breaking the rule.

## Other rules
- An object's copies are interchangeable. When a disk fails, the others stay on their disks but may shift up in the list, so erasure-coded shards, which need fixed positions, aren't catered for.
- Rooms, racks and machines have no weights of their own. Each weighs what its working disks add up to, and it fails when all of them are marked as failed.
- Racks' and machines' numbers are unique in the whole map, or a mistyped room would split one rack into two.
- Keeping copies apart comes before following weights. With three copies on three racks, each rack gets a third of the copies whatever it weighs. On any map, later copies lean toward lighter equipment, since heavier equipment is likelier to be taken already. On racks that weigh 10, 10, 10 and 14, the light ones get 6% over their share of three copies.
- A rule is never relaxed to make up a shortfall. Every object in a layout has the same shortfall, so placing any one tells whether the map is large enough.
- An object whose disks don't change has no move, even if it's short of copies or their order changes. The small caller still prints its shortfall.
- A disk that the new map leaves out isn't offered as a source. To empty a disk that still works, give it a weight of 0 first.
- A move's sources assume that the copies are where the old layout put them, so finish one set of moves before listing the next. Nor do later moves allow for a copy that was kept, and rule 9 doesn't count it for them. A repair does, if it's reported.
- Until an object's steps are finished, a new copy may share a rack with an old one that's to be deleted.
- An object with no working copy keeps all of its old ones.
- If an object is short and would lose more copies than it gains, the ones that it would lose are judged in turn, best first, starting from its new placement. A working one is deleted if keeping it too would give its room, rack or machine both more working copies than the new rule allows and more than it held before. Otherwise it's kept, and counts when the next is judged. One that isn't working is kept, and isn't counted.
- In any other move, every old copy that isn't in the new placement is deleted.
- The number of copies doesn't limit a room, rack or machine that has no limit of its own. Under `copies 3 max_per_rack 1`, kept copies may bring a room to four.
- A last line's missing newline is named before any other fault in that line. The objects' numbers for `where place` and `where moves` need no last newline.

## Other rules for repairs
- All of an object's reports are merged. A disk that's named twice counts once, and as damaged if either mention says so.
- With no working copy, nothing is written and every copy is kept. Otherwise each disk of the placement that lacks a working copy is written to, which replaces a damaged copy there, and if there's a write, every working copy is offered to read. If the disk is full, the write waits.
- Copies outside the placement are deleted, unless the map is short and they outnumber the writes, counting those that aren't working. Then they're judged as a short move's are, but in rising order of disk number, with the reported working copies as what was held before.
- Repairs are listed with the lowest spread first, and ties by rising object number. A reported object is left out only if it isn't short, and its copies are just its placement, all working.
- The disks to write to are listed best first, and the others in rising order.
- `where repair` exits with 1 if a reported object is short, waits or has no working copy. For bad input it names the line, prints no steps at all, and exits with 2.
- A report's colon ends a word, so `3:1` and `3 : 1` are both refused.

## Other rules for full disks
- A disk's line may have `full` once, before or after any `failed`. A disk that's both is simply failed. A full disk's copies work, and can be read and deleted.
- The disks that are waited for are listed best first, just after those to write to. Waiting isn't a shortfall, and changes neither the spread nor the order of the repairs. An object with no working copy waits for nothing.
- A repair that waits deletes what it would without the marks, apart from rule 18's copies, which count toward nothing, and the fewest working copies that rules 10 and 12 need. Those that bring the spread back are kept first, and then those that make up the number, each in rising order of disk number and passing over any that would crowd the others.
- In a short map, a repair that waits and has nothing to write deletes no working copy. That holds even if it has more copies than the rule asks for, or each repair could delete one more for the same write that waits, against rule 11.
- A program that marks no disk needs no change to its source, even if it fills in a disk's fields one by one. So the marks are a list beside the map, and not a field of a disk. An id there that the map doesn't list is ignored.
