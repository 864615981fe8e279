# Notes

## Rules that must always hold
1. **Two copies never share a rack when the rule forbids it.** The same goes for a room or a machine, and two copies never share a disk. That's of a placement, and rule 9 covers old copies that are kept beside it. The rule is never relaxed to make up a shortfall.
2. **Any shortfall is reported,** and there's only one if the working disks can't hold all the copies under the rule.
3. **A failed disk gets no copies, and marking it as failed moves only the copies that were on it.**
4. **The order in which equipment is listed never changes a placement.**
5. **Every node gets the same answer** from the same map, rule and object, on any processor and in any later version of the library. The scores never change. If two disks' scores tie, the lower id wins.
6. **The listed moves take an object from its old disks to its new ones,** with none left out and none needless. They're in the order that the objects were given, repeats included.
7. **A disk's share of the first copies follows its weight.** Later copies needn't. README.md gives the one exception, which is rare pairs of ids.
8. **Adding, removing or reweighting a disk moves at most one copy of an object,** to or from that disk. An expansion of any size moves copies only to its new or heavier disks.
9. **Steps never cost an object a copy, or crowd its copies together,** whether they're a move's or a repair's.
   - Once they're finished, it has at least as many working copies as it had, or else all that the rule asks for.
   - If it had a working copy, no room, rack or machine is then *crowded*, which is holding both more working copies than the rule allows and more than it held before.
   - If a repair's writes are done before its deletes, stopping it at any point never leaves the spread lower than was reported.
10. **One repair is enough.** When its steps are finished, asking again gives nothing to write or delete. If the object had a working copy, isn't short and doesn't wait, its copies are then exactly its placement, all working. One that waits needs another repair once the mark is gone.
11. **The order of the reports never changes a repair or the order of the repairs,** and nor does how they're repeated or split among lines.
12. **A repair never writes to a full disk.**
13. **Marking a disk as full never changes a placement, a move or a move's steps.**
14. **A repair that waits never deletes an undamaged copy on a failed disk,** whether or not it also writes.
15. **A map or reports whose last line has no newline are refused.** There's no end mark, so a cut goes unnoticed if it's just after a newline, and may if another file is joined to it.
16. **Joining files of reports hides no report, if each lacks at most its last newline.** The joined input is either read in full or refused.

README.md defines a working copy, a spread and a short map. For a move, the rule and each disk's room, rack and machine are the new map's, and what the object had is its old placement. For a repair, what it had is what was reported.

## Other rules

### Placements
- An object's copies are interchangeable. When a disk fails, the others stay on their disks but may shift up in the list, so erasure-coded shards, which need fixed positions, aren't catered for.
- Rooms, racks and machines have no weights of their own. Each weighs what its working disks add up to, and it fails when all of them are marked as failed.
- Keeping copies apart comes before following weights. With three copies on three racks, each rack gets a third of the copies whatever it weighs. On any map, later copies lean toward lighter equipment, since heavier equipment is likelier to be taken already. On racks that weigh 10, 10, 10 and 14, the light ones get 6% over their share of three copies.

### Which old copies are kept
An old copy is one outside the new placement. These rules are for an object that has a working copy.
- Its old copies are all deleted, unless it's short and they outnumber the disks that need a copy. Old copies that aren't working count in that number.
- In that case they're judged in turn, starting from the new placement. A move takes them best first, and a repair in rising order of disk number. A working one is deleted if keeping it too would leave its room, rack or machine crowded. Otherwise it's kept, and counts when the next is judged. One that isn't working is kept, and isn't counted.
- A repair that waits deletes what it would without the marks, apart from rule 14's copies and the fewest working copies that rule 9 needs. Those that bring the spread back are kept first, and then those that make up the number, each in rising order of disk number and passing over any that would crowd the others.
- In a short map, a repair that waits and has nothing to write deletes no working copy. That holds even if it has more copies than the rule asks for, or each repair could delete one more for the same write that waits, against rule 10.
- The number of copies doesn't limit a room, rack or machine that has no limit of its own. Under `copies 3 max_per_rack 1`, kept copies may bring a room to four.
- Until an object's steps are finished, a new copy may share a rack with an old one that's to be deleted.

### Input
- A last line's missing newline is named before any other fault in that line. The objects' numbers for `where place` and `where moves` need no last newline.
- A report's colon ends a word, so `3:1` is refused.
- In C, the full disks are a list beside the map, and not a field of a disk, which a caller that fills in the fields one by one could leave unset. An id there that the map doesn't list is ignored.
