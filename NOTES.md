# Notes

## Open questions
These were decided without the owner.

- **Should later steps allow for a copy that was kept?** Taken as no, since there's no table of objects, and steps assume that the copies are where the old map puts them. So a later map can write a copy into the rack of one that was kept, and nothing lists the kept one for deletion. Rule 9 doesn't count it. Whoever follows a `keep` has to remember that copy, and delete it once the object is whole. The alternative is for the caller to say where the object's copies really are.
- **Does the number of copies limit a room, rack or machine that has no limit of its own?** Taken as no, which deletes less. Under `copies 3 max_per_rack 1`, kept copies may bring a room to four.

## Rules that must always hold
1. **Two copies never share a rack when the rule forbids it.** The same goes for a room or a machine, and two copies never share a disk. That's of a placement, and rule 9 covers old copies that are kept beside it.
2. **Any shortfall is reported,** and there's only one if the working disks can't hold all the copies under the rule.
3. **A failed disk gets no copies, and marking it as failed moves only the copies that were on it.**
4. **The order in which equipment is listed never changes a placement.**
5. **Every node gets the same answer** from the same map, rule and object, on any processor and in any later version of the library. The scores never change. If two disks' scores tie, the lower id wins.
6. **The listed moves take an object from its old disks to its new ones,** with none left out and none needless. They're in the order that the objects were given, repeats included.
7. **A disk's share of the first copies follows its weight.** Later copies needn't. README.md gives the one exception, which is rare pairs of ids.
8. **Adding, removing or reweighting a disk moves at most one copy of an object,** to or from that disk. An expansion of any size moves copies only to its new or heavier disks.
9. **Steps never crowd copies together.** When an object that has a working copy has finished its steps, no room, rack or machine holds more of its working copies than the new rule allows, unless it held at least that many before.
10. **Steps never leave an object with fewer working copies than it had,** unless it still has all that the new rule asks for.

A working copy is one on a disk that the new map lists and doesn't mark as failed, whatever its weight. Its room, rack and machine are those that the new map gives.

## Other rules
- An object's copies are interchangeable. When a disk fails, the others stay on their disks but may shift up in the list, so erasure-coded shards, which need fixed positions, aren't catered for.
- Rooms, racks and machines have no weights of their own. Each weighs what its working disks add up to, and it fails when all of them are marked as failed.
- Racks' and machines' numbers are unique in the whole map, or a mistyped room would split one rack into two.
- Keeping copies apart comes before following weights. With three copies on three racks, each rack gets a third of the copies whatever it weighs. On any map, later copies lean toward lighter equipment, since heavier equipment is likelier to be taken already. On racks that weigh 10, 10, 10 and 14, the light ones get 6% over their share of three copies.
- A rule is never relaxed to make up a shortfall. Every object in a layout has the same shortfall, so placing any one tells whether the map is large enough.
- An object whose disks don't change has no move, even if it's short of copies or their order changes. The small caller still prints its shortfall.
- A disk that the new map leaves out isn't offered as a source. To empty a disk that still works, give it a weight of 0 first.
- A move's sources assume that the copies are where the old layout put them, so finish one set of moves before listing the next.
- Until an object's steps are finished, a new copy may share a rack with an old one that's to be deleted.
- An object with no working copy keeps all of its old ones.
- If an object is short and would lose more copies than it gains, the ones that it would lose are judged in turn, best first, starting from its new placement. A working one is deleted if keeping it too would give its room, rack or machine both more working copies than the new rule allows and more than it held before. Otherwise it's kept, and counts when the next is judged. One that isn't working is kept, and isn't counted.
- In any other move, every old copy that isn't in the new placement is deleted.
