# Notes

## Open questions
The spec is a brief, so these were decided without the owner.

- **May the scores still change, or has data been placed by them?** Taken as placed, so they're left alone. But rare pairs of ids have related scores, which breaks rule 7 if the pair is much of the map. With just disks 81226 and 85608, weighted 1 and 2, the first gets 18% of first copies and not 33%. Among 10 disks it's 6% over its share, and among 100 no error was seen. A stronger `draw_of` would mend that, but would move nearly every object, so now is the cheapest time.
- **Should all the copies follow the weights, or just the first?** Taken as just the first. With three copies on racks that weigh 10, 10, 10 and 14, the light racks get 6% over their share and the heavy one 13% under. Correcting for that would make a disk's score depend on the rest of the map, so rule 8 would go.
- **When a change leaves room for fewer copies, may the small caller keep ones that break the rule?** Taken as yes, since deleting can't be undone. It prints `keep` and exits with 1, and the kept copies may share a rack with others. The alternative is to delete all but those in the new placement, as the library's move says.
- **Should the library list a move for an object that's short but has nothing to move?** Taken as no. Going from four copies to five on four racks gives no moves, and only a placement reports the shortfall. The alternative is an empty move for every object.
- **Should a map file mark its end?** Taken as no, so the small caller can take a file that was cut short for a smaller map, and list moves for it. Requiring a last line such as `end` would catch that, and refuse today's files.
- **Must lookups be fast with thousands of copies, or when a rule needs a disk of almost no weight?** Taken as no. README.md has the times. Either would need counts or an index for each branch of the tree.
- **Are an object's copies interchangeable?** Taken as yes. When a disk fails, the other copies stay on their disks, but may shift up in the list. Erasure-coded shards, which need fixed positions, aren't catered for.
- **Do rooms, racks and machines have weights of their own?** Taken as no. Each weighs what its working disks add up to, and it fails when all of them are marked as failed.
- **Is a rack's number unique in the whole map, or only in its room?** Taken as the whole map, and so is a machine's. Otherwise a mistyped room would split one rack into two, and it could get two copies. So a map that has a rack in two rooms, or a machine in two racks, is refused.

## Rules that must always hold
1. **Two copies never share a rack when the rule forbids it.** The same goes for a room or a machine, and two copies never share a disk.
2. **Any shortfall is reported,** and there's only one if the working disks can't hold all the copies under the rule.
3. **A failed disk gets no copies, and marking it as failed moves only the copies that were on it.**
4. **The order in which equipment is listed never changes a placement.**
5. **Every node gets the same answer** from the same map, rule and object, on any processor and in any later version of the library. If two disks' scores tie, the lower id wins.
6. **The listed moves take an object from its old disks to its new ones,** with none left out and none needless. They're in the order that the objects were given, repeats included.
7. **A disk's share of the first copies follows its weight.** There's a known exception, in the first open question.
8. **Adding, removing or reweighting a disk moves at most one copy of an object,** to or from that disk. An expansion of any size moves copies only to its new or heavier disks.

## Other rules
- Keeping copies apart comes before following weights. With three copies on three racks, each rack gets a third of the copies whatever it weighs. On any map, later copies lean toward lighter equipment, since heavier equipment is likelier to be taken already.
- A rule is never relaxed to make up a shortfall. Every object in a layout has the same shortfall, so placing any one tells whether the map is large enough.
- An object whose disks don't change has no move, even if it's short of copies or their order changes. The small caller still prints its shortfall.
- A disk that the new map leaves out isn't offered as a source. To empty a disk that still works, give it a weight of 0 first.
- A move's sources assume that the copies are where the old layout put them, so finish one set of moves before listing the next.
- The rule holds once an object's move is finished. Until its old copies are deleted, a new one may share a rack with one of them.
- The small caller prints `keep` in place of `delete` when an object has no working copy, or has a shortfall and would lose more copies than it gains. Later lists of moves don't know of a copy that was kept.
