# Where the Copies Go

A library for C that computes which disks should hold an object's copies, from a weighted map of rooms, racks and machines. Every node that has the same map and rule gets the same answer, with no table of objects. Given two versions of the map, it lists the copies that must move, and the caller moves them. Given reports of where the copies really are, it lists the steps that repair them, most urgent first. Before you follow any steps, read [One list of steps at a time](#one-list-of-steps-at-a-time).

## Build and call it

    stet release copies.stet --lib c -o out

That writes out/libcopies.a and its headers. out/copies.h documents each call and field.

```c
#include <stdio.h>
#include "copies.h"

int main(void) {
  copies_Disk disks[] = {
    {.id = 1, .room = 1, .rack = 1, .machine = 1, .weight = 4000},
    {.id = 2, .room = 1, .rack = 1, .machine = 2, .weight = 4000},
    {.id = 3, .room = 1, .rack = 2, .machine = 3, .weight = 8000},
    {.id = 4, .room = 1, .rack = 3, .machine = 4, .weight = 8000, .is_failed = true},
  };
  copies_Rule rule = {.copies = 3, .max_per_rack = 1};
  copies_LayoutOrMapError layout = copies_Layout_compile((copies_DiskSlice){disks, 4}, &rule);
  if (layout.kind != copies_LayoutOrMapError_ok) return 1;

  copies_Placement placement = copies_Layout_place(&layout.ok, 42);
  for (size_t i = 0; i < placement.disks.size; i++) printf("disk %u\n", placement.disks.data[i]);
  if (placement.shortfall > 0) printf("%lld short\n", (long long)placement.shortfall);

  copies_drop_Placement(&placement);
  copies_drop_Layout(&layout.ok);
}
```

Save that as first.c and build it with `cc -iquote out first.c out/libcopies.a -pthread`. It prints two disks and `1 short`, since only two racks are working.

| Call | What it does |
|-|-|
| `copies_Layout_compile` | Checks a map, and compiles it with a rule: a number of copies, and optionally the most in one room, one rack and one machine. For several rules, compile a layout for each. |
| `copies_Layout_compile_with_full` | Does the same, and takes the ids of the disks that are full. Only repairs take notice of them. |
| `copies_Layout_place` | Gives an object's disks, best first, and its shortfall. |
| `copies_move_of`, `copies_moves` | Compare two layouts, for one object or a list. A move has the disks to read from, to write to and to delete from. Delete last, and if it has a shortfall or no source, only what `copies_steps_of` says to. An object with no move may still be short, so place any one to find out. |
| `copies_steps_of` | Gives an object's move, with its old copies split into those to delete and those to keep. |
| `copies_repair_of` | Takes a report of all of one object's good and damaged copies, and gives the disks to read from, write to, wait for, delete from and keep, with its spread and shortfall. It gives nothing if the object is whole and in place. |
| `copies_repairs` | Takes any number of reports, merges each object's, and lists the repairs, most urgent first. All of an object's reports have to be in one call. |

Free each result with its `copies_drop_…` function. Threads may share a layout. If memory runs out the process aborts, unless the call is inside `copies_TRY` (see out/copies_rt.h).

## The small caller

hosts/c/where.c reads maps like hosts/c/example.map, and takes objects' numbers on standard input.

    $ cc -O2 -iquote out hosts/c/where.c out/libcopies.a -pthread -o out/where
    $ seq 3 | out/where place hosts/c/example.map
    1: 1 9 8
    2: 1 5 8
    3: 9 4 6
    $ sed '/disk 4 /s/$/ failed/' hosts/c/example.map > out/new.map
    $ seq 3 | out/where moves hosts/c/example.map out/new.map
    3: read 9 6 write 5 delete 4

A line's parts come in the order `read`, `write`, `delete`, `keep`, and then any notes in brackets. Each list is best first, and an empty one is left out. If the new map has no room for all the copies, an old one that isn't replaced is kept, unless it would crowd the others (NOTES.md has the rule):

    3: read 1 2 write 4 delete 1 keep 3 (1 short)

Moves assume that every copy is where the old map put it, so later ones don't know of a copy that was kept. A repair deletes it once the map has room for the whole object.

A map whose last line has no newline is refused, even if that line has only blanks or a comment. **But a map has no end mark, so one that's cut just after a newline passes for a smaller map,** and `where moves` or `where repair` would say to move the copies off the disks that are missing. Check that a file is complete before you use it.

## Repairs

`where repair MAP` starts from what the disks really hold. Each line of standard input has an object's number with a colon attached, the disks that hold a good copy, and optionally `damaged` and those that hold a bad one. An object's lines are merged, wherever they come.

    $ cat reports
    1: 1 9 8 2
    2: 1 5
    3: 9 4 6
    2: 8
    3: damaged 4
    4: damaged 7
    $ out/where repair hosts/c/example.map < reports
    4: keep 7 (no working copy)
    3: read 6 9 write 4 (spread 2)
    1: delete 2 (spread 3)

Object 2 is whole and in place, so it's left out. An object's spread is the most of its working copies that the rule allows together, so under `max_per_rack 1` two in one rack count as one. The lowest spread comes first. `write` and `wait` are best first, and the other lists are in rising order. Finish an object's writes before its deletes. The exit status is 1 if an object is short, waits or has no working copy, and 2 for bad input, which gets no steps at all. NOTES.md has the rules.

**The steps trust the reports.** If a copy is reported as good but is bad or gone, the steps may delete the last real one. A copy that isn't reported is never read or deleted, and an object that no line names gets no line, even if it's lost. Use fresh reports from every node, and don't mix them with ones from before a repair.

Like a map, reports are refused if their last line has no newline, though an empty input is fine. **Reports that are cut just after a newline pass for complete,** and a lost line that called a copy damaged can get the last good one deleted.

You can join the nodes' files with `cat`. If one has no last newline, the next one's first report joins its last line, which is then refused. So that a comment can't hide that report, **a comment in reports is bad input if it has a colon with a digit just before it and no digit just after it.** `# 3: 1 2` is refused, and `# scanned at 12:30, rack: 1` is fine. Check that each file is complete before you join them, since the next file can cover up a cut.

A million objects on a thousand disks take 3.5 s and 270 MB if each has one line and few need repair, or 7 s and 570 MB if each copy has its own line and every object needs repair. In a short map, an object's time grows with the square of its working copies: 1,000 take 40 ms, 10,000 take 0.8 s, and 100,000 take 100 s.

Light equipment that the rule needs slows repairs a little, and many copies slow them more. These are times for a million objects that each have one line and need repair, under `max_per_rack 1`, on up to a thousand disks:

| Copies | Racks | Time |
|-:|-|-:|
| 3 | Three of 333 disks, all of weight 4000 | 3.2 s |
| 3 | The same, with the third rack's disks at weight 1 | 5.4 s |
| 3 | The same, with just one disk in the third rack, at weight 1 | 7.5 s |
| 3 | Three of 333 disks, two at the largest weight and one at weight 1 | 25 s |
| 14 | 14 even ones | 10 s |
| 50 | 50 even ones | 50 s |

## One list of steps at a time

**Steps that were made for different maps can delete every copy between them,** even from true reports and with exit status 0. No run can know of another, so nothing warns you. Take this map:

    copies 3 max_per_rack 1
    room 1 rack 1 machine 1 disk 1 weight 4000
    room 1 rack 2 machine 2 disk 2 weight 4000
    room 1 rack 3 machine 3 disk 3 weight 4000
    room 1 rack 1 machine 4 disk 4 weight 4000
    room 1 rack 2 machine 5 disk 5 weight 4000
    room 1 rack 3 machine 6 disk 6 weight 4000

From the report `3: 1 2 3 4 5 6`, a node that has it says `3: delete 1 2 3 (spread 3)`. A node that still has the old map, with only disks 1 to 3, says `3: delete 4 5 6 (spread 3)`. Following both leaves no copy.

**Follow one list of steps at a time, whether moves or repairs, made for the newest map. Finish or abandon it before gathering reports for the next.**

## Full disks

To stop repairs from writing to a disk that has filled up, put `full` after its weight, before or after any `failed`. It stays in its placements, and its copies can still be read and deleted. A write to it is listed under `wait`, and the object needs another repair once the mark is gone.

    $ sed '/disk 4 /s/$/ full/' hosts/c/example.map > out/full.map
    $ echo '3: 9' | out/where repair out/full.map
    3: read 9 write 6 wait 4 (spread 1)
    $ echo '3: 9 5 6' | out/where repair out/full.map
    3: wait 4 keep 5 (spread 3)

The second repair keeps the copy on disk 5, since the one that replaces it isn't written yet. While an object waits, it keeps the old copies that it needs for its count and its spread, and a repair judges them again once the mark is gone. NOTES.md has the rule.

A repair that waits also keeps every undamaged copy on a disk that's marked as failed, since the disk may come back. Those copies aren't read, and count toward nothing.

    $ sed '/disk 6 /s/$/ failed/' out/full.map > out/down.map
    $ echo '3: 9 6' | out/where repair out/down.map
    3: read 9 write 7 wait 4 keep 6 (spread 1)

**`where place` and `where moves` accept the mark and take no notice of it,** so a move may still say to write to a full disk.

## How it picks

Each disk gets a score from the object's number and its own id and weight (weighted rendezvous hashing). Disks are taken best first, passing over failed ones and any that the rule has no room for. No score depends on another disk, so adding, removing or reweighting one moves at most one copy of an object, and only to or from that disk.

Only first copies follow the weights, and rare pairs of ids have related scores, which can skew a very small map. With just disks 81226 and 85608, weighted 1 and 2, the first gets 18% of first copies and not 33%. Among 10 disks it's 6% over its share, and among 100 no error was seen.

The price of this method is that a lookup hashes every disk, though in vectors, and only scores a few. These are hosts/c/bench.c's times on one Xeon core, for three copies on separate racks:

| Disks | Compile | Place |
|-:|-:|-:|
| 1,000 | 0.1 ms | 1.4 µs |
| 10,000 | 1.3 ms | 3.2 µs |
| 100,000 | 13 ms | 23 µs |
| 1,000,000 | 190 ms | 340 µs |

Time also grows with the square of the number of copies: among 10,000 disks, 14 copies take 9 µs, 1,000 take 17 ms, and 10,000 take 0.6 s. Compiling grows with the disks times the copies, so 10,000 copies among 100,000 disks take 3 s. A rule that depends on a tiny part of the map is slower too: 12 µs if it needs a room with 1% of the weight, and up to 70 µs if it needs a disk with almost none, which among a million disks is 10 ms.

## What's proved, and what's tested

These are proved for every map, rule, object and report. proved.stet and copies.stet state them exactly. A *working* copy is an undamaged one on a disk that the map lists and doesn't mark as failed. For a move, that's the new map. If a map has no room for all the copies that the rule asks for, the map and its objects are *short*.

Placements:

- A placement never has more copies in a room, rack or machine than the rule allows, or two on a disk, or one on a disk that has failed or has no weight.
- Its disks and its shortfall add up to the rule's copies, and no other choice of disks would have a smaller shortfall.
- The order of the disks never changes a placement, or whether the map is accepted.
- A placement is the one answer that a fixed definition allows, including its order and its ties. That definition is formula.stet, with `is_the_placement` and `obeys` in proved.stet. It shares no code with what places the copies, so a version that placed any object differently would fail the proof.

Moves:

- When disks are marked as failed, given no weight or removed, every copy on another disk stays there. An object that had none on them keeps its exact placement.
- When disks are added, no longer marked as failed, or made heavier, copies move only to those disks, and no object ends up with fewer. When disks are made lighter, copies move only from them.
- If just one disk changes in one of those ways, an object moves at most one copy, and only to or from that disk.
- A move names exactly the disks that lose a copy, those that gain one, and the old ones that still work, each once and best first. An object has a move just when its set of disks changes.
- A list of moves is in the order that the objects were given, and has an object's move as often as it was given.
- A move's steps either delete or keep each copy that it gives up, and list them best first. An object with no working copy keeps them all, and any other keeps none unless the map is short.

Repairs:

- An object has no repair just when the map isn't short and its copies are its placement, all working.
- With no working copy, a repair writes nothing, waits for nothing and keeps every copy.
- Otherwise it writes to just the disks of the placement that lack a working copy, but waits for any of those that are full. If it writes, it offers every working copy to read.
- It deletes only copies outside the placement, and lists the rest of those as kept. While it waits, it may keep undamaged ones on the map's disks. Apart from that, it keeps none unless the map is short and they outnumber the writes and waits.
- A repair's spread is the most working copies that can be taken together without breaking the rule. If its writes are done before its deletes, stopping it at any point never leaves a lower spread than was reported.
- Once a repair is finished, asking again gives nothing to write or delete. If the object had a working copy, isn't short and doesn't wait, its copies are then exactly its placement, all working.
- A list of repairs has the lowest spread first, and ties by rising object number. It has just the repairs that the reported objects would get one at a time, with each one's reports merged. The order of the reports, and how they're repeated or split, never changes it.

Once a move's steps or a repair are finished:

- The object has at least as many working copies as it had, or else all that the rule asks for.
- No room, rack or machine holds more of them than the rule allows, unless it held at least that many before.

Full disks:

- Marking disks as full never changes a placement, a move or a move's steps. Nor does it change a repair's spread or shortfall, or a repair that doesn't wait.
- A repair that waits keeps every undamaged copy on a disk that's marked as failed.
- It deletes only copies that it would without the marks. Any extra ones that it keeps are undamaged, and on disks that the map lists.

Calls:

- The library refuses a map just when it lists a disk twice, has a machine in two racks or a rack in two rooms, or comes with a rule of no copies. The fault that a refusal names is really there.
- Every call ends, and none panics unless memory runs out.

The proofs stop here:

- **Copies that aren't working have little protection.** Steps may delete one that's damaged or on a disk that isn't in the map, even when they write nothing to replace it. A move, or a repair that doesn't wait, may do the same to one on a failed disk.
- **A move's steps are those from `copies_steps_of`.** Deleting everything in a move's `from` can lose copies, if it has a shortfall or no source.
- Every write and delete is taken to succeed, even a delete on a failed disk or a move's write to a full one.
- Each rule is about one list of steps, with no other being followed meanwhile.
- Repairs take the reports to be true and complete. Moves take the copies to be just where the old map puts them, so they don't count one that earlier steps kept.
- The first three rules under Moves compare two maps under the same rule, with each disk staying in its machine, rack and room. They don't cover a change that both adds weight and takes some away, such as replacing a disk with one of another id. The listed moves are still exact for any change.
- The proofs can't notice an edit that's made to both the code and the definition of a placement. Never change what the definition computes.
- They're about the Stet source, and not the compiler's output or any C code. So how `where` reads maps and reports, prints steps and sets its exit status is only tested. They say nothing about time or memory.

These are only tested:

- First copies follow the weights, on maps of 4 and of 1,000 disks, and four pairs of disks have independent scores. Some rare pairs don't, as described above.
- A disk that's carried elsewhere moves at most two copies of an object, and so does swapping two disks' weights. Asking for more copies moves none of the old ones.
- Just which working copies are kept, in a short object's move or repair, or in a repair that waits. Waiting keeps no more of them than the count and the spread need, unless the object is short and has nothing to write. The small caller's lines match a plain version's, on generated changes and reports.
- On a map of equal disks, a lookup scores only a few. On generated maps of up to a thousand disks, repairs of two to four copies take at most four times as long when they need a room, rack or machine whose weights are as low as 1 against 4000.
- Maps and reports that stop in the middle of a line are refused, and joining whole files of reports hides no report, even if they lack their last newlines.
- The definition itself hasn't changed: 100,000 scores and 8,000 placements match a separate program's, and two real ties are pinned.
- Builds with and without AVX-512 both give those placements. No other kind of processor has been tried, but the scores use only integers.
- The C interface, its use from several threads, and the small caller, on maps of up to a million disks and reports of a million objects. test/hosts.sh and test/repair.sh run those tests, and need Python 3.

If a map has several faults, nothing checks which of them is named. The proved rules aren't checked again at run time.
