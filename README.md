# Where the Copies Go

This is a library for storage services that are written in C. It computes which disks should hold the copies of an object, so that every node can find them without a table of objects and without asking the others. You give it a *map* of your disks, with their weights and the rooms, racks and machines that they're in, and a *rule*, such as three copies on separate racks. It then does three jobs:

- It **places** an object. Every node that has the same map and rule gets the same disks.
- It lists the copies that must **move** when the map changes.
- It lists the steps that **repair** objects, given reports of where their copies really are.

The library never touches a disk, so your program does the reading, writing and deleting. Before it does, read [How data can be lost](#how-data-can-be-lost).

## Try it

You need Stet and a C compiler. Run these commands in order, from the top of the project. The first two build the library and `where`, which is a small program that calls it.

    $ stet release copies.stet --lib c -o out
    $ cc -O2 -iquote out hosts/c/where.c out/libcopies.a -pthread -o out/where

Write a map of five disks in three racks. Its first line is the rule, which asks for three copies, with at most one in a rack.

    $ cat > out/five.map << END
    copies 3 max_per_rack 1
    room 1 rack 1 machine 1 disk 1 weight 4000
    room 1 rack 2 machine 2 disk 2 weight 4000
    room 1 rack 3 machine 3 disk 3 weight 4000
    room 1 rack 1 machine 4 disk 4 weight 4000
    room 1 rack 2 machine 5 disk 5 weight 4000
    END

**Place** objects 1 to 3. Each line gives an object's number, and then its disks, best first.

    $ seq 3 | out/where place out/five.map
    1: 1 3 2
    2: 1 5 3
    3: 4 5 3

Mark disk 4 as failed, and ask what has to **move**. Only object 3 had a copy there. You're told to read it from disk 5 or 3, write it to disk 1, and then delete it from disk 4.

    $ sed '/disk 4 /s/$/ failed/' out/five.map > out/new.map
    $ seq 3 | out/where moves out/five.map out/new.map
    3: read 5 3 write 1 delete 4

A move assumes that every copy is where the old map put it. To **repair** objects, report where their copies really are. Here object 1 has a copy too many, object 2 is whole and in place, and one of object 3's copies is damaged.

    $ cat > out/reports << END
    1: 1 2 3 4
    2: 1 5 3
    3: 4 5 damaged 3
    END
    $ out/where repair out/five.map < out/reports
    3: read 4 5 write 3 (spread 2)
    1: delete 4 (spread 3)

The most urgent repair comes first, and an object that needs none is left out.

## What `where` reads and prints

### Maps

A map's first line is its rule, and each other line is a disk, in any order. The parts in square brackets are optional.

    copies N [max_per_room N] [max_per_rack N] [max_per_machine N]
    room N rack N machine N disk N weight N [failed] [full]

- The rule asks for at least one copy. Its limits have to be in that order, and one that's 0 or left out doesn't apply. Two copies never share a disk.
- Each disk, machine and rack has a number that's unique among its kind in the whole map, so two racks can't both have a machine 1.
- A weight is the disk's capacity, in any unit that the whole map shares. A disk of weight 0 gets no copies, but can still be read while it's emptied.
- A `failed` disk gets no copies, and can't be read. A `full` one isn't written to by repairs, as [Full disks](#full-disks) describes. A disk may have each mark once, in either order, and one that has both is simply failed.
- Each N is a whole number from 0 to 4,294,967,295. Blank lines are skipped, and `#` starts a comment. The last line has to end with a newline, even if it has only blanks or a comment.

A map that has no rule is refused. One that has no room for all of the rule's copies, or no disks at all, is accepted. Such a map and its objects are *short*, and each of its objects is short of the same number of copies. hosts/c/example.map is a larger example.

### Objects and reports

`where place MAP` and `where moves OLD NEW` read one object's number from each line of standard input. It's a whole number from 0 to 18,446,744,073,709,551,615.

`where repair MAP` reads reports. Each line has an object's number with a colon attached, the disks that hold a good copy, and optionally `damaged` and those that hold a bad one. An object's lines are merged, wherever they come. A disk that's named twice counts once, and as damaged if either mention says so.

Reports may have blank lines and comments. Like a map, they're refused if their last line has no newline, though an empty input is fine. You can join the nodes' files with `cat`. If one has no last newline, the next one's first report joins its last line, which is then refused. So that a comment can't hide that report, a comment in reports is bad input if it has a colon with a digit just before it and no digit just after it. `# 3: 1 2` is refused, and `# scanned at 12:30, rack: 1` is fine.

### Steps

A move or a repair is one line. It has these parts in this order, and leaves out any that are empty or don't apply. A *working* copy is an undamaged one on a disk that the map lists and doesn't mark as failed, whatever its weight. For a move, that's the new map.

| Part | What it means |
|-|-|
| `read` | You can read the object from any of these disks. |
| `write` | Write it to each of these, in place of any damaged copy. |
| `wait` | These disks need a copy too, but are full. Only a repair waits. |
| `delete` | Delete these copies, once all of the writes are finished. |
| `keep` | Leave these old copies alone for now. |
| `(spread N)` | The rule allows at most N of the object's working copies together, so under `max_per_rack 1` two in one rack count as one. Only a repair has this, and the lowest comes first. |
| `(no working copy)` | The object can't be read, so all of its copies are kept. |
| `(N short)` | The map has no room for N of the copies. This is printed even for an object that has nothing to move. |

A move's lists are best first. So are a repair's `write` and `wait`, and its other lists are in rising order.

In a short map, an old copy that isn't replaced is kept, unless it would crowd the others. A repair deletes it once the map has room for the whole object. NOTES.md has the exact rule.

    $ sed '/disk 3 /s/4000/0/' out/five.map > out/short.map
    $ echo 3 | out/where moves out/five.map out/short.map
    3: keep 3 (1 short)

`where` exits with 1 if an object is short, waits or has no working copy. It exits with 2 for wrong arguments, bad input or output that can't be written, and says why on standard error. If any report is bad, it names the line and prints no steps at all.

### Full disks

To stop repairs from writing to a disk that has filled up, mark it as `full`. It stays in its placements, and its copies can still be read and deleted. A write to it is listed under `wait`, and the object needs another repair once the mark is gone.

    $ sed '/disk 4 /s/$/ full/' out/five.map > out/full.map
    $ echo '3: 3' | out/where repair out/full.map
    3: read 3 write 5 wait 4 (spread 1)
    $ echo '3: 1 3 5' | out/where repair out/full.map
    3: wait 4 keep 1 (spread 3)

The second repair keeps the copy on disk 1, since the one that replaces it isn't written yet. While an object waits, it keeps the old copies that it needs for its count and its spread, and a repair judges them again once the mark is gone. NOTES.md has the exact rule.

A repair that waits also keeps every undamaged copy on a disk that's marked as failed, since the disk may come back. Those copies aren't read, and count toward nothing.

    $ sed '/disk 2 /s/$/ failed/' out/full.map > out/down.map
    $ echo '3: 2 3' | out/where repair out/down.map
    3: read 3 write 5 wait 4 keep 2 (spread 1)

## How data can be lost

The library knows only what one call tells it, so nothing warns you of these mistakes. The examples use the five-disk map above.

**Follow one list of steps at a time, whether moves or repairs, made for the newest map.** Finish or abandon it before gathering reports for the next. Steps that were made for different maps can delete every copy between them, even from true reports and with exit status 0. Say that disk 6 is added to rack 3, and the report is `3: 1 2 3 4 5 6`. A node that has the new map says `3: delete 1 2 3 (spread 3)`. A node that still has an old one, with only disks 1 to 3, says `3: delete 4 5 6 (spread 3)`. Following both leaves no copy.

**Finish an object's writes before its deletes.** The steps take every write to succeed. From C, delete only what `copies_steps_of` or a repair says to. Deleting everything in a move's `from` can lose copies, if it has a shortfall or no source.

**While any object waits or has a kept copy, use repairs and not moves.** Moves assume that every copy is where the old map put it, so finish one set of them before listing the next.

- A move may delete the only copy of an object that waits. Say that disks 4 and 5 are full, so that object 3 is only on disk 3, and the rule is lowered to two copies. The move is `3: delete 3`, with exit status 0, where a repair keeps that copy.
- A move may say that no copy works when a kept one does. Say that object 3's copy was kept on disk 3, as in the short map above, and then disks 4 and 5 fail. The move says `(no working copy)`, where a repair reads from disk 3.

**The steps trust the reports.** If a copy is reported as good but is bad or gone, the steps may delete the last real one. A copy that isn't reported is never read or deleted, and an object that no line names gets no line, even if it's lost. Use fresh reports from every node, and don't mix them with ones from before a repair. All of an object's reports have to be in one run or call.

**Check that each map and each file of reports is complete before you use it.** Neither has an end mark, so a file that's cut just after a newline passes for a whole one.

- A map that's cut passes for a smaller map, and a move or a repair would say to move the copies off the disks that are missing.
- In reports, a lost line that called a copy damaged can get the last good one deleted.
- Check the files of reports before you join them, since the next file can cover up a cut in the middle of a line. If one is cut after the `1` of `14: 2`, and the next begins `3: damaged 4 5 3`, the line reads as a report of object 13.

**Copies that aren't working have little protection.** Steps may delete one that's damaged or on a disk that isn't in the map, even when they write nothing to replace it. A move, or a repair that doesn't wait, may do the same to one on a failed disk. Nor is a copy read from a disk that the map leaves out, so to empty a disk that still works, give it a weight of 0 first.

**An object that has no move may still be short of copies.** `where` prints its shortfall, but `copies_moves` lists nothing for it. From C, place any one object to find out.

**Placements and moves take no notice of the `full` mark,** so a move may still say to write to a full disk.

**Repairs may never make room on a full disk.**

- Two full disks can wait for each other. With disks 1 and 4 full, the report `1: 2 3 4` gets `wait 1 keep 4`, and `3: 1 3 5` gets `wait 4 keep 1`, so neither disk gets any room back.
- The copy that's kept may be on a disk that's being emptied. Of two copies that would do as well, the one on the lower disk number is kept, whatever its weight, and the other is deleted.

## Calling it from C

The `stet release` command above writes out/libcopies.a and its headers. out/copies.h documents each call and field.

```c
#include <stdio.h>
#include "copies.h"

int main(void) {
  copies_Disk disks[] = {
    {.id = 1, .room = 1, .rack = 1, .machine = 1, .weight = 4000},
    {.id = 2, .room = 1, .rack = 1, .machine = 2, .weight = 4000},
    {.id = 3, .room = 1, .rack = 2, .machine = 3, .weight = 8000},
    {.id = 4, .room = 1, .rack = 3, .machine = 4, .weight = 8000, .is_failed = true},
  };
  copies_Rule rule = {.copies = 3, .max_per_rack = 1};
  copies_LayoutOrMapError layout = copies_Layout_compile((copies_DiskSlice){disks, 4}, &rule);
  if (layout.kind != copies_LayoutOrMapError_ok) return 1;

  copies_Placement placement = copies_Layout_place(&layout.ok, 42);
  for (size_t i = 0; i < placement.disks.size; i++) printf("disk %u\n", placement.disks.data[i]);
  if (placement.shortfall > 0) printf("%lld short\n", (long long)placement.shortfall);

  copies_drop_Placement(&placement);
  copies_drop_Layout(&layout.ok);
}
```

Save that as first.c and build it with `cc -iquote out first.c out/libcopies.a -pthread`. It prints two disks and `1 short`, since only two racks are working.

| Call | What it does |
|-|-|
| `copies_Layout_compile` | It checks a map, and compiles it with a rule into a *layout*, which the other calls take. For several rules, compile a layout for each. |
| `copies_Layout_compile_with_full` | It does the same, and takes the ids of the disks that are full. |
| `copies_Layout_place` | It gives an object's disks, best first, and its *shortfall*, which is how many copies have nowhere to go. |
| `copies_move_of`, `copies_moves` | They compare two layouts, for one object or a list. A move has the disks to read from, those to write to and those that should no longer hold a copy. |
| `copies_steps_of` | It gives an object's move, with its old copies split into those to delete and those to keep. |
| `copies_repair_of` | It takes a report of all of one object's good and damaged copies, and gives the disks to read from, write to, wait for, delete from and keep, with its spread and shortfall. It gives nothing if the object is whole and in place. |
| `copies_repairs` | It takes any number of reports, merges each object's, and lists the repairs, most urgent first. |

Free each result with its `copies_drop_…` function. Threads may share a layout. If memory runs out the process aborts, unless the call is inside `copies_TRY` (see out/copies_rt.h).

## How it picks

Each disk gets a score from the object's number and its own id and weight (weighted rendezvous hashing). Disks are taken best first, passing over failed ones and any that the rule has no room for. No score depends on another disk, so adding, removing or reweighting one moves at most one copy of an object, and only to or from that disk.

Only first copies follow the weights, and rare pairs of ids have related scores, which can skew a very small map. With just disks 81226 and 85608, weighted 1 and 2, the first gets 18% of first copies and not 33%. Among 10 disks it's 6% over its share, and among 100 no error was seen.

## How long it takes

A lookup hashes every disk, though in vectors, and only scores a few. These are hosts/c/bench.c's times on one Xeon core, for three copies on separate racks:

| Disks | Compile | Place |
|-:|-:|-:|
| 1,000 | 0.1 ms | 1.4 µs |
| 10,000 | 1.3 ms | 3.2 µs |
| 100,000 | 13 ms | 23 µs |
| 1,000,000 | 190 ms | 340 µs |

Time also grows with the square of the number of copies: among 10,000 disks, 14 copies take 9 µs, 1,000 take 17 ms, and 10,000 take 0.6 s. Compiling grows with the disks times the copies, so 10,000 copies among 100,000 disks take 3 s. A rule that depends on a tiny part of the map is slower too: 12 µs if it needs a room with 1% of the weight, and up to 70 µs if it needs a disk with almost none, which among a million disks is 10 ms.

Repairing a million objects on a thousand disks takes 3.5 s and 270 MB if each has one line and few need repair, or 7 s and 570 MB if each copy has its own line and every object needs repair. In a short map, an object's time grows with the square of its working copies: 1,000 take 40 ms, 10,000 take 0.8 s, and 100,000 take 100 s.

Light equipment that the rule needs slows repairs a little, and many copies slow them more. These are times for a million objects that each have one line and need repair, under `max_per_rack 1`, on up to a thousand disks:

| Copies | Racks | Time |
|-:|-|-:|
| 3 | Three of 333 disks, all of weight 4000 | 3.2 s |
| 3 | The same, with the third rack's disks at weight 1 | 5.4 s |
| 3 | The same, with just one disk in the third rack, at weight 1 | 7.5 s |
| 3 | Three of 333 disks, two at the largest weight and one at weight 1 | 25 s |
| 14 | 14 even ones | 10 s |
| 50 | 50 even ones | 50 s |

## What's proved, and what's tested

`stet prove --thorough` checks the proofs, and `stet test --thorough --scripts` runs the tests, which need Python 3 too.

### What's proved

These statements are proved for every map, rule, object and report. proved.stet states them exactly, along with the claims on the exported functions in copies.stet, moving.stet and repairing.stet. The lemmas behind them are in proofs/.

#### Placements

- A placement never has more copies in a room, rack or machine than the rule allows, or two on a disk, or one on a disk that has failed or has no weight.
- Its disks and its shortfall add up to the rule's copies, and no other choice of disks would have a smaller shortfall.
- The order of the disks never changes a placement, or whether the map is accepted.
- A placement is the one answer that a fixed definition allows, including its order and its ties. That definition is formula.stet, with `is_the_placement` and `obeys` in proved.stet. It shares no code with what places the copies, so a version that placed any object differently would fail the proof.

#### Moves

- When disks are marked as failed, given no weight or removed, every copy on another disk stays there. An object that had none on them keeps its exact placement.
- When disks are added, no longer marked as failed, or made heavier, copies move only to those disks, and no object ends up with fewer. When disks are made lighter, copies move only from them.
- If just one disk changes in one of those ways, an object moves at most one copy, and only to or from that disk.
- A move names exactly the disks that lose a copy, those that gain one, and the old ones that still work, each once and best first. An object has a move just when its set of disks changes.
- A list of moves is in the order that the objects were given, and has an object's move as often as it was given.
- A move's steps either delete or keep each copy that it gives up, and list them best first. An object with no working copy keeps them all, and any other keeps none unless the map is short.

#### Repairs

- An object has no repair just when the map isn't short and its copies are its placement, all working.
- With no working copy, a repair writes nothing, waits for nothing and keeps every copy.
- Otherwise it writes to just the disks of the placement that lack a working copy, but waits for any of those that are full. If it writes, it offers every working copy to read.
- It deletes only copies outside the placement, and lists the rest of those as kept. While it waits, it may keep undamaged ones on the map's disks. Apart from that, it keeps none unless the map is short and they outnumber the writes and waits.
- A repair's spread is the most working copies that can be taken together without breaking the rule. If its writes are done before its deletes, stopping it at any point never leaves a lower spread than was reported.
- Once a repair is finished, asking again gives nothing to write or delete. If the object had a working copy, isn't short and doesn't wait, its copies are then exactly its placement, all working.
- A list of repairs has the lowest spread first, and ties by rising object number. It has just the repairs that the reported objects would get one at a time, with each one's reports merged. The order of the reports, and how they're repeated or split, never changes it.

#### Once a move's steps or a repair are finished

- The object has at least as many working copies as it had, or else all that the rule asks for.
- No room, rack or machine holds more of them than the rule allows, unless it held at least that many before.

#### Marks on full disks

- Marking disks as full never changes a placement, a move or a move's steps. Nor does it change a repair's spread or shortfall, or a repair that doesn't wait.
- A repair that waits keeps every undamaged copy on a disk that's marked as failed.
- It deletes only copies that it would without the marks. Any extra ones that it keeps are undamaged, and on disks that the map lists.

#### Calls

- The library refuses a map just when it lists a disk twice, has a machine in two racks or a rack in two rooms, or comes with a rule of no copies. The fault that a refusal names is really there.
- Every call ends, and none panics unless memory runs out.

### Where the proofs stop

The proofs don't guard against the mistakes in [How data can be lost](#how-data-can-be-lost).

- Each statement is about one list of steps, with no other being followed meanwhile. A move's steps are those from `copies_steps_of`.
- Every write and delete is taken to succeed, even a delete on a failed disk or a move's write to a full one.
- Repairs take the reports to be true and complete. Moves take the copies to be just where the old map puts them, so they don't count one that earlier steps kept.
- The first three statements about moves compare two maps under the same rule, with each disk staying in its machine, rack and room. They don't cover a change that both adds weight and takes some away, such as replacing a disk with one of another id. The listed moves are still exact for any change.
- The proofs can't notice an edit that's made to both the code and the definition of a placement. Never change what the definition computes.
- They're about the Stet source, and not the compiler's output or any C code. They say nothing about time or memory, and the proved rules aren't checked again at run time.
- If a map has several faults, nothing checks which of them is named.

### What's only tested

- First copies follow the weights, on maps of 4 and of 1,000 disks, and four pairs of disks have independent scores. Some rare pairs don't, as described above.
- A disk that's carried elsewhere moves at most two copies of an object, and so does swapping two disks' weights. Asking for more copies moves none of the old ones.
- The right working copies are kept in a short object's move or repair, and in a repair that waits. Waiting keeps no more of them than the count and the spread need, unless the object is short and has nothing to write.
- `where` reads maps and reports, prints steps and sets its exit status as described above. Its lines match a plain version's, on generated changes and reports.
- A map or reports whose last line has no newline are refused. Joining files of reports hides no report, if each lacks at most its last newline.
- On a map of equal disks, a lookup scores only a few. On generated maps of up to a thousand disks, repairs of two to four copies take at most four times as long when they need a room, rack or machine whose weights are as low as 1 against 4000.
- The definition of a placement hasn't changed: 100,000 scores and 8,000 placements match a separate program's, and two real ties are pinned.
- Builds with and without AVX-512 both give those placements. No other kind of processor has been tried, but the scores use only integers.
- The C interface works, from several threads too, and so does `where` on maps of up to a million disks and reports of a million objects. test/hosts.sh and test/repair.sh run those tests.
