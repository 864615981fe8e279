# Where the Copies Go

A library for C that computes which disks should hold an object's copies, from a weighted map of rooms, racks and machines. Every node that has the same map and rule gets the same answer, with no table of objects. Given two versions of the map, it lists the copies that must move, and the caller moves them.

## Build and call it

    stet release copies.stet --lib c -o out

That writes out/libcopies.a and its headers. out/copies.h documents each call and field.

```c
#include <stdio.h>
#include "copies.h"

int main(void) {
  copies_Disk disks[] = {
    {.id = 1, .room = 1, .rack = 1, .machine = 1, .weight = 4000},
    {.id = 2, .room = 1, .rack = 1, .machine = 2, .weight = 4000},
    {.id = 3, .room = 1, .rack = 2, .machine = 3, .weight = 8000},
    {.id = 4, .room = 1, .rack = 3, .machine = 4, .weight = 8000, .is_failed = true},
  };
  copies_Rule rule = {.copies = 3, .max_per_rack = 1};
  copies_LayoutOrMapError layout = copies_Layout_compile((copies_DiskSlice){disks, 4}, &rule);
  if (layout.kind != copies_LayoutOrMapError_ok) return 1;

  copies_Placement placement = copies_Layout_place(&layout.ok, 42);
  for (size_t i = 0; i < placement.disks.size; i++) printf("disk %u\n", placement.disks.data[i]);
  if (placement.shortfall > 0) printf("%lld short\n", (long long)placement.shortfall);

  copies_drop_Placement(&placement);
  copies_drop_Layout(&layout.ok);
}
```

Save that as first.c and build it with `cc -iquote out first.c out/libcopies.a -pthread`. It prints two disks and `1 short`, since only two racks are working.

| Call | What it does |
|-|-|
| `copies_Layout_compile` | Checks a map, and compiles it with a rule: a number of copies, and optionally the most in one room, one rack and one machine. For several rules, compile a layout for each. |
| `copies_Layout_place` | Gives an object's disks, best first, and its shortfall. |
| `copies_move_of`, `copies_moves` | Compare two layouts, for one object or a list. A move has the disks to read from, to write to and to delete from. Delete last, and if it has a shortfall or no source, only what `copies_steps_of` says to. An object with no move may still be short, so place any one to find out. |
| `copies_steps_of` | Gives an object's move, with its old copies split into those to delete and those to keep. |

Free each result with its `copies_drop_…` function. Threads may share a layout. If memory runs out the process aborts, unless the call is inside `copies_TRY` (see out/copies_rt.h).

## The small caller

hosts/c/where.c reads maps like hosts/c/example.map, and takes objects' numbers on standard input.

    $ cc -O2 -iquote out hosts/c/where.c out/libcopies.a -pthread -o out/where
    $ seq 3 | out/where place hosts/c/example.map
    1: 1 9 8
    2: 1 5 8
    3: 9 4 6
    $ sed '/disk 4 /s/$/ failed/' hosts/c/example.map > out/new.map
    $ seq 3 | out/where moves hosts/c/example.map out/new.map
    3: read 9 6 write 5 delete 4

A line's parts come in the order `read`, `write`, `delete`, `keep`, and then any notes in brackets. Each list is best first, and an empty one is left out. If the new map has no room for all the copies, an old one that isn't replaced is kept, unless it would crowd the others (NOTES.md has the rule):

    3: read 1 2 write 4 delete 1 keep 3 (1 short)

Later lists of moves don't know of a copy that was kept, so note it, and delete it once the object is whole.

**A map file has no end mark, so one that's cut short can pass for a smaller map,** and `where moves` would say to move the copies off the disks that are missing. Check that a file is complete before you use it.

## How it picks

Each disk gets a score from the object's number and its own id and weight (weighted rendezvous hashing). Disks are taken best first, passing over failed ones and any that the rule has no room for. No score depends on another disk, so adding, removing or reweighting one moves at most one copy of an object, and only to or from that disk.

Only first copies follow the weights, and rare pairs of ids have related scores, which can skew a very small map. With just disks 81226 and 85608, weighted 1 and 2, the first gets 18% of first copies and not 33%. Among 10 disks it's 6% over its share, and among 100 no error was seen.

The price of this method is that a lookup hashes every disk, though in vectors, and only scores a few. These are hosts/c/bench.c's times on one Xeon core, for three copies on separate racks:

| Disks | Compile | Place |
|-:|-:|-:|
| 1,000 | 0.1 ms | 1.4 µs |
| 10,000 | 1.3 ms | 3.2 µs |
| 100,000 | 13 ms | 23 µs |
| 1,000,000 | 190 ms | 340 µs |

Time also grows with the square of the number of copies: among 10,000 disks, 14 copies take 9 µs, 1,000 take 80 ms, and 10,000 take 2 s. Compiling grows with the disks times the copies, so 10,000 copies among 100,000 disks take 3 s. A rule that depends on a tiny part of the map is slower too: 17 µs if it needs a room with 1% of the weight, and 4 ms if it needs a disk with almost none, which among a million disks is up to 0.6 s.

## What's proved, and what's tested

These are proved for every map, rule and object. proved.stet states the laws about placements and steps, and copies.stet the rest.

- A placement never has more copies in a room, rack or machine than the rule allows, or two on a disk, or one on a disk that has failed or has no weight.
- Its disks and its shortfall add up to the rule's copies, and no other choice of disks would have a smaller shortfall.
- When disks are marked as failed, given no weight or removed, every copy on another disk stays there. An object that had none on them keeps its exact placement.
- When disks are added, repaired or made heavier, copies move only to those disks, and no object ends up with fewer. When disks are made lighter, copies move only from them.
- Adding, repairing or raising the weight of one disk moves at most one copy of an object, to that disk. Removing it, failing it or lowering its weight moves at most one, from it.
- The order of the disks never changes a placement, or whether the map is accepted.
- A placement is the one answer that a fixed definition allows, including its order and its ties. That definition is formula.stet, with `is_the_placement` and `obeys` in proved.stet. It shares no code with what places the copies, so a version that placed any object differently would fail the proof.
- A move names exactly the disks that lose a copy, those that gain one, and the old ones that still work, each once and best first. An object has a move just when its set of disks changes.
- A list of moves is in the order that the objects were given, and has an object's move as often as it was given.
- Once an object's steps are finished, no room, rack or machine holds more of its working copies than the new rule allows, unless it held at least that many before. The object has as many working copies as it had, or else all that the new rule asks for.
- Steps either delete or keep each copy that the move gives up, and list them best first. An object with no working copy keeps them all, and any other keeps none unless it's short.
- A map is refused just when it lists a disk twice, has a machine in two racks or a rack in two rooms, or comes with a rule of no copies. The fault that a refusal names is really there.
- Every call ends, and none panics unless memory runs out.

The proofs stop here:

- The limits on what moves compare two maps under the same rule, with each disk staying in its machine, rack and room. They don't cover a disk that's carried elsewhere, or one change that makes some disks heavier and others lighter. The listed moves are still exact for those.
- The laws about steps take an object's copies to be just where the old map puts them, so they don't count one that earlier steps kept.
- They can't notice an edit that's made to both the code and the definition. Never change what the definition computes.
- They're about the Stet source, and not the compiler's output or any C code. They say nothing about time or memory.

These are only tested:

- First copies follow the weights, on maps of 4 and of 1,000 disks, and four pairs of disks have independent scores. Some rare pairs don't, as described above.
- A disk that's carried elsewhere moves at most two copies of an object, and so does swapping two disks' weights. Asking for more copies moves none of the old ones.
- Just which of a short object's old copies are kept. The small caller's lines match a plain version's, on generated changes.
- On a map of equal disks, a lookup scores only a few.
- The definition itself hasn't changed: 100,000 scores and 8,000 placements match a separate program's, and two real ties are pinned.
- Builds with and without AVX-512 both give those placements. No other kind of processor has been tried, but the scores use only integers.
- The C interface, its use from several threads, and the small caller, on maps of up to a million disks. test/hosts.sh runs those tests, and needs Python 3.

If a map has several faults, nothing checks which of them is named. The proved rules aren't checked again at run time.
