#!/bin/sh
# Tests the placements and moves of the caller, whose path is the argument, and how it reads maps.
. "$(dirname "$0")/checks.sh"

# ---- Placements ----

check 'place example.map' '1\n2\n3' 0 '1: 1 9 8
2: 1 5 8
3: 9 4 6'
check 'place three.map' 3 0 '3: 1 2 3'

# Each of the rule's limits is read as that limit, and no other.
for level in room rack machine; do
  sed "s/^copies.*/copies 9 max_per_$level 1/" example.map > example-by-$level.map
done
check 'place example-by-room.map' 3 1 '3: 9 4 (7 short)'
check 'place example-by-rack.map' 3 1 '3: 9 4 6 1 (5 short)'
check 'place example-by-machine.map' 3 1 '3: 9 4 6 5 1 8 3 (2 short)'

# A limit of 0 is no limit.
sed 's/max_per_rack 1/max_per_rack 0/' five.map > five-limit-0.map
sed 's/ max_per_rack 1//' five.map > five-no-limit.map
for map in five-limit-0.map five-no-limit.map; do
  check "place $map" '3\n6' 0 '3: 4 1 5
6: 4 1 2'
done

# ---- Moves ----

mark failed 4 example.map > example-4-failed.map
check 'moves example.map example-4-failed.map' "$(seq 5)" 0 '3: read 9 6 write 5 delete 4'

sed 's/^copies 3/copies 2/' example.map > example-2-copies.map
check 'moves example.map example-2-copies.map' 3 0 '3: delete 6'

(grep '^copies' example.map; grep '^room' example.map | sort -r) > example-reordered.map
check 'moves example.map example-reordered.map' "$(seq 1000)" 0 ''

# ---- Moves of an object that has no working copy ----

# Every old copy is kept, and a later object that's whole doesn't hide one that isn't.
mark failed 469 example.map > example-469-failed.map
check 'moves example.map example-469-failed.map' 3 1 '3: write 7 5 1 keep 9 4 6 (no working copy)'
check 'moves example.map example-469-failed.map' '3\n1' 1 \
  '3: write 7 5 1 keep 9 4 6 (no working copy)
1: read 1 8 write 5 delete 9'

# ---- Moves to a short map ----

# Old copies are kept when they can't all be replaced.
mark failed 12345 example.map > example-room-1-failed.map
check 'place example-room-1-failed.map' 3 1 '3: 9 6 (1 short)'
check 'moves example.map example-room-1-failed.map' 3 1 '3: keep 4 (1 short)'

sed 's/weight .*/weight 0/' example.map > example-emptied.map
check 'moves example.map example-emptied.map' 3 1 '3: keep 9 4 6 (3 short)'

# Four racks have no room for a fifth copy. Nothing moves, but there's a shortfall to report.
sed 's/^copies 3/copies 4/' example.map > example-4-copies.map
sed 's/^copies 3/copies 5/' example.map > example-5-copies.map
check 'moves example-4-copies.map example-5-copies.map' '1\n2' 1 '1: (1 short)
2: (1 short)'

# A copy that's replaced is deleted even in a map that's short, or disks 4 and 5 would share a rack.
sed '/disk 4 /s/weight .*/weight 0/' example-5-copies.map > example-5-copies-4-emptied.map
check 'moves example-5-copies.map example-5-copies-4-emptied.map' 3 1 \
  '3: read 9 4 6 1 write 5 delete 4 (1 short)'

# A copy that isn't replaced is kept, unless it would crowd a new one. Disk 4 is in disk 1's rack.
sed '/disk 5 /d' five.map > four.map
mark failed 3 four.map > four-3-failed.map
sed '/disk 3 /d' four.map > four-3-gone.map
sed '/disk 3 /s/4000/0/' four.map > four-3-emptied.map
check 'moves three.map four-3-failed.map' 3 1 '3: read 1 2 write 4 delete 1 keep 3 (1 short)'
check 'moves three.map four-3-gone.map' 3 1 '3: read 1 2 write 4 delete 1 keep 3 (1 short)'
check 'moves three.map four-3-emptied.map' 3 1 '3: read 1 2 3 write 4 delete 1 keep 3 (1 short)'

# A copy on a failed disk crowds nothing.
mark failed 13 four.map > four-13-failed.map
mark failed 123 four.map > four-123-failed.map
check 'moves three.map four-13-failed.map' 3 1 '3: read 2 write 4 keep 1 3 (1 short)'
check 'moves three.map four-123-failed.map' 3 1 '3: write 4 keep 1 2 3 (no working copy) (2 short)'

# Under a tighter rule, the room may keep as many copies as it had, but no more.
sed 's/max_per_rack/max_per_room/' three.map > three-by-room.map
sed 's/max_per_rack/max_per_room/' four.map > four-by-room.map
sed 's/max_per_rack/max_per_room 1 &/' four.map > four-by-both.map
check 'moves three.map three-by-room.map' 3 1 '3: keep 2 3 (2 short)'
check 'moves three.map four-by-room.map' 3 1 '3: read 1 2 3 write 4 delete 3 keep 1 2 (2 short)'
check 'moves three.map four-by-both.map' 3 1 '3: read 1 2 3 write 4 delete 1 keep 2 3 (2 short)'

# A machine's limit counts too. Here disk 4 is in disk 1's machine.
sed 's/max_per_rack/max_per_machine/' three.map > three-by-machine.map
sed 's/max_per_rack/max_per_machine/; s/machine 4/machine 1/' four-3-emptied.map \
  > four-3-emptied-by-machine.map
check 'moves three-by-machine.map four-3-emptied-by-machine.map' 3 1 \
  '3: read 1 2 3 write 4 delete 1 keep 3 (1 short)'

# ---- Full disks ----

# Placements and moves accept the mark, and take no notice of it.
mark full 4 five.map > five-4-full.map
sed '/disk 4 /d' five.map > five-4-gone.map
check 'place five-4-full.map' 3 0 '3: 4 5 3'
check 'moves five.map five-4-full.map' 3 0 ''
check 'moves five-4-gone.map five-4-full.map' 3 0 '3: read 1 5 3 write 4 delete 1'

# ---- Reading maps ----

# check_bad_example NAME SED_COMMAND REASON
check_bad_example() {
  sed "$2" example.map > "$1"
  check_refused "place $1" 1 "$1$3"
}

check_bad_example disk-twice.map 's/disk 2 /disk 1 /' ': disk 1 is listed twice'
check_bad_example two-racks.map 's/machine 121/machine 111/' ': machine 111 is in two racks'
check_bad_example two-rooms.map 's/rack 22/rack 12/' ': rack 12 is in two rooms'
check_bad_example no-copies.map 's/^copies 3/copies 0/' ': the rule asks for no copies'
check_bad_example shelf.map 's/max_per_rack/max_per_shelf/' ':2: expected the end of the line'
check_bad_example misspelled.map '$s/$/ faild/' ':13: expected the end of the line'
check_bad_example too-heavy.map 's/16000/4294967296/' ':13: expected a smaller number'
check_refused 'place missing.map' 1 'missing.map: No such file or directory'

# check_bad_map MAP REASON tries it in every command, with five.map as a move's other map.
check_bad_map() {
  for command in "place $1" "moves five.map $1" "moves $1 five.map"; do
    check_refused "$command" 3 "$1$2"
  done
  check_refused "repair $1" 3: "$1$2"
}

mark 'full full' 4 five.map > full-twice.map
check_bad_map full-twice.map ':5: expected the end of the line'

sed '1s/$/ max_per_room 3/' five.map > limits-out-of-order.map
check_bad_map limits-out-of-order.map ':1: expected the end of the line'

# A map needs its rule, but needn't have a disk.
: > empty.map
printf '# No rule yet\n\n \t\n# and no disks\n' > only-comments.map
head -n 1 five.map > only-rule.map
check_bad_map empty.map ': the map is empty'
check_bad_map only-comments.map ': the map is empty'
check 'place only-rule.map' 3 1 '3: (3 short)'
check 'moves five.map only-rule.map' 3 1 '3: keep 4 5 3 (no working copy) (3 short)'
check 'repair only-rule.map' '3: 4 5 3' 1 '3: keep 3 4 5 (no working copy) (3 short)'

# A map that's cut in its last line is refused, or a weight of 4000 could pass as 40.
for lost in 1 3; do
  head -c -$lost five.map > cut-by-$lost.map
  check_bad_map cut-by-$lost.map ":6: the line's newline is missing"
done

# A crash can leave zero bytes in a file. They mustn't pass for a map that has fewer disks.
sed '$s/./\x00/g' example.map > zeroed.map
sed '$s/$/\x00failed/' example.map > one-zero.map
check_refused 'moves example.map zeroed.map' 3 'zeroed.map:13: expected text, and not a zero byte'
check_refused 'place one-zero.map' 3 'one-zero.map:13: expected text, and not a zero byte'

# ---- Reading objects' numbers ----

check_refused 'place example.map' -1 'standard input:1: expected a number'
check_refused 'place example.map' 18446744073709551616 'standard input:1: expected a smaller number'

# A line that's refused gets no steps, since its first word may not be the object that was meant.
check_refused 'moves example.map example-4-failed.map' '3\r000' \
  'standard input:1: expected the end of the line'

# The numbers need no last newline.
check_raw 'place five.map' 3 0 '3: 4 5 3'
check_raw 'moves five-4-gone.map five.map' 3 0 '3: read 1 5 3 write 4 delete 1'

# Only reports have comments that are refused.
sed '1i # rack 1: by the door' five.map > five-commented.map
check 'place five-commented.map' '3#7:' 0 '3: 4 5 3'
check 'moves five-commented.map five-commented.map' '3#7:' 0 ''

# ---- Wrong arguments ----

usage='usage: where place MAP < OBJECTS, where moves OLD NEW < OBJECTS,'
for arguments in '' place 'moves five.map' 'repair five.map five.map' 'mend five.map'; do
  check_refused "$arguments" 3 "$usage or where repair MAP < REPORTS"
done

# ---- Output that fails ----

# A list of moves that couldn't be written mustn't pass for a finished one.
echo 1 | check_failed_output 'moves example.map example-469-failed.map'

# The caller stops there, and doesn't wait for the end of a list that may have none.
yes 1 2> /dev/null | check_failed_output 'place example.map'

# ---- A million disks ----

# A failure moves just the one copy, and to a rack that has no other.
awk 'BEGIN {
  print "copies 3 max_per_rack 1"
  for (id = 0; id < 1000000; id++)
    printf "room %d rack %d machine %d disk %d weight 4000\n", id / 10000, id / 100, id / 10, id
}' > large.map
sed '/disk 151624 /s/$/ failed/' large.map > large-one-failed.map
check 'place large.map' 7 0 '7: 2903 151624 703033'
check 'moves large.map large-one-failed.map' "$(seq 1000)" 0 \
  '7: read 2903 703033 write 370783 delete 151624'
