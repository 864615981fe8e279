#!/bin/sh
# Tests the repairs of the caller, whose path is the argument, and how it reads reports.
. "$(dirname "$0")/checks.sh"

# The maps that are made here are five.map with a change, so 12-failed.map fails disks 1 and 2.

# ---- Maps that have room for every copy ----

check 'repair five.map' '3: 3 5 4' 0 ''
check 'repair five.map' '3: 5 4 3 2 1' 0 '3: delete 1 2 (spread 3)'
check 'repair five.map' '3: 1 4 2' 0 '3: read 1 2 4 write 5 3 delete 1 2 (spread 2)'
check 'repair five.map' '3: 9 1' 0 '3: read 1 write 4 5 3 delete 1 9 (spread 1)'

# A damaged copy is replaced if it's in the placement, and else deleted, unless none is working.
check 'repair five.map' '3: 4 5 3 damaged 4' 0 '3: read 3 5 write 4 (spread 2)'
check 'repair five.map' '3: 4 5 3 damaged 1' 0 '3: delete 1 (spread 3)'
check 'repair five.map' '3: 9 damaged 4 2' 1 '3: keep 2 4 9 (no working copy)'

# Copies on failed disks are deleted too.
mark failed 12 five.map > 12-failed.map
check 'repair 12-failed.map' '3: 1 2 3' 0 '3: read 3 write 4 5 delete 1 2 (spread 1)'

# An object's reports are merged, and the most urgent repair is first.
reports=$(printf '%s\n' '1: 1 2 3 4' '10: 2' '3: 4' '6: 2 3' '5:' '2: 3' '3: 2' '6: 4' '3: 2')
for reorder in cat tac sort; do
  check 'repair five.map' "$(echo "$reports" | $reorder)" 1 '5: (no working copy)
2: read 3 write 1 5 (spread 1)
10: read 2 write 3 4 (spread 1)
3: read 2 4 write 5 3 delete 2 (spread 2)
1: delete 4 (spread 3)'
done

# Placements can be read back as reports, and need no repair.
placements=$(seq 1000 | "$where" place five.map)
check 'repair five.map' "$placements" 0 ''

# ---- Short maps ----

mark failed 3 five.map > 3-failed.map
check 'repair 3-failed.map' '3: 4 5' 1 '3: (spread 2) (1 short)'
check 'repair 3-failed.map' '3: 1 2 3' 1 \
  '3: read 1 2 write 4 5 delete 1 2 keep 3 (spread 2) (1 short)'
check 'repair 3-failed.map' '3: 1 2 4' 1 \
  '3: read 1 2 4 write 5 delete 2 keep 1 (spread 2) (1 short)'
check 'repair 3-failed.map' '3: 1 3' 1 '3: read 1 write 4 5 delete 1 3 (spread 1) (1 short)'
check 'repair 3-failed.map' '3:' 1 '3: (no working copy) (1 short)'
check_raw 'repair 3-failed.map' '' 0 ''

# A copy on a disk of no weight is working.
sed '/disk 3 /s/4000/0/' five.map > 3-emptied.map
check 'repair 3-emptied.map' '3: 1 2 3' 1 \
  '3: read 1 2 3 write 4 5 delete 1 2 keep 3 (spread 3) (1 short)'
check 'repair 3-emptied.map' '3: 3 4 5' 1 '3: keep 3 (spread 3) (1 short)'

# Old copies are judged in rising order.
sed 's/max_per_rack/max_per_room/' five.map > by-room.map
check 'repair by-room.map' '3: 5 3 2' 1 \
  '3: read 2 3 5 write 4 delete 5 keep 2 3 (spread 1) (2 short)'

# ---- Full disks ----

# A copy that's already on a full disk works as before.
mark full 4 five.map > 4-full.map
check 'repair 4-full.map' '3: 3 5 4' 0 ''
check 'repair 4-full.map' '1: 4 3 2' 0 '1: read 2 3 4 write 1 delete 4 (spread 3)'

# A write to one waits, and the rest goes ahead.
mark full 34 five.map > 34-full.map
check 'repair 4-full.map' '3: 3 5' 1 '3: wait 4 (spread 2)'
check 'repair 4-full.map' '3: 3' 1 '3: read 3 write 5 wait 4 (spread 1)'
check 'repair 4-full.map' '3: 2 3' 1 '3: read 2 3 write 5 wait 4 delete 2 (spread 2)'
check 'repair 4-full.map' '3: 3 5 damaged 4' 1 '3: wait 4 (spread 2)'
check 'repair 4-full.map' '3: 3 5 9 damaged 1' 1 '3: wait 4 delete 1 9 (spread 2)'
check 'repair 4-full.map' '3: damaged 1' 1 '3: keep 1 (no working copy)'
check 'repair 34-full.map' '3: 5' 1 '3: wait 4 3 (spread 1)'

# Waiting doesn't change the order of the repairs.
check 'repair 4-full.map' '1: 1 2 3 4\n6: 2 3\n10: 2\n2: 3' 1 '2: read 3 write 1 5 (spread 1)
10: read 2 write 3 wait 4 (spread 1)
6: wait 4 (spread 2)
1: delete 4 (spread 3)'

# A copy that the object needs meanwhile is kept.
check 'repair 4-full.map' '3: 1 3 5' 1 '3: wait 4 keep 1 (spread 3)'
check 'repair 4-full.map' '3: 1 2 3' 1 '3: read 1 2 3 write 5 wait 4 delete 2 keep 1 (spread 3)'

# So is an undamaged copy on a failed disk, since the disk may come back.
mark full 45 12-failed.map > 12-failed-45-full.map
mark full 4 12-failed.map > 12-failed-4-full.map
mark full 4 3-failed.map > 3-failed-4-full.map
check 'repair 12-failed-45-full.map' '3: 1 2 3' 1 '3: wait 4 5 keep 1 2 (spread 1)'
check 'repair 12-failed-4-full.map' '3: 1 2 3' 1 '3: read 3 write 5 wait 4 keep 1 2 (spread 1)'
check 'repair 12-failed-4-full.map' '3: 1 3 9 damaged 2' 1 \
  '3: read 3 write 5 wait 4 delete 2 9 keep 1 (spread 1)'
check 'repair 3-failed-4-full.map' '3: 3 5' 1 '3: wait 4 keep 3 (spread 1) (1 short)'

# A disk that has both marks, in either order, is simply failed.
mark full 3 3-failed-4-full.map > failed-first.map
mark failed 3 34-full.map > full-first.map
check 'repair failed-first.map' '3: 5' 1 '3: wait 4 (spread 1) (1 short)'
check 'repair full-first.map' '3: 5' 1 '3: wait 4 (spread 1) (1 short)'

# It may have each only once.
for marks in full-full full-failed-full failed-full-full failed-full-failed; do
  mark "$(echo $marks | tr - ' ')" 4 five.map > 4-$marks.map
  check_refused "repair 4-$marks.map" '3: 3 5' "4-$marks.map:5: expected the end of the line"
done

# ---- Limits that README.md warns of ----

# No run knows of another map, so these two delete every copy between them.
sed '$a room 1 rack 3 machine 6 disk 6 weight 4000' five.map > six.map
check 'repair three.map' '3: 1 2 3 4 5 6' 0 '3: delete 4 5 6 (spread 3)'
check 'repair six.map' '3: 1 2 3 4 5 6' 0 '3: delete 1 2 3 (spread 3)'

# A move doesn't know that an object waits, so it deletes the only copy, which a repair keeps.
mark full 45 five.map > 45-full.map
sed 's/^copies 3/copies 2/' 45-full.map > 45-full-2-copies.map
check 'repair 45-full.map' '3: 3' 1 '3: wait 4 5 (spread 1)'
check 'moves 45-full.map 45-full-2-copies.map' 3 0 '3: delete 3'
check 'repair 45-full-2-copies.map' '3: 3' 1 '3: wait 4 5 keep 3 (spread 1)'

# A move doesn't know of a copy that an earlier one kept, so it says that none works.
mark failed 45 3-emptied.map > 3-emptied-45-failed.map
check 'moves five.map 3-emptied.map' 3 1 '3: keep 3 (1 short)'
check 'moves 3-emptied.map 3-emptied-45-failed.map' 3 1 \
  '3: write 1 2 keep 4 5 (no working copy) (1 short)'
check 'repair 3-emptied-45-failed.map' '3: 3 4 5' 1 \
  '3: read 3 write 1 2 keep 3 4 5 (spread 1) (1 short)'

# Two full disks wait for each other.
mark full 14 five.map > 14-full.map
check 'repair 14-full.map' '3: 1 3 5\n1: 2 3 4' 1 '1: wait 1 keep 4 (spread 3)
3: wait 4 keep 1 (spread 3)'

# The copy on the lower number is kept, though that disk is being emptied.
sed '/disk 1 /s/4000/0/; $a room 1 rack 1 machine 6 disk 6 weight 1' 14-full.map \
  > 14-full-1-emptied-6-added.map
check 'repair 14-full-1-emptied-6-added.map' '3: 1 3 5 6' 1 '3: wait 4 delete 6 keep 1 (spread 3)'

# ---- Reading reports ----

# Blanks, comments and the limits on numbers are as in the other commands.
check_raw 'repair five.map' '' 0 ''
check 'repair five.map' '# Node 1\n\n \t003:\t4  5 # 3\r\n3:#\n3: damaged 4294967295\r' 0 \
  '3: read 4 5 write 3 delete 4294967295 (spread 2)'
check 'repair five.map' '18446744073709551615:\n0: 0' 1 '0: keep 0 (no working copy)
18446744073709551615: (no working copy)'

# check_bad_report LINE EXPECTED. The good line before it gets no steps either.
check_bad_report() {
  check_refused 'repair five.map' "3: 1 2\n$1" "standard input:2: expected $2"
}

for line in '3 1 2' '3' '3 : 1' '3:1' '3:: 1' ': 1' 'damaged 1'; do
  check_bad_report "$line" "an object's number and a colon"
done
for line in '3: 1 x' '3: 1 damaged' '3: damaged damaged 1' '3: 1 4: 2' '-3: 1' '3: -1'; do
  check_bad_report "$line" 'a number'
done
check_bad_report '3: damaged 1 damaged 2' 'the end of the line'
check_bad_report '3: 4294967296' 'a smaller number'
check_bad_report '3: damaged 4294967296' 'a smaller number'
check_bad_report '18446744073709551616: 1' 'a smaller number'
check_bad_report '3: 1\0 2' 'text, and not a zero byte'

# ---- Reports that are cut or joined ----

# Without the rest of this line, the only good copy would be deleted.
line='3: damaged 4 5 3'
check 'repair five.map' "3: 4 5 3 1\n$line" 0 '3: read 1 write 4 5 3 delete 1 (spread 1)'
missing="where: standard input:2: the line's newline is missing"
for size in $(seq ${#line}); do
  check_raw 'repair five.map' "3: 4 5 3 1\n$(echo "$line" | head -c "$size")" 2 '' "$missing"
done
for line in ' ' '\r' '# end of node 1'; do
  check_raw 'repair five.map' "3: 4 5 3 1\n$line" 2 '' "$missing"
done

# A file that ends in a comment with no newline mustn't swallow the next file's first report.
for line in '# end of node 13: damaged 4 5 3' '4: 1 # done7:' '# 3: 1 2'; do
  check_bad_report "$line" 'a comment, and not a report inside one'
done

# Other comments may have colons, and so may any in a map.
sed '1i # rack 1: by the door' five.map > commented.map
check 'repair five.map' '3: 4 5 3 1\n# scanned at 12:30, rack: 1' 0 '3: delete 1 (spread 3)'
check 'repair commented.map' '3: 4 5 3 1' 0 '3: delete 1 (spread 3)'

# ---- Output that fails ----

# A list of repairs that couldn't be written mustn't pass for a finished one.
echo '3: 1' | check_failed_output 'repair five.map'
