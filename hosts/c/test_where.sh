#!/bin/sh
# Tests the caller, whose path is the argument.
set -eu

where=$(realpath "$1")
work=$(mktemp -d)
trap 'rm -r "$work"' EXIT
cp "$(dirname "$0")/example.map" "$work"
cd "$work"

# check OBJECTS STATUS OUTPUT ARGUMENTS...
check() {
  objects=$1 wanted_status=$2 wanted=$3
  shift 3
  status=0
  output=$(printf '%s\n' $objects | "$where" "$@" 2>&1) || status=$?
  if [ "$status" = "$wanted_status" ] && [ "$output" = "$wanted" ]; then return; fi
  printf 'where %s\nwanted %s: %s\ngot %s: %s\n' "$*" "$wanted_status" "$wanted" "$status" "$output"
  exit 1
}

# Writes new.map, which is the example after a sed command.
change() { sed "$1" example.map > new.map; }

check '1 2 3' 0 '1: 1 9 8
2: 1 5 8
3: 9 4 6' place example.map

change '/disk 4 /s/$/ failed/'
check '1 2 3 4 5' 0 '3: read 9 6 write 5 delete 4' moves example.map new.map

change 's/^copies 3/copies 2/'
check 3 0 '3: delete 6' moves example.map new.map

# Each of the rule's limits is read as that limit, and no other.
change 's/^copies.*/copies 9 max_per_room 1/'
check 3 1 '3: 9 4 (7 short)' place new.map
change 's/^copies.*/copies 9 max_per_rack 1/'
check 3 1 '3: 9 4 6 1 (5 short)' place new.map
change 's/^copies.*/copies 9 max_per_machine 1/'
check 3 1 '3: 9 4 6 5 1 8 3 (2 short)' place new.map

# Old copies are kept when they can't all be replaced, or when none can be read.
change '/^room 1/s/$/ failed/'
check 3 1 '3: 9 6 (1 short)' place new.map
check 3 1 '3: keep 4 (1 short)' moves example.map new.map
change 's/weight .*/weight 0/'
check 3 1 '3: keep 9 4 6 (3 short)' moves example.map new.map
change '/disk [469] /s/$/ failed/'
check 3 1 '3: write 7 5 1 keep 9 4 6 (no working copy)' moves example.map new.map

# A later object that's whole doesn't hide one that isn't.
check '3 1' 1 '3: write 7 5 1 keep 9 4 6 (no working copy)
1: read 1 8 write 5 delete 9' moves example.map new.map

# A list of moves that couldn't be written mustn't pass for a finished one.
status=0
echo 1 | "$where" moves example.map new.map > /dev/full 2> error || status=$?
if [ "$status: $(cat error)" != "2: where: couldn't write to standard output" ]; then
  echo "with a full disk, got $status: $(cat error)"
  exit 1
fi

# It stops there, and doesn't wait for the end of a list that may have none.
status=0
yes 1 2> /dev/null | timeout 20 "$where" place example.map > /dev/full 2> error || status=$?
if [ "$status: $(cat error)" != "2: where: couldn't write to standard output" ]; then
  echo "with a full disk and endless objects, got $status: $(cat error)"
  exit 1
fi

(grep '^copies' example.map; grep '^room' example.map | sort -r) > new.map
check "$(seq 1000)" 0 '' moves example.map new.map

change 's/disk 2 /disk 1 /'
check 1 2 'where: new.map: disk 1 is listed twice' place new.map
change 's/machine 121/machine 111/'
check 1 2 'where: new.map: machine 111 is in two racks' place new.map
change 's/rack 22/rack 12/'
check 1 2 'where: new.map: rack 12 is in two rooms' place new.map
change 's/^copies 3/copies 0/'
check 1 2 'where: new.map: the rule asks for no copies' place new.map
change 's/max_per_rack/max_per_shelf/'
check 1 2 'where: new.map:2: expected the end of the line' place new.map
change '$s/$/ faild/'
check 1 2 'where: new.map:13: expected the end of the line' place new.map
change 's/16000/4294967296/'
check 1 2 'where: new.map:13: expected a smaller number' place new.map
check 1 2 'where: missing.map: No such file or directory' place missing.map
check -1 2 'where: standard input:1: expected a number' place example.map
check 18446744073709551616 2 'where: standard input:1: expected a smaller number' place example.map

# A line that's refused gets no steps, since its first word may not be the object that was meant.
change '/disk 4 /s/$/ failed/'
check "$(printf '3\r000')" 2 'where: standard input:1: expected the end of the line' \
  moves example.map new.map

# Four racks have no room for a fifth copy. Nothing moves, but there's a shortfall to report.
sed 's/^copies 3/copies 4/' example.map > old.map
change 's/^copies 3/copies 5/'
check '1 2' 1 '1: (1 short)
2: (1 short)' moves old.map new.map

# A copy that's replaced is deleted even in a map that's short, or disks 4 and 5 would share a rack.
sed 's/^copies 3/copies 5/' example.map > old.map
sed '/disk 4 /s/weight .*/weight 0/' old.map > new.map
check 3 1 '3: read 9 4 6 1 write 5 delete 4 (1 short)' moves old.map new.map

# In a short map, an old copy that isn't replaced is kept, unless it would crowd a new one. These
# cases start from a map that has object 3 on disks 1, 2 and 3, each in a rack of its own.
cat > old.map << END
copies 3 max_per_rack 1
room 1 rack 1 machine 1 disk 1 weight 4000
room 1 rack 2 machine 2 disk 2 weight 4000
room 1 rack 3 machine 3 disk 3 weight 4000
END
check 3 0 '3: 1 2 3' place old.map

# check_short SED_COMMANDS ADDED_DISK OUTPUT
check_short() {
  (sed "$1" old.map; echo "$2") > new.map
  check 3 1 "$3" moves old.map new.map
}

in_rack_1='room 1 rack 1 machine 4 disk 4 weight 4000'
check_short '/disk 3/s/$/ failed/' "$in_rack_1" '3: read 1 2 write 4 delete 1 keep 3 (1 short)'
check_short '/disk 3/d' "$in_rack_1" '3: read 1 2 write 4 delete 1 keep 3 (1 short)'
check_short '/disk 3/s/4000/0/' "$in_rack_1" '3: read 1 2 3 write 4 delete 1 keep 3 (1 short)'

# A copy on a failed disk crowds nothing.
check_short '/disk [13]/s/$/ failed/' "$in_rack_1" '3: read 2 write 4 keep 1 3 (1 short)'
check_short '/disk/s/$/ failed/' "$in_rack_1" '3: write 4 keep 1 2 3 (no working copy) (2 short)'

# Under a tighter rule, the room may keep as many copies as it had, but no more.
check_short 's/max_per_rack/max_per_room/' '' '3: keep 2 3 (2 short)'
check_short 's/max_per_rack/max_per_room/' "$in_rack_1" \
  '3: read 1 2 3 write 4 delete 3 keep 1 2 (2 short)'
check_short 's/max_per_rack/max_per_room 1 &/' "$in_rack_1" \
  '3: read 1 2 3 write 4 delete 1 keep 2 3 (2 short)'

# A machine's limit counts too.
sed -i 's/max_per_rack/max_per_machine/' old.map
check_short '/disk 3/s/4000/0/' 'room 1 rack 1 machine 1 disk 4 weight 4000' \
  '3: read 1 2 3 write 4 delete 1 keep 3 (1 short)'

# Placements and moves accept a full disk's mark, and take no notice of it.
cat > old.map << END
copies 3 max_per_rack 1
room 1 rack 1 machine 1 disk 1 weight 4000
room 1 rack 2 machine 2 disk 2 weight 4000
room 1 rack 3 machine 3 disk 3 weight 4000
room 1 rack 1 machine 4 disk 4 weight 4000
room 1 rack 2 machine 5 disk 5 weight 4000
END
sed '/disk 4 /s/$/ full/' old.map > full.map
check 3 0 '3: 4 5 3' place full.map
check 3 0 '' moves old.map full.map
sed '/disk 4 /d' old.map > fewer.map
check 3 0 '3: read 1 5 3 write 4 delete 1' moves fewer.map full.map

sed '/disk 4 /s/$/ full/' full.map > new.map
for command in 'place new.map' 'moves old.map new.map' 'moves new.map old.map'; do
  check 3 2 'where: new.map:5: expected the end of the line' $command
done

# A map that's cut in its last line is refused, or a weight of 4000 could pass as 40.
for lost in 1 3; do
  head -c -$lost old.map > new.map
  for command in 'place new.map' 'moves old.map new.map' 'moves new.map old.map'; do
    check 3 2 "where: new.map:6: the line's newline is missing" $command
  done
  check 3: 2 "where: new.map:6: the line's newline is missing" repair new.map
done

# The objects' numbers need no last newline.
output=$(printf 3 | "$where" place old.map; printf 3 | "$where" moves fewer.map old.map)
if [ "$output" != '3: 4 5 3
3: read 1 5 3 write 4 delete 1' ]; then
  echo "with no newline after the object, got $output"
  exit 1
fi

# Only reports have comments that are refused.
sed '1i # rack 1: by the door' old.map > new.map
check '3#7:' 0 '3: 4 5 3' place new.map
check '3#7:' 0 '' moves new.map new.map

# A crash can leave zero bytes in a file. They mustn't pass for a map that has fewer disks.
change '$s/./\x00/g'
check 3 2 'where: new.map:13: expected text, and not a zero byte' moves example.map new.map
change '$s/$/\x00failed/'
check 3 2 'where: new.map:13: expected text, and not a zero byte' place new.map

# In a map of a million disks, a failure moves just the one copy, and to a rack that has no other.
awk 'BEGIN {
  print "copies 3 max_per_rack 1"
  for (id = 0; id < 1000000; id++)
    printf "room %d rack %d machine %d disk %d weight 4000\n", id / 10000, id / 100, id / 10, id
}' > large.map
check 7 0 '7: 2903 151624 703033' place large.map
sed '/disk 151624 /s/$/ failed/' large.map > new.map
check "$(seq 1000)" 0 '7: read 2903 703033 write 370783 delete 151624' moves large.map new.map
