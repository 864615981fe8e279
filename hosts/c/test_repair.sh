#!/bin/sh
# Tests the repairs of the caller, whose path is the argument.
set -eu

where=$(realpath "$1")
work=$(mktemp -d)
trap 'rm -r "$work"' EXIT
cd "$work"

cat > whole.map << END
copies 3 max_per_rack 1
room 1 rack 1 machine 1 disk 1 weight 4000
room 1 rack 2 machine 2 disk 2 weight 4000
room 1 rack 3 machine 3 disk 3 weight 4000
room 1 rack 1 machine 4 disk 4 weight 4000
room 1 rack 2 machine 5 disk 5 weight 4000
END

# Writes the map that's checked against, which is that one after a sed command.
change() { sed "$1" whole.map > new.map; }

# check_input TEXT STATUS OUTPUT [ERROR], where the text may have printf's escapes.
check_input() {
  status=0
  output=$(printf '%b' "$1" | "$where" repair new.map 2> error) || status=$?
  if [ "$status" = "$2" ] && [ "$output" = "$3" ] && [ "$(cat error)" = "${4-}" ]; then return; fi
  printf '%s\nwanted %s: %s\ngot %s: %s\n' "$1" "$2" "$3${4-}" "$status" "$output$(cat error)"
  exit 1
}

# Does the same, and ends the last line.
check() { check_input "$1\n" "$2" "$3" "${4-}"; }

change ''
check '3: 3 5 4' 0 ''
check '3: 5 4 3 2 1' 0 '3: delete 1 2 (spread 3)'
check '3: 1 4 2' 0 '3: read 1 2 4 write 5 3 delete 1 2 (spread 2)'
check '3: 9 1' 0 '3: read 1 write 4 5 3 delete 1 9 (spread 1)'

check '3: 4 5 3 damaged 4' 0 '3: read 3 5 write 4 (spread 2)'
check '3: 4 5 3 damaged 1' 0 '3: delete 1 (spread 3)'
check '3: 9 damaged 4 2' 1 '3: keep 2 4 9 (no working copy)'

change '/disk 3 /s/$/ failed/'
check '3: 4 5' 1 '3: (spread 2) (1 short)'
check '3: 1 2 3' 1 '3: read 1 2 write 4 5 delete 1 2 keep 3 (spread 2) (1 short)'
check '3: 1 2 4' 1 '3: read 1 2 4 write 5 delete 2 keep 1 (spread 2) (1 short)'
check '3: 1 3' 1 '3: read 1 write 4 5 delete 1 3 (spread 1) (1 short)'
check '3:' 1 '3: (no working copy) (1 short)'
check_input '' 0 ''

change '/disk 3 /s/4000/0/'
check '3: 1 2 3' 1 '3: read 1 2 3 write 4 5 delete 1 2 keep 3 (spread 3) (1 short)'
check '3: 3 4 5' 1 '3: keep 3 (spread 3) (1 short)'

change 's/max_per_rack/max_per_room/'
check '3: 5 3 2' 1 '3: read 2 3 5 write 4 delete 5 keep 2 3 (spread 1) (2 short)'

change ''
reports=$(printf '%s\n' '1: 1 2 3 4' '10: 2' '3: 4' '6: 2 3' '5:' '2: 3' '3: 2' '6: 4' '3: 2')
for reorder in cat tac sort; do
  check "$(echo "$reports" | $reorder)" 1 '5: (no working copy)
2: read 3 write 1 5 (spread 1)
10: read 2 write 3 4 (spread 1)
3: read 2 4 write 5 3 delete 2 (spread 2)
1: delete 4 (spread 3)'
done

# No run knows of another map, so these two delete every copy between them. README.md warns of it.
change '/disk [45] /d'
check '3: 1 2 3 4 5 6' 0 '3: delete 4 5 6 (spread 3)'
change '$a room 1 rack 3 machine 6 disk 6 weight 4000'
check '3: 1 2 3 4 5 6' 0 '3: delete 1 2 3 (spread 3)'

# A copy that's already on a full disk works as before.
full='/disk 4 /s/$/ full/'
change "$full"
check '3: 3 5 4' 0 ''
check '1: 4 3 2' 0 '1: read 2 3 4 write 1 delete 4 (spread 3)'

check '3: 3 5' 1 '3: wait 4 (spread 2)'
check '3: 3' 1 '3: read 3 write 5 wait 4 (spread 1)'
check '3: 2 3' 1 '3: read 2 3 write 5 wait 4 delete 2 (spread 2)'

check '3: 3 5 damaged 4' 1 '3: wait 4 (spread 2)'
check '3: 3 5 9 damaged 1' 1 '3: wait 4 delete 1 9 (spread 2)'
check '3: damaged 1' 1 '3: keep 1 (no working copy)'

check '1: 1 2 3 4\n6: 2 3\n10: 2\n2: 3' 1 '2: read 3 write 1 5 (spread 1)
10: read 2 write 3 wait 4 (spread 1)
6: wait 4 (spread 2)
1: delete 4 (spread 3)'

# A copy that the object needs meanwhile is kept.
check '3: 1 3 5' 1 '3: wait 4 keep 1 (spread 3)'
check '3: 1 2 3' 1 '3: read 1 2 3 write 5 wait 4 delete 2 keep 1 (spread 3)'

# So is an undamaged copy on a failed disk, since the disk may come back.
failed='/disk [12] /s/$/ failed/'
change "$failed; /disk [45] /s/$/ full/"
check '3: 1 2 3' 1 '3: wait 4 5 keep 1 2 (spread 1)'
change "$failed; $full"
check '3: 1 2 3' 1 '3: read 3 write 5 wait 4 keep 1 2 (spread 1)'
check '3: 1 3 9 damaged 2' 1 '3: read 3 write 5 wait 4 delete 2 9 keep 1 (spread 1)'
change "$failed"
check '3: 1 2 3' 0 '3: read 3 write 4 5 delete 1 2 (spread 1)'
change "$full; /disk 3 /s/$/ failed/"
check '3: 3 5' 1 '3: wait 4 keep 3 (spread 1) (1 short)'

change "$full; /disk 3 /s/$/ full/"
check '3: 5' 1 '3: wait 4 3 (spread 1)'
for marks in 'failed full' 'full failed'; do
  change "$full; /disk 3 /s/$/ $marks/"
  check '3: 5' 1 '3: wait 4 (spread 1) (1 short)'
done

for marks in 'full full' 'full failed full' 'failed full full' 'failed full failed'; do
  change "/disk 4 /s/$/ $marks/"
  check '3: 3 5' 2 '' 'where: new.map:5: expected the end of the line'
done

change ''

# Blanks, comments and the limits on numbers are as in the other commands.
check_input '' 0 ''
check '# Node 1\n\n \t003:\t4  5 # 3\r\n3:#\n3: damaged 4294967295\r' 0 \
  '3: read 4 5 write 3 delete 4294967295 (spread 2)'
check '18446744073709551615:\n0: 0' 1 '0: keep 0 (no working copy)
18446744073709551615: (no working copy)'

# refused LINE EXPECTED. The good line before it gets no steps either.
refused() { check "3: 1 2\n$1" 2 '' "where: standard input:2: expected $2"; }

for line in '3 1 2' '3' '3 : 1' '3:1' '3:: 1' ': 1' 'damaged 1'; do
  refused "$line" "an object's number and a colon"
done
for line in '3: 1 x' '3: 1 damaged' '3: damaged damaged 1' '3: 1 4: 2' '-3: 1' '3: -1'; do
  refused "$line" 'a number'
done
refused '3: damaged 1 damaged 2' 'the end of the line'
refused '3: 4294967296' 'a smaller number'
refused '3: damaged 4294967296' 'a smaller number'
refused '18446744073709551616: 1' 'a smaller number'
refused '3: 1\0 2' 'text, and not a zero byte'

# Without the rest of this line, the only good copy would be deleted.
line='3: damaged 4 5 3'
check "3: 4 5 3 1\n$line" 0 '3: read 1 write 4 5 3 delete 1 (spread 1)'
missing="where: standard input:2: the line's newline is missing"
for size in $(seq ${#line}); do
  check_input "3: 4 5 3 1\n$(echo "$line" | head -c "$size")" 2 '' "$missing"
done
for line in ' ' '\r' '# end of node 1'; do
  check_input "3: 4 5 3 1\n$line" 2 '' "$missing"
done

# A file that ends in a comment with no newline mustn't swallow the next file's first report.
for line in '# end of node 13: damaged 4 5 3' '4: 1 # done7:' '# 3: 1 2'; do
  refused "$line" 'a comment, and not a report inside one'
done
check '3: 4 5 3 1\n# scanned at 12:30, rack: 1' 0 '3: delete 1 (spread 3)'
change '1i # rack 1: by the door'
check '3: 4 5 3 1' 0 '3: delete 1 (spread 3)'

# A list of repairs that couldn't be written mustn't pass for a finished one.
status=0
echo '3: 1' | "$where" repair new.map > /dev/full 2> error || status=$?
if [ "$status: $(cat error)" != "2: where: couldn't write to standard output" ]; then
  echo "with a full disk, got $status: $(cat error)"
  exit 1
fi
