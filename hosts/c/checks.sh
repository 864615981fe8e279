# The setup and the checks that test_where.sh and test_repair.sh share. Each starts by reading this,
# with the caller's path as its argument.
set -eu

where=$(realpath "$1")
work=$(mktemp -d)
trap 'rm -r "$work"' EXIT
cp "$(dirname "$0")/example.map" "$work"
cd "$work"

# This forbids overwriting a file, so that a name stands for one map throughout a script.
set -C

# Object 3 is placed on disks 4 5 3.
cat > five.map << END
copies 3 max_per_rack 1
room 1 rack 1 machine 1 disk 1 weight 4000
room 1 rack 2 machine 2 disk 2 weight 4000
room 1 rack 3 machine 3 disk 3 weight 4000
room 1 rack 1 machine 4 disk 4 weight 4000
room 1 rack 2 machine 5 disk 5 weight 4000
END

# Object 3 is placed on disks 1 2 3, each in a rack of its own.
sed '/disk [45] /d' five.map > three.map

# mark WORDS DISKS MAP prints the map, with the words added to those disks' lines. The disks'
# numbers have one digit each, so `mark full 45 five.map` marks disks 4 and 5.
mark() { sed "/disk [$2] /s/\$/ $1/" "$3"; }

# check_raw ARGUMENTS INPUT STATUS OUTPUT [ERROR], where the input may have printf's escapes.
check_raw() {
  status=0
  output=$(printf '%b' "$2" | "$where" $1 2>| error) || status=$?
  if [ "$status" = "$3" ] && [ "$output" = "$4" ] && [ "$(cat error)" = "${5-}" ]; then return; fi
  printf 'where %s, given %s\n' "$1" "$2"
  printf 'wanted %s: %s\ngot %s: %s\n' "$3" "$4${5-}" "$status" "$output$(cat error)"
  exit 1
}

# Does the same, and ends the input's last line.
check() { check_raw "$1" "$2\n" "$3" "$4" "${5-}"; }

# check_refused ARGUMENTS INPUT REASON
check_refused() { check "$1" "$2" 2 '' "where: $3"; }

# check_failed_output ARGUMENTS passes on standard input, and lets no output be written.
check_failed_output() {
  status=0
  timeout 20 "$where" $1 > /dev/full 2>| error || status=$?
  if [ "$status: $(cat error)" = "2: where: couldn't write to standard output" ]; then return; fi
  echo "where $1, with output that fails, got $status: $(cat error)"
  exit 1
}
