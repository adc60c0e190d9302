#!/bin/sh
# Releases programs that use the package, each in a fresh project, and checks what they print.
#
# Such a release proves some of the package's claims again, without the others and without
# proofs/found. So it can fail even though the package's own proofs pass.

set -eu
package=$(cd "$(dirname "$0")/.." && pwd)
work=$(mktemp -d)
trap 'rm -rf "$work"' EXIT
status=0

# Takes a name and what the program should print. The program is on standard input.
check() {
  project=$work/program
  rm -rf "$project"
  cat > "$work/main.stet"
  stet new "$project" tool empty > /dev/null
  mv "$work/main.stet" "$project/src/main.stet"
  echo "  may edit skull.fossil, tooth.fossil" >> "$project/package.stet"
  if ! (cd "$project" && stet add "$package" institute/fossil && stet release) > "$work/log" 2>&1
  then
    echo "FAILED $1: $(tail -n 1 "$work/log")"
    return 1
  fi

  printed=$(cd "$project" && out/main)
  if [ "$printed" != "$2" ]; then
    echo "FAILED $1: it printed $printed"
    return 1
  fi

  echo "released $1"
}

example() {
  awk -v wanted="$1" '/^```/ { n += /stet/; inside = /stet/; next } inside && n == wanted' \
    "$package/README.md"
}

example 1 | check "the first example" "64 by 64, and 86016 voxels of bone" || status=1
example 2 | check "the cutting example" "198 voxels of bone, in a box from x = 35" || status=1
example 3 | check "the grey levels example" \
  "[0, 1, 34, 35, 40, 75, 255, 255], with the thresholds [35, 125]" || status=1

every_call() { sed 's|^import fossil|import institute/fossil|' "$package/slow/every_call.stet"; }

answers=$(cd "$package" && stet run slow/every_call.stet)
every_call | check "every call" "$answers" || status=1

# Which claims a release needs depends on which calls the program makes, so each is also tried alone.
for n in $(seq "$(echo "$answers" | wc -l)"); do
  answer=$(echo "$answers" | sed -n "${n}p")
  every_call | awk -v wanted="$n" '!/Console.print/ || ++n == wanted' |
    check "just \"${answer%%:*}\"" "$answer" || status=1
done

# It also needs those that the program's own claims rely on.
(echo "must only panic explicitly" && every_call) |
  check "every call, with only explicit panics" "$answers" || status=1

unproved='compressed|streamed|counted|counts|cut'
every_call | grep -Ev "print.*($unproved):" | sed 's/^fn main() {/&\n  claim never panics\n/' |
  check "the reads that never panic" "$(echo "$answers" | grep -Ev "($unproved):")" || status=1

exit $status
