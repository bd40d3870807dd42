#!/bin/sh
# Draws each example and a very long plait with the built program, $PROGRAM, and checks that an XML
# reader accepts them.
set -eu

examples=$(dirname "$0")/../examples

check_xml() {
  python3 -c 'import sys, xml.parsers.expat as x; x.ParserCreate().ParseFile(open(sys.argv[1], "rb"))' "$1"
}

# Takes a pattern, its color repeat and the last line of its report.
check_pattern() {
  "$PROGRAM" "$1" -o plait.svg 2> report
  check_xml plait.svg
  grep -qxF "The colors repeat after $2." report || { echo "$1: $(cat report)"; exit 1; }
  [ "$(tail -n 1 report)" = "$3" ] || { echo "$1: $(cat report)"; exit 1; }
}

woven='Every strand is woven in.'
check_pattern "$examples/three.braid" '3 cycles' "$woven"
check_pattern "$examples/five.braid" '5 cycles' "$woven"
check_pattern "$examples/round.braid" '2 cycles' "$woven"
check_pattern "$examples/chevron.braid" '6 cycles' "$woven"
check_pattern "$examples/loaf.braid" '1 cycle' "$woven"
check_pattern "$examples/loose.braid" '3 cycles' 'Loose: strand 1 (crimson) always lies above the rest.'

# The most cycles that can be asked for.
"$PROGRAM" "$examples/chevron.braid" --cycles 1000 -o plait.svg 2> report
check_xml plait.svg

# Titles that are empty, or have characters that XML forbids.
for title in '' '<\001&"]]>'; do
  printf "title: $title\ncolors: red, gold, teal\nleft over 1\nright over 1\n" > odd.braid
  check_pattern odd.braid '3 cycles' "$woven"
done

# Takes a pattern that's too long. It has to be refused promptly, with no picture.
check_too_long() {
  code=0
  timeout 20 "$PROGRAM" "$1" -o refused.svg 2> report || code=$?
  [ "$code" = 1 ] && grep -qF '50,000' report && [ ! -e refused.svg ] ||
    { echo "$1: exit code $code: $(cat report)"; exit 1; }
}

# The most strands and the longest repeat, with a cycle of nine crossings made $1 times over.
write_long() {
  echo 'colors: red, blue, gold, teal, navy, plum, tan, pink, gray, lime, black, white'
  for _ in $(seq "$1"); do
    printf 'left over 2\nstrand 4 to the right under 3\nright over 4\n'
  done
}

write_long 91 > long.braid  # This makes 49,140 crossings.
check_pattern long.braid '60 cycles' \
  'Loose: 3 groups never cross each other: strands 1, 2 and 3; strands 4, 5, 6 and 7; strands 8, 9, 10, 11 and 12.'

write_long 101 > long.braid  # This makes 54,540.
check_too_long long.braid

# A recipe of just 50,000 crossings, and then the line $1. Its ribbons are alike, so one cycle is drawn.
write_recipe() {
  printf 'colors: tan, tan, tan\nset-up:\n100 times:\nleft over 2\nend\ncycle:\n'
  for _ in $(seq 248); do printf '100 times:\nleft over 1\nright over 1\nend\n'; done
  printf 'finish:\n100 times:\nright under 2\nend\n%s\n' "$1"
}

write_recipe '' > recipe.braid
check_pattern recipe.braid '1 cycle' "$woven"

# With a number before each move, it has the same picture and report.
write_recipe '' | awk '/^(left|right)/ { printf "%d\t", 4 + NR % 996 } { print }' > numbered.braid
"$PROGRAM" numbered.braid -o numbered.svg 2> numbered.report
cmp plait.svg numbered.svg
cmp report numbered.report

# So it has with carriage returns in place of its line feeds.
tr '\n' '\r' < recipe.braid | "$PROGRAM" - -o returns.svg 2> returns.report
cmp plait.svg returns.svg
cmp report returns.report

write_recipe 'left over 1' > recipe.braid
check_too_long recipe.braid

# In any part, a run of 220,000,000 crossings is refused without making them.
for part in set-up cycle finish; do
  {
    write_long 0
    [ $part != finish ] || printf 'cycle:\nleft over 1\n'
    printf '%s:\n100 times:\n' $part
    yes 'left over 11' | head -n 200000
    echo end
    [ $part != set-up ] || printf 'cycle:\nleft over 1\n'
  } > huge.braid
  check_too_long huge.braid
done
