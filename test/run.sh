#!/bin/sh
# Runs the built program on the sample font, and on wording and letters far larger than a sign's.
set -eu

font="$(dirname "$0")/../fonts/block.json"

layout_checksum() { if test -e sign.svg; then cksum sign.svg; else echo "no layout"; fi; }

# Takes an exit code, a message and the program's arguments. Checks that the run is refused with
# those, prints no table, and neither makes a layout nor changes the last one.
expect_refusal() {
  expected_code=$1 message=$2
  shift 2
  earlier=$(layout_checksum)
  code=0
  "$PROGRAM" "$@" -o sign.svg > table 2> refusal || code=$?
  test "$code" = "$expected_code"
  test "$(cat refusal)" = "signspace: $message"
  test ! -s table
  test "$(layout_checksum)" = "$earlier"
}

# Asks how wide a board the wording needs, and checks that it fits that one and no narrower.
fit_tightly() {
  rm -f sign.svg
  needed=$("$PROGRAM" "$@" --width 1 -o sign.svg 2>&1 | sed 's/.*needs a width of \([0-9]*\),.*/\1/')
  expect_refusal 1 "the wording needs a width of $needed, but the board's is $((needed - 1))" \
    "$@" --width $((needed - 1))
  "$PROGRAM" "$@" --width "$needed" -o sign.svg > table
  test "$(tail -n 1 table | awk '{ print $3 }')" = "$needed"
}

expect_letters() { test "$(grep -c '<path' sign.svg)" = "$1"; }

# Checks that the font's O is refused.
expect_overlap() {
  expect_refusal 2 'strokes overlap in "O": merge them into one outline' "$1" OO --width 1000000000
}

echo "every letter of the sample font"
fit_tightly "$font" "ABCDEFGHIJKLM NOPQRSTUVWXYZ .,-'!" --minimum 5
expect_letters 31

echo "2,000 letters"
long=$(awk 'BEGIN { for (i = 0; i < 200; i++) printf "T.T RAILWAY " }')
fit_tightly "$font" "$long" --minimum 5
"$PROGRAM" "$font" "$long" --width 100000000 -o sign.svg > table
expect_letters 2000

echo "2,000 letters, with 676 kerns of up to the largest size"
kerns=$(awk 'BEGIN {
  split("100000000 -100000000 7 -9 40", amounts)
  for (i = 0; i < 676; i++) printf "--kern %c%c=%d ", 65 + i / 26, 65 + i % 26, amounts[1 + i % 5]
}')
fit_tightly "$font" "$long" --minimum 5 $kerns
"$PROGRAM" "$font" "$long" --width 50000000000000 $kerns -o sign.svg > table
expect_letters 2000
test "$(awk '$1 == "I" && $4 == -9' table | wc -l)" -eq 200

echo "letters of 1,000 corners"
awk 'BEGIN {
  printf "{\"letters\": {"
  for (lobes = 2; lobes <= 9; lobes++) {
    printf "%s\"%d\": [[", (lobes > 2 ? "," : ""), lobes
    for (i = 0; i < 1000; i++) {
      angle = 6.283185 * i / 1000
      radius = 7000 + 3000 * sin(lobes * angle)
      printf "%s[%d,%d]", (i > 0 ? "," : ""), 10000 + radius * cos(angle), 10000 + radius * sin(angle)
    }
    printf "]]"
  }
  print "}}"
}' > curves.json
fit_tightly curves.json 2345678998765432 --minimum 100
expect_letters 16

echo "a letter of 4,000 corners and 900 holes, with and without one that's out of place"
bulbs() {
  awk -v last_x="$1" 'BEGIN {
    printf "{\"letters\": {\"O\": [["
    for (i = 0; i < 4000; i++) {
      angle = 6.283185 * i / 4000
      printf "%s[%d,%d]", (i > 0 ? "," : ""), 100000000 * cos(angle), 100000000 * sin(angle)
    }
    printf "]"
    for (i = 0; i < 900; i++) {
      x = (i < 899 ? (i % 30 - 15) * 4000000 : last_x)
      y = (int(i / 30) - 15) * 4000000
      printf ",[[%d,%d],[%d,%d],[%d,%d]]", x, y, x + 4000000, y, x, y + 4000000
    }
    print "]}}"
  }' > bulbs.json
}

bulbs 56000000
fit_tightly bulbs.json OO
expect_letters 2

bulbs 55999999
expect_overlap bulbs.json

echo "a box with a hole of 4,000 corners, which touches its edge at points, or for one unit"
comb() {
  awk -v run="$1" 'BEGIN {
    n = 100000000
    printf "{\"letters\": {\"O\": [[[%d,%d],[%d,%d],[%d,%d],[%d,%d]],[", -n, -n, n, -n, n, n, -n, n
    for (i = 0; i < 4000; i++) printf "[%d,%d],", i * 20000, n - (i + 1) % 2
    printf "[%d,%d],[0,0]]]}}\n", 3999 * 20000 + 1, n - 1 + run
  }' > comb.json
}

comb 0
fit_tightly comb.json OO
expect_letters 2

comb 1
expect_overlap comb.json

echo "2,000 letters in 200 lines, at one gap"
lines=$(awk 'BEGIN { for (i = 0; i < 100; i++) print "T.T RAILWAY\nQUAY, HOTEL" }')
"$PROGRAM" "$font" "$lines" --width 900 --margin 30 --minimum 5 --gap 35 -o sign.svg > table
expect_letters 2000
test "$(grep -c '^Line' table)" = 200

echo "40,000 lines of the tallest letter, on the lowest board that takes them"
echo '{"letters": {"I": [[[0, -100000000], [1, -100000000], [1, 100000000]]]}}' > tall.json
lines=$(awk 'BEGIN { for (i = 0; i < 40000; i++) print "I" }')
set -- tall.json "$lines" --width 200000001 --margin 100000000 --minimum 100000000
expect_refusal 1 "the wording needs a height of 12000100000000, but the board's is 12000099999999" \
  "$@" --height 12000099999999
"$PROGRAM" "$@" --height 12000100000000 -o sign.svg > table
expect_letters 40000
grep -q '^Line 40000, baseline 11999900000000\.$' table
