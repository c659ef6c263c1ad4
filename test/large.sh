#!/bin/sh
# Runs puzzles far larger than any that a committee would set, with the default limit.
set -eu

here=$(dirname "$0")
. "$here/helpers.sh"

# A chain of 500 phrases, each of which shares parts with the next two. One end is marked.
awk 'BEGIN {
  print "[phrases]"
  for (i = 1; i <= 500; i++) print i ". p" i "-p" (i + 1) "-p" (i + 2) (i == 1 ? "-first" : "")
  print "[translations]"
  for (i = 500; i >= 1; i--) print "T" i ". | m" i " m" (i + 1) " m" (i + 2) (i == 1 ? " start" : "")
}' > chain
expect_exit 0 "$PROGRAM" chain
expect_text out 'Result: unique.'

sed 's/^250\. p250/250. q250/' chain > mistyped

# The chain looks alike wherever an entry is set aside, so without an answer the hunt has 250,000
# choices to try, and has to say that it gave up. With one, it has only 500.
expect_exit 1 "$PROGRAM" mistyped
expect_text out 'The hunt for typos stopped at its limit.'
awk 'BEGIN { print "[answer]"; for (i = 1; i <= 500; i++) print i " = T" i }' >> mistyped
expect_exit 1 "$PROGRAM" mistyped
expect_text out 'Likely typo: in phrase 250, change "q250" to "p250"'

# Sixty sentences, most of them in mirrored pairs.
"$PROGRAM" "$here/mirrored.txt" --brief > out
cmp out "$here/mirrored.report"

# A chain of 1,000 mirrored pairs, one sentence that shows the order, and three roles that could go
# anywhere.
awk 'BEGIN {
  print "[roles]\ns v o x y z\n[phrases]\nF. p1 p3 first\nX. px\nY. py py\nZ. pz pz pz"
  for (i = 1; i <= 1000; i++) print "A" i ". p" i " p" (i + 1) " pv\nB" i ". p" (i + 1) " p" i " pv"
  print "[translations]\nF. | s: m1 v: start o: m3\nX. | x: x\nY. | y: y y\nZ. | z: z z z"
  for (i = 1; i <= 1000; i++) print "A" i ". | s: m" i " v: v o: m" (i + 1) "\nB" i ". | s: m" (i + 1) " v: v o: m" i
}' > ordered
expect_exit 0 "$PROGRAM" ordered
expect_text out 's, o, v, x, y, z (one of 120 orders that fit)'

# A phrase of 200 words, in which the subject's words and the verb's take turns. No run is whole,
# and there are far too many orders of the words to try each.
awk 'function each(pattern,  i, text) {
  for (i = 1; i <= 100; i++) { text = pattern; gsub("#", i % 10, text); printf "%s", text }
}
BEGIN {
  printf "[roles]\ns v\n[phrases]\n1. a b\n2. a c c\n3."; each(" s#-mi"); printf " b\n4. a"; each(" v#-ta")
  printf "\n5."; each(" v#-ta s#-mi")
  printf "\n[translations]\nA. | s: a v: b\nB. | s: a v: c c\nC. | s:"; each(" s# mi")
  printf " v: b\nD. | s: a v:"; each(" v# ta"); printf "\nE. | s:"; each(" s# mi"); printf " v:"; each(" v# ta")
  print ""
}' > woven
expect_exit 1 "$PROGRAM" woven --brief
expect_text out 'in phrase 5, reorder as "s1-mi-s2-mi-s3-mi-'
expect_text out '-s0-mi-v1-ta-v2-ta-'

# The chain of 500, and 1,000 pairs of phrases that could trade translations, of which the rivals
# that are shown move only two.
awk 'function twins(bar,  i) {
  for (i = 1; i <= 1000; i++) print "X" i ". " bar " x" i " z" i "\nY" i ". " bar " y" i " z" i
}
{ print }
/^\[phrases/ { twins("") }
/^\[translations/ { twins("|") }' chain > twins
expect_exit 1 "$PROGRAM" twins --safe
expect_text out 'Safe pairs'
awk 'BEGIN { for (i = 1; i <= 500; i++) printf "%s%d = T%d", (i == 1 ? "  " : ", "), i, i; print "" }' > safe
sed -n 5p out | cmp - safe
[ "$(sed -n 6p out | tr , '\n' | wc -l)" -eq 2000 ]

# Only the limit ends this one, as each guess leaves all 720 orders.
awk 'BEGIN {
  print "[roles]\na b c d e f\n[phrases]"
  for (i = 1; i <= 1000; i++) print i ". p p p p p p"
  print "[translations]"
  for (i = 1; i <= 1000; i++) print i ". | a: m b: m c: m d: m e: m f: m"
}' > alike
expect_exit 3 "$PROGRAM" alike
expect_text out 'Stopped at its limit'

# Twenty triangles, against eighteen and a hexagon. Counting can't tell them apart, and the search
# would try every order of the triangles, so only its limit ends this one.
awk 'function ring(label, bar, from, size,  i) {
  for (i = 0; i < size; i++) print label (from + i) ". " bar " s" (from + i) " s" (from + (i + 1) % size)
}
BEGIN {
  print "[phrases]"
  for (at = 0; at < 60; at += 3) ring("P", "", at, 3)
  print "[translations]"
  for (at = 0; at < 54; at += 3) ring("T", "|", at, 3)
  ring("T", "|", 54, 6)
}' > rings
expect_exit 3 "$PROGRAM" rings
expect_text out 'Result: undecided.'
