#!/bin/sh
# Reduces far more than a season's work: one loop of 20,000 stations, each with a small loop of its
# own and five side shots.
set -eu

awk -v n=20000 'BEGIN {
  print "SP,PN0,N 0,E 0"
  for (i = 0; i < n; i++) {
    # The main loop is a square. It starts northward, and turns right at each corner.
    turn = (i > 0 && i % (n / 4) == 0) ? 270 : 180
    print "OC,OP" i "\nBK,BP" (i ? i - 1 : "MARK") ",BS180"
    print "TR,FP" (i + 1) % n ",AR" turn ",HD" (i == n - 1 ? 102 : 100)
    for (k = 1; k <= 5; k++) print "SS,FPs" i "-" k ",AR0,HD" k
    print "TR,FPa" i ",AR90,HD30"
    print "OC,OPa" i "\nBK,BP" i "\nTR,FPb" i ",AR270,HD40"
    print "OC,OPb" i "\nBK,BPa" i "\nTR,FP" i ",AR323.0748,HD50.001"
  }
}' > large.rw5

"$PROGRAM" large.rw5 --points large.csv --report large.txt
test "$(wc -l < large.csv)" -eq 160000
grep -q '20001 adjusted, 0 left unadjusted' large.txt

# The far corner takes half of the error of 2, and its side shots go with it.
grep -qx '10000,500000.0000,500001.0000,,' large.csv
grep -qx 's10000-5,500000.0000,499996.0000,,' large.csv

# The same job with each backsight read in both faces, and with wrong figures on every setup but the
# first. They are all listed, and no point moves.
awk -F, '
  NR > 3 && $1 == "OC" { print $0 ",N -7,E -7"; next }
  NR > 3 && $1 == "BK" {
    back = substr($2, 3)
    print "BK,BP" back ",BS33,BC1\nBD,FP" back ",AR0\nBR,FP" back ",AR180.0020"
    next
  }
  { print }
' large.rw5 > typed.rw5

"$PROGRAM" typed.rw5 --points typed.csv --report typed.txt
cmp large.csv typed.csv
test "$(grep -c 'position, which is off by' typed.txt)" -eq 59999
test "$(grep -c 'BS, since' typed.txt)" -eq 59999
test "$(grep -c 'BC, since the backsight was read at 0-00-00.0' typed.txt)" -eq 59999

# The same job with a pointing along each main leg but the last, to a side shot that the next
# station locates. Only the one that's a degree off misses, and no point moves.
awk -F, '
  { print }
  $1 == "TR" && $2 ~ /^FP[1-9]/ && $4 == "HD100" {
    print "SS,FPs" substr($2, 3) "-1,AR" substr($3, 3) + ($2 == "FP7000")
  }
' large.rw5 > pointed.rw5

code=0
"$PROGRAM" pointed.rw5 --points pointed.csv --report pointed.txt 2> err || code=$?
test "$code" -eq 1
cmp large.csv pointed.csv
test "$(grep -c '  s[0-9]*-1  *[-+][0-9.]*"' pointed.txt)" -eq 19999
test "$(wc -l < err)" -eq 1
grep -q 'the check shot misses s7000-1' err

# The same job again with every level distance mistyped and a stray line after it, and edits that
# mend them all from the last to the first.
awk -F, '
  $NF ~ /^HD/ {
    print $0 "9\nGPS,PN0"
    print ++line "," $NF ",--mistyped" > "forward.txt"
    print ++line ",skip,--stray" > "forward.txt"
    next
  }
  { print; line++ }
' large.rw5 > damaged.rw5
sort -rn forward.txt > edits.txt

"$PROGRAM" damaged.rw5 --edits edits.txt --points mended.csv --report mended.txt
cmp large.csv mended.csv
test "$(grep -c 'mistyped$' mended.txt)" -eq 180000
test "$(grep -c 'stray$' mended.txt)" -eq 180000

# Both files again, with Ctrl-Z and megabytes of padding straight after their last lines' text.
pad() {
  printf '%s\032' "$(cat "$1")" > padded
  head -c 1000000 /dev/zero >> padded
  awk 'BEGIN { for (i = 0; i < 200000; i++) printf "\032~~#\r\n" }' >> padded
  mv padded "$1"
}

pad damaged.rw5
pad edits.txt
"$PROGRAM" damaged.rw5 --edits edits.txt --points padded.csv --report padded.txt
cmp mended.csv padded.csv
cmp mended.txt padded.txt

# One sighting beyond all of that padding is still noticed.
echo 'SS,FPlate,AR0,HD1' >> damaged.rw5
code=0
"$PROGRAM" damaged.rw5 --edits edits.txt --points padded.csv 2> err || code=$?
test "$code" -eq 2
grep -q 'damaged.rw5:680001: this has data, but Ctrl-Z ended the file on line 480001' err
