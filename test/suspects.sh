#!/bin/sh
# Finds the one blunder in a failed loop of 20,000 legs, each time within seconds.
set -eu

# A square that starts northward, with five side shots from each station and a closing angle. The
# leg from station 7000 has this extra angle and length. If `across` is 1, the crew often points two
# stations ahead, and turns the leg between from a computed backsight.
square() {
  awk -v n=20000 -v angle="$1" -v extra="$2" -v across="$3" 'BEGIN {
    print "SP,PN0,N 0,E 0"
    for (i = 0; i < n; i++) {
      turn = (i > 0 && i % (n / 4) == 0) ? 270 : 180
      place = across && i < n - 4 && i % (n / 4) >= 4 ? i % 4 : 0
      print "OC,OP" i "\nBK,BP" (i == 0 ? "MARK,BS180" : place >= 2 ? i - 2 : i - 1)
      if (place == 1) print "TR,FP" i + 2 ",AR180"
      print "TR,FP" (i + 1) % n ",AR" turn + (i == 7000) * angle ",HD" 100 + (i == 7000) * extra
      for (k = 1; k <= 5; k++) print "SS,FPs" i "-" k ",AR0,HD" k
    }
    print "OC,OP0\nBK,BP" n - 1 "\nTR,FPMARK,AR90"
  }' > job.rw5

  code=0
  timeout 30 "$PROGRAM" job.rw5 --points job.csv --report job.txt --ratio 10000000 || code=$?
  test "$code" -eq 1
  grep Suspect job.txt > suspects.txt
}

for across in 0 1; do
  square 30 0 $across
  test "$(wc -l < suspects.txt)" -eq 1
  grep -q 'angle at 7000 to 7001, too large by 30-00-00.0, leaving 0.00' suspects.txt
done

# Every leg on that side and on the opposite one would explain this.
square 0 9 0
test "$(grep -c 'too long by 9.0000, leaving 0.0000' suspects.txt)" -eq 5000
test "$(grep -c 'too short by 9.0000, leaving 0.0000' suspects.txt)" -eq 5000
test "$(wc -l < suspects.txt)" -eq 10000
