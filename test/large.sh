#!/bin/sh
# Runs large models through the built program, $PROGRAM.
set -eu

# Checks that the nodes show the same totals as one machine. The other arguments are run's options.
compare() {
  file=$1
  shift
  "$PROGRAM" calculate "$file" > expected
  "$PROGRAM" run "$file" "$@" > out
  width=$(head -n 1 expected | tr -d '\n' | wc -c)
  head -n "$(wc -l < expected)" out | cut -c "1-$width" | diff expected -
}

# A city with 18,000 formulas, in bad weather. Moving them should save at least a fifth of the messages.
"$PROGRAM" city --departments 20 --programs 100 --revisions 400 > city
compare city --nodes 12 --loss 20 --repeats 10 --crashes 100
tr -d , < out | awk '$1 == "messages" { is_enough = $4 * 5 >= $2 } END { exit !is_enough }'

# A chain of 50,000 formulas, each on a different node from the one before.
awk 'BEGIN {
  print "d0.c0 = 1000"
  for (i = 1; i <= 50000; i++) printf "d%d.c%d = 100.01%% of d%d.c%d\n", i % 3, i, (i - 1) % 3, i - 1
  for (i = 1; i <= 8; i++) print "edit d0.c0 = " i
}' > chain
compare chain --delay 1 --window 3

# One sum of 50,000 assumptions.
awk 'BEGIN {
  for (i = 0; i < 50000; i++) printf "d%d.c%d = 0.01\n", i % 5, i
  printf "city.all = d0.c0"
  for (i = 1; i < 50000; i++) printf " + d%d.c%d", i % 5, i
  print "\nedit d1.c1 = 1"
}' > wide
compare wide
grep -q ' 500.99 ' out

# Three lines, and 100,000 rounds of edits. It should take a few seconds.
awk 'BEGIN {
  print "parks.wages = 1\npayroll.pension = 12% of parks.wages"
  print "parks.cost = parks.wages + payroll.pension"
  for (i = 1; i <= 100000; i++) print "edit parks.wages = " i
}' > long
timeout 40 "$PROGRAM" run long > out
grep -q '^  100000  112,000.00 ' out

# The same with as many crashes as revisions.
timeout 30 "$PROGRAM" run long --crashes 100000 > out
grep -q '^  100000  112,000.00 ' out
grep -q '^After 70,475 crashes and 45,530 lost packets' out

# The same on a network so slow that tens of thousands of revisions are unfinished at once.
timeout 30 "$PROGRAM" run long --pace 1 --delay 1000 --loss 60 > out
grep -q '^  100000  112,000.00 ' out

# Each of 100,000 rounds replaces a formula, with no room to spare and a backlog of revisions.
awk 'BEGIN {
  print "a.x = 1\nb.t0 = a.x\na.all = b.t0"
  for (i = 1; i <= 100000; i++) printf "edit a.x = %d, drop b.t%d, add b.t%d = a.x, a.all = b.t%d\n", i, i - 1, i, i
}' > churn
timeout 60 "$PROGRAM" run churn --capacity 1 --pace 1 --delay 100 > out
grep -q '^  100000  100,000.00 ' out

# One round adds 50,000 readers of one assumption, and another drops them.
awk 'BEGIN {
  printf "a.x = 1\nb.y = a.x\nedit "
  for (i = 0; i < 50000; i++) printf "add d%d.t%d = a.x, ", i % 7, i
  printf "b.y = a.x"
  for (i = 0; i < 50000; i++) printf " + d%d.t%d", i % 7, i
  printf "\nedit a.x = 2\nedit "
  for (i = 0; i < 50000; i++) printf "drop d%d.t%d, ", i % 7, i
  print "b.y = a.x"
}' > bulk
compare bulk
grep -q '^       2  100,002.00 ' out

# The city again, with a program's costs amended in every round. Moves should still pay.
awk '/^edit/ {
  k++
  $0 = $0 ", add parks.x" k " = payroll.pension_rate of parks.p1.pay"
  $0 = $0 ", parks.p1.cost = parks.p1.direct + finance.parks.p1.overhead + parks.x" k
  if (k > 1) $0 = $0 ", drop parks.x" (k - 1)
} { print }' city > amended
compare amended --nodes 12 --loss 20 --repeats 10 --crashes 100
tr -d , < out | awk '$1 == "messages" { is_enough = $4 * 5 >= $2 } END { exit !is_enough }'

# With two offices pinned, none of their formulas moves, but others still do.
compare amended --nodes 12 --loss 20 --repeats 10 --crashes 100 --pin finance,payroll --list-moves
grep -q '^  purchasing\.' out
[ "$(grep -cE '^  (finance|payroll)\.' out)" = 0 ]

# 20,000 formulas move to a pinned department's node and fill it. One round then drops them, and adds
# as many pinned ones, which all wait for those places.
awk 'BEGIN {
  print "a.x = 1"
  for (i = 0; i < 20000; i++) printf "a.y%d = 1\nb.t%d = a.y%d\n", i, i, i
  printf "a.all = a.x"
  for (i = 0; i < 20000; i++) printf " + b.t%d", i
  print "\nb.x = 1\nb.slow = b.x"
  for (r = 1; r <= 10; r++) {
    printf "edit a.x = %d", r
    for (i = 0; i < 20000; i++) printf ", a.y%d = %d", i, r
    print ""
  }
  printf "edit b.x = 2"
  for (i = 0; i < 20000; i++) printf ", b.t%d = b.slow", i
  printf "\nedit a.all = a.x"
  for (i = 0; i < 20000; i++) printf " + a.t%d", i
  for (i = 0; i < 20000; i++) printf ", drop b.t%d, add a.t%d = a.x", i, i
  print ""
}' > crowded
compare crowded --pin a --capacity 20001 --window 4 --pace 3 --delay 10 --loss 0 --crashes 0
grep -q '^20,000 formulas moved' out
grep -qE '^ +0 +1 +20,001 +20,001$' out
