#!/bin/sh
# Whatever piles up in a long run, a crash mustn't cost more for it. Each of these small budgets has
# 100,000 revisions and as many crashes, and should take a few seconds in the built program, $PROGRAM.
set -eu

failed=0

# Runs a budget, and looks for its last total. The other arguments are run's options.
check() {
  file=$1
  shift
  if ! timeout 40 "$PROGRAM" run "$file" --crashes 100000 "$@" > out || ! grep -q '^  100000  100,000.00 ' out; then
    echo "too slow, or wrong: $file $*"
    failed=1
  fi
}

# Cells that have come and gone.
awk 'BEGIN {
  print "a.x = 1\nb.t0 = a.x\na.all = b.t0"
  for (i = 1; i <= 100000; i++) printf "edit a.x = %d, drop b.t%d, add b.t%d = a.x, a.all = b.t%d\n", i, i - 1, i, i
}' > churn
check churn

# Moves, of a formula whose inputs take turns to be busy.
awk 'BEGIN {
  print "a.x = 0\nb.x = 0\nc.sum = a.x + b.x"
  for (i = 1; i < 100000; i++) printf "edit %s.x = 0\n", int(i / 40) % 2 ? "a" : "b"
  print "edit a.x = 100000"
}' > restless
check restless --window 8
grep -q '^2,[0-9]* formulas moved' out || failed=1

# Pinned formulas that started elsewhere.
awk 'BEGIN {
  print "a.x = 1\nb.f = a.x\nb.g = a.x\na.all = 50% of b.f + 50% of b.g"
  for (i = 1; i <= 100000; i++) printf "edit a.x = %d%s\n", i, i <= 1000 ? "" : i % 2 ? ", add a.new = a.x" : ", drop a.new"
}' > crowded
check crowded --pin a
[ "$(grep -c 'a.new started on node 1' out)" = 49500 ] || failed=1

# Unfinished revisions, when the rounds are entered faster than the nodes can come back.
awk 'BEGIN {
  print "a.x = 1\nb.y = a.x\na.all = b.y"
  for (i = 1; i <= 100000; i++) print "edit a.x = " i
}' > hurried
check hurried --pace 1

exit "$failed"
