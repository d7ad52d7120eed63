#!/bin/sh
# Runs schemes far larger than any exam's through the built program, $PROGRAM. Recursion would run
# out of stack on these, and a walk of every chain would never end.
set -eu
parts=50000

expect_total() {
  "$PROGRAM" score scheme student > out
  tail -n 1 out | grep -qxE "Total +$1" || { echo "expected $1, but got: $(tail -n 1 out)"; exit 1; }
}

# Each pair of marks needs both of the pair before, so the chains double at every step.
awk -v n=$parts 'BEGIN {
  for (i = n; i > 1; i--) {
    print "L" i, "dependent 1 needs L" i - 1, "R" i - 1
    print "R" i, "dependent 1 needs L" i - 1, "R" i - 1
  }
  print "L1 method 1"
  print "R1 method 1"
}' > scheme
awk '{ print $1, ($1 == "L1" ? "wrong" : "correct") }' scheme > student
expect_total "1/$((2 * parts))"

# The same scheme, closed into a circle.
sed "s/^L1 method 1/L1 dependent 1 needs L$parts/" scheme > circle
code=0
"$PROGRAM" score circle student > out 2> err || code=$?
test "$code" = 1
test ! -s out
grep -q 'circular dependency' err

# One slip at the start, followed through to the end.
awk -v n=$parts 'BEGIN {
  for (i = 1; i <= n; i++) {
    print "M" i, "method 1"
    print "A" i, "accuracy 1 needs M" i, (i > 1 ? "follows A" i - 1 : "")
  }
}' > scheme
awk '{ print $1, ($1 == "A1" ? "wrong" : $6 == "follows" ? "follows " $7 : "correct") }' scheme > student
expect_total "$((2 * parts - 1))/$((2 * parts))"

# The same student, with the first slip following the last, so that it starts from nothing.
sed "s/^A1 wrong/A1 follows A$parts/" student > circle
code=0
"$PROGRAM" score scheme circle > out 2> err || code=$?
test "$code" = 1
test ! -s out
grep -q 'steps follow each other in a circle' err

# A chain of parts, whose ways each need both ways of the part before. Only y ever works.
awk -v n=$parts 'BEGIN {
  for (i = 1; i <= n; i++) {
    kind = i > 1 ? "dependent 1 needs X" i - 1 " Y" i - 1 : "method 1"
    print "X" i, kind, "way p" i, "x"
    print "Y" i, kind, "way p" i, "y"
  }
}' > scheme
awk '{ print $1, ($NF == "x" ? "wrong" : "correct") }' scheme > student
expect_total "$parts/$parts"

# One part with many ways, all of them needed by one mark, and all of them botched.
awk -v n=$parts 'BEGIN {
  for (i = 1; i <= n; i++) print "M" i, "method 1 way p w" i
  printf "D dependent 1 needs"
  for (i = 1; i <= n; i++) printf " M%d", i
  print ""
}' > scheme
awk '{ print $1, "wrong" }' scheme > student
expect_total "0/2"
grep -q 'it needs M1 or M2 or M3' out

# As many marks that each need just one of those ways get one complaint each.
awk -v n=$parts 'BEGIN { for (i = 1; i <= n; i++) print "D" i, "dependent 1 needs M" i }' >> scheme
code=0
"$PROGRAM" check scheme > out 2> err || code=$?
test "$code" = 1
test "$(grep -c 'but none in its way' err)" = $parts

# Many results that imply one method, and one result that implies many.
awk -v n=$parts 'BEGIN {
  print "M0 method 1"
  for (i = 1; i <= n; i++) {
    print "M" i, "method 1"
    print "A" i, "accuracy 1 needs M0 implies M0"
  }
  printf "A0 accuracy 1"
  for (i = 1; i <= n; i++) printf " needs M%d implies M%d", i, i
  print ""
}' > scheme
awk '{ print $1, ($2 == "method" ? "omitted" : "correct") }' scheme > student
expect_total "$((2 * parts + 2))/$((2 * parts + 2))"
grep -q "given: implied by A1 and A2 and .* and A$parts\$" out

# One part with many wrong ways, and as many omitted ones that would be implied. Each of those gets
# one complaint.
awk -v n=$parts 'BEGIN {
  for (i = 1; i <= n; i++) {
    print "W" i, "method 1 way p w" i
    print "O" i, "method 1 way p o" i
  }
  printf "A accuracy 1"
  for (i = 1; i <= n; i++) printf " needs W%d O%d implies O%d", i, i, i
  print ""
}' > scheme
awk '{ print $1, ($1 == "A" ? "correct" : $1 ~ /^W/ ? "wrong" : "omitted") }' scheme > student
code=0
"$PROGRAM" score scheme student > out 2> err || code=$?
test "$code" = 1
test ! -s out
test "$(grep -c 'but way w1 has a wrong step' err)" = $parts
