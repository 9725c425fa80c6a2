#!/bin/sh
# Plays inputs that are far larger than any office's through the built program, $PROGRAM. Each case
# is a function that starts in an empty folder and writes its own files. They're run at the end.
set -eu

# Runs the program, and stops it after 30 seconds. That catches work that grows too fast, such as
# comparing every objection with every other at each event. The dated crowd is the slowest case, and
# has taken from 4 to 15 seconds, by the machine. The limit is on processor time, not on waiting.
promptly() { (ulimit -t 30; "$PROGRAM" "$@" > out); }

# The routes and histories that several cases share. Each function prints one.

# 1,000 steps in a row, each with a field of its own.
long_route() {
  awk 'BEGIN {
    for (i = 0; i < 1000; i++) print "field f" i ": number\npeople p" i
    print "route {"
    for (i = 0; i < 1000; i++) print "s" i ": p" i " covers f" i
    print "}"
  }'
}

# Everyone stamps, and then 20,000 revisions each lapse one stamp, which is made again.
long_history() {
  awk 'BEGIN {
    printf "submit p0: f0 = 0"
    for (i = 1; i < 1000; i++) printf ", f%d = 0", i
    print ""
    for (i = 0; i < 1000; i++) print "stamp p" i
    for (n = 1; n <= 20000; n++) print "revise f" (n * 7 % 1000) " = " n "\nstamp p" (n * 7 % 1000)
  }'
}

# A quorum of 1,000 members, who each have a deputy.
wide_route() {
  awk 'BEGIN {
    for (i = 0; i < 1000; i++) print "people m" i ", d" i "\ndeputy d" i " for m" i
    printf "route { assembly: all of m0"
    for (i = 1; i < 1000; i++) printf ", m%d", i
    print " }"
  }'
}

# The deputies stamp for all but the last of those members.
wide_stamps() { awk 'BEGIN { for (i = 0; i < 999; i++) print "stamp d" i " for m" i }'; }

# One step, which covers just one of two fields.
small_route() { printf 'field a: number\nfield b: number\npeople p\nroute { s: p covers a }'; }

# A chair and 2,500 others, who share a step in an `assembly`, and each have one in `departments`.
crowd_route() {
  awk -v shape="$1" 'BEGIN {
    print "field a: number\nfield b: number\npeople chair"
    for (i = 0; i < 2500; i++) print "people m" i
    printf "route { parallel {\nboard: any of chair"
    for (i = 0; i < 2500; i++) printf "%s m%d", (shape == "assembly" ? "," : " covers a\ns" i ":"), i
    print " covers a\n} }"
  }'
}

# All 2,500 object, and the chair stamps. The objections outlast 5,000 revisions, and then 100 are
# withdrawn.
crowd_history() {
  awk 'BEGIN {
    print "submit chair: a = 0, b = 0"
    for (i = 0; i < 2500; i++) print "object m" i ": \"no\""
    print "stamp chair"
    for (n = 1; n <= 5000; n++) print "revise b = " n
    for (i = 0; i < 100; i++) print "stamp m" i
  }'
}

# A step inside this many ifs, and then one more whose condition has as many parentheses.
nested_route() {
  awk -v depth="$1" 'BEGIN {
    print "field f: flag\npeople p\nroute {\nfirst: p"
    for (i = 0; i < depth; i++) print "if f {"
    printf "if "
    for (i = 0; i < depth; i++) printf "("
    printf "f"
    for (i = 0; i < depth; i++) printf ")"
    print " { last: p }"
    for (i = 0; i <= depth; i++) print "}"
  }'
}

# The cases.

many_revisions() {
  long_route > route
  long_history > history
  "$PROGRAM" route history > out
  grep -q '^APPROVED: version 20001 ' out
  test "$(grep -c ' lapses$' out)" = 20000
}

# The recused drafter's own step is off the route until one last revision.
many_revisions_with_recusal() {
  {
    printf 'field audited: flag\npeople boss\nrecuse drafter\n'
    long_route | sed 's/^}$/if audited { audit: boss }\n}/'
  } > route
  {
    long_history | sed '1s/p0:/boss: audited = no,/'
    echo 'stamp p0 for boss'
  } > history
  "$PROGRAM" route history > out || test $? = 1
  grep -q '^APPROVED: version 20001 ' out
  grep -q '^  line 41002  boss is the drafter, and is recused$' out

  echo 'revise audited = yes' >> history
  "$PROGRAM" route history > out 2>&1 || test $? = 2
  grep -q ":41003:1: audit can't have its quorum without boss" out
}

many_deputies() {
  wide_route > route
  { echo 'submit m0'; wide_stamps; } > history
  "$PROGRAM" route history > out
  grep -q 'assembly  open  999 of 1000' out
  grep -q 'm999  assembly  to stamp, or d999 as deputy' out
}

# Someone objects 6,000 times, and only the last revision answers them.
stubborn_objector() {
  small_route > route
  awk 'BEGIN {
    print "submit p: a = 0, b = 0"
    for (n = 1; n <= 6000; n++) print "object p: \"reason " n "\"\nrevise b = " n
    print "revise a = 1"
  }' > history
  promptly route history
  test "$(grep -c ' is answered$' out)" = 6000
}

# Someone objects to each of 6,000 amounts, and the drafter then goes back through them all.
haggling() {
  small_route > route
  awk 'BEGIN {
    print "submit p: a = 0, b = 0"
    for (n = 1; n <= 6000; n++) print "object p: \"no\"\nrevise a = " n
    for (n = 5999; n >= 0; n--) print "revise a = " n
  }' > history
  promptly route history
  test "$(grep -c ' holds again$' out)" = 6000
  test "$(grep -c ' is answered$' out)" = 11999
}

# One last revision answers the crowd's objections that weren't withdrawn.
crowds() {
  { crowd_history; echo 'revise a = 1'; } > history
  for shape in assembly departments; do
    crowd_route $shape > route
    promptly route history
    test "$(grep -c ' is withdrawn$' out)" = 100
    test "$(grep -c ' is answered$' out)" = 2400
  done
}

# There's a new day after each event, so that every desk's date is kept up.
dated_crowd() {
  crowd_route departments > route
  crowd_history |
    awk 'BEGIN { print "on 2000-01-01" } { print; printf "on %d-01-01\n", 2000 + NR }' > history
  promptly route history
  grep -q 'm2499  *s2499  *to stamp after all  *since 4500-01-01$' out
}

# The longest deadline, in a century whose months each begin with 28 holidays. Of 999 deputies who
# try on the first day, none may act. They all may once their members are late.
century_of_holidays() {
  {
    wide_route | sed 's/^deputy .*/& when late/; s/ }$/ within 365 days }/'
    awk 'BEGIN {
      for (y = 2000; y < 2100; y++) for (m = 1; m <= 12; m++) for (d = 1; d <= 28; d++)
        printf "holidays %d-%02d-%02d\n", y, m, d
    }'
  } > route
  { printf 'on 2000-01-01\nsubmit m0\n'; wide_stamps; echo 'on 2100-01-01'; wide_stamps; } > history
  promptly route history || test $? = 1
  test "$(grep -c ' is REFUSED$' out)" = 999
  grep -q 'assembly  open  999 of 1000' out
  grep -q 'to stamp, or d999 as deputy  since 2000-01-01, due 2017-06-30, LATE$' out
}

# One deputy objects for each of 1,000 members who are away, and stamps once half of them are back.
general_deputy() {
  awk 'BEGIN {
    print "field a: number\npeople chair, d\ndeputy d for chair"
    for (i = 0; i < 1000; i++) print "people m" i "\ndeputy d for m" i " when away"
    printf "route { assembly: any of chair"
    for (i = 0; i < 1000; i++) printf ", m%d", i
    print " }"
  }' > route
  awk 'BEGIN {
    print "on 2000-01-01\nsubmit chair: a = 0"
    for (i = 0; i < 1000; i++) print "away m" i " until 2000-01-01\nobject d for m" i ": \"no\""
    for (i = 0; i < 500; i++) print "back m" i
    print "stamp d for chair"
  }' > history
  promptly route history
  test "$(grep -c ' is withdrawn$' out)" = 500
  test "$(grep -c ' to stamp after all ' out)" = 500
}

# 1,000 members stamp, and then their deputies stamp five more versions. Each seat keeps two lapses.
doubled_lapses() {
  { echo 'field a: number'; wide_route; } > route
  awk 'BEGIN {
    print "submit m0: a = 0"
    for (n = 1; n <= 6; n++) {
      for (i = 0; i < 1000; i++) print "stamp " (n == 1 ? "" : "d" i " for ") "m" i
      print "revise a = " n
    }
  }' > history
  promptly route history
  test "$(grep -c '^  assembly  m[0-9]*  *version 1 ' out)" = 1000
  test "$(grep -c '^  assembly  d[0-9]* for m[0-9]*  *version 6 ' out)" = 1000
}

# A check of 400 ifs in a row and a chain of 400 more, whose every branch but one covers 1,000 fields.
forked_route() {
  awk 'BEGIN {
    for (i = 0; i < 1000; i++) print "field f" i ": flag"
    print "people p\nroute {"
    for (i = 0; i < 400; i++) print "if f" i " { s" i ": p }"
    for (i = 0; i < 400; i++) printf "if f%d { t%d: p } else ", i, i
    print "{ last: p covers f0 }\n}"
  }' > route
  promptly route
  test "$(grep -c '^  f[0-9]*$' out)" = 999
}

# Nesting is played as deep as it's read, and refused beyond that.
deep_nesting() {
  printf 'submit p: f = yes\nstamp p\nstamp p\n' > history
  nested_route 240 > route
  "$PROGRAM" route - < history > out 2>&1
  grep -q '^APPROVED' out

  nested_route 100000 > route
  "$PROGRAM" route - < history > out 2>&1 || test $? = 2
  grep -q 'nested too deeply' out
}

for name in many_revisions many_revisions_with_recusal many_deputies stubborn_objector haggling \
  crowds dated_crowd century_of_holidays general_deputy doubled_lapses forked_route deep_nesting; do
  echo "$name"
  mkdir "$name"
  (cd "$name"; "$name")
done
