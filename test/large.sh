#!/bin/sh
# Runs a whole textbook chapter through each command: 400 paragraphs, 32,000 words and 2,000 marks.
set -eu

awk 'BEGIN {
  for (paragraph = 0; paragraph < 400; paragraph++) {
    if (paragraph % 10 == 0) print "# Section " paragraph
    for (mark = 0; mark < 5; mark++) {
      n = 1000 + paragraph * 5 + mark
      print "Warm air rises over the sea and cools, and the [term" n " | other" n " | !wrong" n "]"
      print "follows each earlier term" n " along."
    }
    print ""
  }
}' > passage

"$PROGRAM" make passage --sheets 30 --blanks 200 > out
[ "$(grep -c 'Word bank' out)" = 30 ]

# Each key becomes a student's paper, which has to get full marks.
awk '/Key to sheet/ { print "Name: Student"; print "Code: " $NF } /^ *[0-9]+\. term/' out > answers
"$PROGRAM" score passage answers > scores
[ "$(grep -c '^Student: 200/200$' scores)" = 30 ]

# Each term also accepts a phrase like "other 1000". With a slip in every answer, each point is
# forgiven and has its line, or else is lost.
sed 's/| other/| other /' passage > listed
sed 's/\. term/. ohter /' answers > slips
"$PROGRAM" score listed slips --forgive-slips > scores
[ "$(grep -c '^Student: 200/200$' scores)" = 30 ]
[ "$(grep -c '"ohter \(....\)" is forgiven (spelling: other \1)$' scores)" = 6000 ]
"$PROGRAM" score listed slips > scores
[ "$(grep -c '^Student: 0/200$' scores)" = 30 ]

# Every answer has spaces beside a hyphen, and every other student leaves the colon out of their
# name. The rest still get full marks.
sed 's/\. term/. other - /' answers | awk '/^Name/ && ++papers % 2 == 0 { sub(":", "") } 1' > spaced
code=0
"$PROGRAM" score listed spaced > scores 2> err || code=$?
[ "$code" = 1 ]
[ "$(grep -c '^Student: 200/200$' scores)" = 15 ]
[ "$(grep -c 'expected a line like "Name: Ada"' err)" = 15 ]

# The same chapter as one paragraph, with a named form in each mark and 4,000 lines that end in a
# hyphen. Only the last of them splits a term.
awk 'BEGIN {
  for (n = 1000; n < 3000; n++) {
    print "Warm air rises over the sea and cools, and the [term" n " | =form" n "] fol-"
    print "lows each earlier form" n " a-"
  }
  print "long, as does for-"
  print "m2999."
}' > pasted

code=0
"$PROGRAM" make pasted > out 2> err || code=$?
[ "$code" = 1 ]
[ ! -s out ]
grep -q '^worksheets: pasted:4001: the hyphen' err

# The first chapter with 200 of its terms starred. Each key has all of them, and terms names just
# the sheets whose keys have each term.
sed 's/\[\(term...0\)/[*\1/' passage > starred
"$PROGRAM" make starred --sheets 10 --blanks 300 --only keys > out
[ "$(grep -c '\. term...0$' out)" = 2000 ]

"$PROGRAM" terms starred --sheets 10 --blanks 300 > terms
[ "$(grep -c '^\*\{0,1\}term' terms)" = 2000 ]
awk '/Key to sheet/ { sheet = $(NF - 2) } /^ *[0-9]+\. term/ { print $2, sheet }' out | sort > asked
tr -d '*:,' < terms | awk '$2 ~ /^sheet/ { for (i = 3; i <= NF; i++) print $1, $i }' | sort > named
[ "$(grep -c . asked)" = 3000 ]
cmp asked named
