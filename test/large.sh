#!/bin/sh
# Runs the built program, $PROGRAM, on far more than a review would collect.
set -eu

fail() {
  echo "$last_run: $1" >&2
  exit 1
}

# expect_exit CODE COMMAND... keeps the command's output for the checks that follow.
expect_exit() {
  expected=$1
  shift
  last_run=$*
  code=0
  "$@" > out || code=$?
  test "$code" = "$expected" || fail "exited with $code, and not $expected"
}

# expect_line PATTERN
expect_line() {
  grep -q "$1" out || fail "no line matches $1"
}

# expect_lines COUNT PATTERN
expect_lines() {
  count=$(grep -c "$2" out) || true
  test "$count" = "$1" || fail "$count lines match $2, and not $1"
}

awk 'BEGIN {
  print "name,charge"
  for (i = 0; i < 5000; i++) printf "X(%d)⁺,1\nX(%d)⁰,0\nX(%d)⁻,-1\n", i, i, i
  print "π⁺,1\nπ⁰,0\nπ⁻,-1\nK̄⁰,0\nK⁻,-1"
}' > table.csv

# Each of 5,000 decays is written 20 times, in two ways.
awk 'BEGIN {
  for (i = 0; i < 50000; i++) printf "X(%d)⁺ → π⁺π⁰\nX(%d) -> pi0 pi+\n", i % 5000, i % 5000
}' > many
expect_exit 0 "$PROGRAM" --table table.csv many
expect_lines 5000 '(20 entries)$'

# One word of 100,000 names.
awk 'BEGIN { printf "X(0)0 -> "; for (i = 0; i < 50000; i++) printf "pi+pi-"; print "" }' > long
expect_exit 0 "$PROGRAM" --table table.csv long
expect_line '(1 entry)$'

# 100,000 parts between commas, of which the last has two particles.
awk 'BEGIN { printf "X(0)0 -> "; for (i = 1; i < 100000; i++) printf "pi0, "; print "pi+pi-" }' > list
expect_exit 1 "$PROGRAM" --table table.csv list
expect_line 'the commas may separate decays'

# A thousand missing signs.
awk 'BEGIN { printf "X(0)0 ->"; for (i = 0; i < 1000; i++) printf " pi"; print "" }' > unsigned
expect_exit 1 "$PROGRAM" --table table.csv unsigned
expect_line 'the missing signs could give'

# A thousand open names. Any one of them could be negative in the first entry, but not the second.
awk 'BEGIN {
  printf "X(0)0 ->"; for (i = 0; i < 1000; i++) printf " Kbar"; print " pi"
  printf "X(0)+ ->"; for (i = 0; i < 1000; i++) printf " Kbar"; print " pi"
}' > open
expect_exit 1 "$PROGRAM" --table table.csv open
expect_line '^X(0)⁺ → π⁺ K̄⁰ .*(1 entry)$'
expect_line 'the missing signs could give X(0)⁰ → π⁰ .* or X(0)⁰ → π⁺ .* K⁻$'

# 100,000 doubtful marks in one word, which a second reading settles the same way.
awk 'BEGIN { printf "X(0)0 -> "; for (i = 0; i < 100000; i++) printf "p+γK-"; print "" }' > marks
printf 'p,1\nγ,0\n' | cat table.csv - > more.csv
expect_exit 0 "$PROGRAM" --table more.csv marks
expect_line '(1 entry)$'

# A thousand that leave a doubt, and an arrow at the end of a label of a million characters.
awk 'BEGIN {
  printf "X(0)0 -> "; for (i = 0; i < 1000; i++) printf "pi+γK-"; print "pi+pi"
  for (i = 0; i < 250000; i++) printf "é -="; print "->: X(0)0 -> pi+ pi-"
}' > doubts
expect_exit 1 "$PROGRAM" --table more.csv doubts
expect_line 'might not be a sign'
expect_line 'the label has an arrow'

# Thirty steps with no signs, in each form. Trying every choice would never end.
awk 'BEGIN {
  printf "X(0) -> pi Kbar X(1)"; for (i = 2; i <= 30; i++) printf "(-> pi Kbar X(%d)", i
  for (i = 2; i <= 30; i++) printf ")"; print ""
  printf "X(0) -> pi pi X(1)"; for (i = 1; i < 30; i++) printf ", X(%d) -> pi pi X(%d)", i, i + 1
  print ""
}' > thirty
expect_exit 1 timeout 30 "$PROGRAM" --table table.csv thirty
expect_lines 2 'the missing signs could give'

# 4,999 steps in each form, whose signs all follow from the last.
awk 'BEGIN {
  printf "X(0) -> pi0 X(1)"; for (i = 2; i < 5000; i++) printf "(-> pi0 X(%d)", i
  printf "+"; for (i = 2; i < 5000; i++) printf ")"; print ""
  printf "X(0) -> X(1) pi0"; for (i = 1; i < 4998; i++) printf ", X(%d) -> X(%d) pi0", i, i + 1
  print ", X(4998) -> X(4999)+ pi0"
}' > deep
expect_exit 0 "$PROGRAM" --table table.csv deep
expect_line '^X(0)⁺ → X(1)⁺(→ X(2)⁺(→ .*(2 entries)$'
expect_exit 0 "$PROGRAM" --table table.csv --first-step deep
expect_line '^X(0)⁺ → X(1)⁺ π⁰  (2 entries)$'

# 10,000 steps one inside another, and 100,000 side by side.
awk 'BEGIN {
  printf "pi0 ->"; for (i = 1; i < 10000; i++) printf " γ pi0(->"
  printf " γ γ"; for (i = 1; i < 10000; i++) printf ")"; print ""
  printf "pi0 ->"; for (i = 1; i < 100000; i++) printf " pi0(-> γ γ)"; print ""
}' > steps
expect_exit 0 "$PROGRAM" --table more.csv steps
expect_lines 2 '(1 entry)$'

# 2,000 missing signs in one step of a chain.
awk 'BEGIN { printf "X(0)0 -> pi0(-> γ γ)"; for (i = 0; i < 2000; i++) printf "pi"; print "" }' > wide
expect_exit 1 "$PROGRAM" --table more.csv wide
expect_line 'the missing signs could give'

# One word of 100,000 counts, which stand for 900,000 products, and the same written out.
awk 'BEGIN {
  printf "X(0)0 -> "; for (i = 0; i < 50000; i++) printf "9pi+9pi-"; print ""
  printf "X(0)0 ->"; for (i = 0; i < 450000; i++) printf " pi- pi+"; print ""
}' > counts
expect_exit 0 "$PROGRAM" --table table.csv counts
expect_line '(2 entries)$'

# 10,000 doubtful marks between counts, in a step of a chain.
awk 'BEGIN {
  printf "X(0)0 -> 2γ pi0(-> "; for (i = 0; i < 10000; i++) printf "9p+2γ9K-"; print ")"
}' > counted_marks
expect_exit 0 "$PROGRAM" --table more.csv counted_marks
expect_line '(1 entry)$'

# Thirty later decays, each of which could be an open name's. No such chain balances in the first
# entry, and very many do in the second.
awk 'BEGIN {
  for (i = 0; i < 30; i++) printf "A(%d)⁺,1\nA(%d)⁰,0\nĀ(%d)⁰,0\nA(%d)⁻,-1\n", i, i, i, i
}' | cat more.csv - > open.csv
awk 'BEGIN {
  for (line = 0; line < 2; line++) {
    printf "X(0)0 ->"; for (i = 0; i < 30; i++) printf " A(%d)%s Abar(%d) pi+", i, line ? "" : "-", i
    for (i = 0; i < 30; i++) printf ", A(%d)- -> pi- γ", i
    print ""
  }
}' > later
expect_exit 1 timeout 30 "$PROGRAM" --table open.csv later
expect_line '^X(0)⁰ → .*(1 entry)$'
expect_lines 1 'the missing signs could give'

# Twenty later decays that seem free to move, until the last ten are found not to be.
awk 'BEGIN {
  printf "X(0)0 -> X(1)0(->"; for (i = 0; i < 20; i++) printf " A(%d) pi+", i
  printf ") X(2)0(->"; for (i = 0; i < 30; i++) printf (i < 20 ? " Abar(%d)" : " A(%d) pi+"), i
  printf ") X(3)0(->"; for (i = 20; i < 30; i++) printf " Abar(%d)", i
  printf ")"; for (i = 0; i < 30; i++) printf ", A(%d)- -> pi- γ", i
  print ""
}' > held
expect_exit 0 timeout 30 "$PROGRAM" --table open.csv held
expect_line '(1 entry)$'

# One later decay, and 500 open names that it could be about.
awk 'BEGIN {
  printf "X(0)0 -> K- pi+"; for (i = 0; i < 500; i++) printf " Kbar"; print ", K- -> pi- γ"
}' > alike
expect_exit 0 timeout 30 "$PROGRAM" --table more.csv alike
expect_line '(1 entry)$'
