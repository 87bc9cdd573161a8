#!/bin/sh
# Runs the built program, $PROGRAM, with its real Python. It starts in an empty folder.
set -eu

printf 'name,charge\nB⁰,0\nK*⁰,0\nK*₀,0\nγ,0\n' > table.csv
printf 'B⁰ → K*⁰γ\nB0 -> gamma K*_0\nB0 -> gamma Kstar^0\nB0 -> K*0 gamma\n' > entries
cat > expected <<'END'
B⁰ → K*⁰ γ  (2 entries)
  entries:1: B⁰ → K*⁰γ
  entries:3: B0 -> gamma Kstar^0

B⁰ → K*₀ γ  (1 entry)
  entries:2: B0 -> gamma K*_0

Unsettled  (1 entry)
  entries:4: B0 -> K*0 gamma
    K^*0 could be K*⁰ or K*₀
END

code=0
"$PROGRAM" --table table.csv entries > out || code=$?
diff expected out
test "$code" = 1
