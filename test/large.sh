#!/bin/sh
# Checks and corrects a plan far larger than any real show: 10,000 racks, of which half fail,
# against a spectator line of 500 points, its crowd area and 100 buildings.
set -eu
unset VISUAL

awk 'BEGIN {
  print "separation 50"
  printf "spectators lawn"
  for (i = 0; i < 500; i++) printf " %d,%d", i * 20, -(i % 7)
  print "\ncrowd lawn 0,-10 10000,-10 10000,-900 0,-900"
  for (i = 0; i < 100; i++) {
    x = i * 100
    printf "building shed%d %d,3000 %d,3000 %d,3040 %d,3040\n", i, x, x + 40, x + 40, x
  }
  for (i = 0; i < 10000; i++) {
    printf "rack R%d at %d,%d caliber 4 bearing %d angle 10\n", i, i, i % 2 ? 100 : 1000, i % 360
  }
}' > show

cat > editor <<'END'
grep -c '^rack' "$1" > shown
sed 's/,100 caliber/,1500 caliber/' "$1" > edited
cat edited > "$1"
END
EDITOR='sh editor' "$PROGRAM" show > final

test "$(cat shown)" = 5000
sed 's/,100 caliber/,1500 caliber/' show > expected
grep '^[^#]' final | diff expected -

# No angle mends the racks that fail there, so --tilt tries every one and leaves them as they are.
EDITOR='sh editor' "$PROGRAM" --tilt show | cmp final -

# Once they stand farther back, it mends them all.
sed 's/,100 caliber/,340 caliber/' show > farther
EDITOR=false "$PROGRAM" --tilt farther > final
test "$(grep -c 'tilted from 10$' final)" -gt 2000
"$PROGRAM" final > again

# The same in nine winds. Any rack that fails is moved to where it can stand them.
for from in 0 45 90 135 180 225 270 315 any; do echo "wind from $from speed 60"; done >> show
cat > editor <<'END'
grep -c 'short of clearing spectator line lawn in wind' "$1" > blamed
sed -E 's/,1000? caliber/,1500 caliber/' "$1" > edited
cat edited > "$1"
END
EDITOR='sh editor' "$PROGRAM" show > final

test "$(cat blamed)" -gt 0
test "$(grep -c ' mph  ' final)" = 10000

# A traced outline with 200,000 corners is accepted, and refused once two of them are swapped.
traced() {
  awk -v swapped="$1" 'BEGIN {
    printf "separation 50\ncrowd bowl"
    for (i = 0; i < 200000; i++) {
      turn = (swapped && (i == 1000 || i == 150000) ? 151000 - i : i) * 6.283185307179586 / 200000
      printf " %.2f,%.2f", 1000000 * cos(turn), 1000000 * sin(turn)
    }
    print "\nrack A at 2000000,0 caliber 3 bearing 0 angle 0"
  }'
}
traced 0 > show
"$PROGRAM" show > final
grep -q 'crowd area bowl' final

traced 1 > show
code=0
"$PROGRAM" show 2> err || code=$?
test "$code" = 2
grep -q 'line 2: the outline' err
