#!/bin/sh
# Runs each command of $PROGRAM on a billion cubes, and then on the extremes of each limit.
set -eu

fossil() { "$PROGRAM" "$store" "$@"; }
volume() { fossil volumes | awk -v label="$1" '$1 == label { print $2 }'; }

same() {
  [ "$1" = "$2" ] || { echo "expected '$2', but got '$1'"; exit 1; }
}

store=billion
fossil create 1000 1000 1000
fossil add left right > /dev/null
fossil paint 1 box 0-499 0-999 0-999
fossil paint 2 box 500-999 0-999 0-999
fossil merge 2 1
same "$(volume 1)" 1000000000

# In each layer, 1 + 2 + ... + 999 cubes have x > y.
same "$(fossil cut 1 wedge --through 0,0,0 --toward 1,-1,0)" 3
same "$(volume 3)" 499500000
same "$(volume 2)" -
fossil fold > /dev/null
same "$(volume 2)" ""
same "$(fossil slice z 999 | tr ' ' '\n' | grep -c 3)" 499500
fossil renumber 3 65535
same "$(volume 3) $(volume 65535)" " 499500000"
same "$(fossil slice z 999 | tr ' ' '\n' | grep -c 65535)" 499500
fossil check > /dev/null

# One block has a different label in each of its cubes.
store=crowded
fossil create 32 32 32
fossil add $(seq 32768) > /dev/null
seq 0 32767 | awk '{ print $1 + 1, "box", $1 % 32, int($1 / 32) % 32, int($1 / 1024) }' | fossil strokes
same "$(fossil blocks | cut -f 3)" 15-bit
same "$(fossil slice z 31 --columns 30-31 --rows 31)" "32767 32768"
fossil merge 32767 1
fossil renumber 32768 32767
same "$(fossil slice z 31 --columns 30-31 --rows 31)" "    1 32767"
fossil check > /dev/null

# The far corner of the largest grid is cut by the steepest plane.
store=widest
fossil create 1000000 1000000 1000000
fossil add speck > /dev/null
fossil paint 1 ball 999999 999999 999999 1
fossil cut 1 tip --through 0,999999,999999 --toward 1,-2147483648,-2147483648 2> /dev/null && exit 1
fossil cut 1 tip --through 999998,0,0 --toward 2147483647,0,0 > /dev/null
same "$(volume 0) $(volume 1) $(volume 2)" "999999999999999996 1 3"
same "$(fossil slice x 999999 --columns 999998-999999 --rows 999998-999999 | tr '\n' /)" ". 2/2 2/"
fossil export corner.nrrd --box 999998-999999,999998-999999,999998-999999
fossil import corner.nrrd --at 999998,999998,999999 2> /dev/null && exit 1
fossil import corner.nrrd --at 999998,999998,999998 > /dev/null
fossil export edge.nrrd --box 0-999999,999999,999999
fossil import edge.nrrd > /dev/null
same "$(volume 1) $(volume 2)" "2 4"
fossil renumber 2 65535
same "$(volume 1) $(volume 65535)" "2 4"
fossil check > /dev/null
