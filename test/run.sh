#!/bin/sh
# Tries the built program, $PROGRAM, on a real disk. It runs in an empty folder.
set -eu

cat > town.csv <<'END'
id,x,y,value,kind
bakery,10,10,300,shop
barn,90,80,450,farm
cottage,12,14,200,home
manor,50,50,400,home
mill,20,10,100,shop
END

"$PROGRAM" db load town.csv
"$PROGRAM" db list > listed.csv
diff town.csv listed.csv

"$PROGRAM" db worst --width 10 --height 10 --summary > worst.txt
echo 'placement 1: total 600, sites 3, x 10 to 20, y 4 to 14' | diff - worst.txt
