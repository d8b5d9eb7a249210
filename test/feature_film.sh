#!/bin/sh
# Assembles a two-hour film with 5,000 scattered repairs, and with 5,000 restored splices.
# Interrupts one run as it links and another as it works out the order.
set -eu

frames=172800
mkdir scan cut dust
seq "$frames" | split -l 1 -d -a 6 --additional-suffix=.dpx - scan/f
seq 5000 | split -l 1 -d -a 4 --additional-suffix=.dpx - dust/d
printf 'edition original\nremove 0-99\n' > cut/fixes.txt
{
  echo 'edition original'
  seq 0 4999 | awk '{ print "replace", 100 + $1 * 30, "with", $1 }'
} > dust/fixes.txt

"$PROGRAM" scan cut dust --out reel > report &
run=$!
while [ ! -e .reel.reel-partial/f000000.dpx ] && [ ! -e reel ]; do
  kill -0 "$run"
  sleep 0.01
done
kill -TERM "$run"
code=0
wait "$run" || code=$?
[ "$code" = 143 ]
[ ! -e reel ]
[ ! -e .reel.reel-partial ]

"$PROGRAM" scan cut dust --out reel > report
[ "$(tail -n 1 report)" = "$frames original + 0 inserted - 100 removed = 172700 frames" ]
[ "$(ls -A reel | wc -l)" = 172700 ]
[ reel/f000001.dpx -ef scan/f000101.dpx ]
[ reel/f149970.dpx -ef dust/d4999.dpx ]
[ reel/f172699.dpx -ef scan/f172799.dpx ]

# Each splice lists the start of the next shot ahead of the end of the previous one.
mkdir splices
echo head > splices/1.dpx
echo tail > splices/2.dpx
{
  echo 'edition original'
  seq 5000 | awk '{ print "insert 1 before", $1 * 30; print "insert 2 after", $1 * 30 - 1 }'
} > splices/fixes.txt
"$PROGRAM" scan splices > report
[ "$(awk '$2 == "splices" { printf "%s", $5 }' report)" = "$(seq 5000 | awk '{ printf "21" }')" ]
[ "$(tail -n 1 report)" = "$frames original + 10000 inserted - 0 removed = 182800 frames" ]

# With a line for every frame, working out the order takes minutes. A signal mustn't wait for that.
{
  echo 'edition original'
  seq 0 $((frames - 1)) | awk '{ print "replace", $1, "with 0" }'
} > dust/fixes.txt
"$PROGRAM" scan dust --out never > report &
run=$!
sleep 3
kill -TERM "$run"
sent=$(date +%s)
code=0
wait "$run" || code=$?
[ "$code" = 143 ]
waited=$(($(date +%s) - sent))
[ "$waited" -lt 10 ] || { echo "SIGTERM took $waited s to stop the run"; exit 1; }
