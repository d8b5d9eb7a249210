#!/bin/sh
# Assembles a two-hour film with 5,000 scattered repairs, and with 5,000 restored splices.
# Withdraws half of 5,000 corrections, all at once and then a batch at a time.
# Rebuilds the reel under its name, after one rebuild is interrupted and another is killed.
# Interrupts one run as it links and another as it works out the order.
set -eu

frames=172800
mkdir scan cut dust
seq "$frames" | split -l 1 -d -a 6 --additional-suffix=.dpx - scan/f
seq 5000 | split -l 1 -d -a 4 --additional-suffix=.dpx - dust/d
printf 'edition original\nremove 0-99\n' > cut/fixes.txt
{
  echo 'edition original'
  seq 0 4999 | awk '{ print "replace", 100 + $1 * 30, "with", $1 }'
} > dust/fixes.txt

"$PROGRAM" scan cut dust --out reel > report &
run=$!
while [ ! -e .reel.reel-partial/f000000.dpx ] && [ ! -e reel ]; do
  kill -0 "$run"
  sleep 0.01
done
kill -TERM "$run"
code=0
wait "$run" || code=$?
[ "$code" = 143 ]
[ ! -e reel ]
[ ! -e .reel.reel-partial ]

"$PROGRAM" scan cut dust --out reel > report
[ "$(tail -n 1 report)" = "$frames original + 0 inserted - 100 removed = 172700 frames" ]
[ "$(ls -A reel | wc -l)" = 172700 ]
[ reel/f000001.dpx -ef scan/f000101.dpx ]
[ reel/f149970.dpx -ef dust/d4999.dpx ]
[ reel/f172699.dpx -ef scan/f172799.dpx ]

for signal in TERM KILL; do
  "$PROGRAM" scan dust --out reel --overwrite > report &
  run=$!
  while [ ! -e .reel.reel-partial/swap.reel-partial/f000000.dpx ]; do
    kill -0 "$run"
    sleep 0.01
  done
  kill -"$signal" "$run"
  code=0
  wait "$run" || code=$?
  [ "$(kill -l "$code")" = "$signal" ]
  [ "$(ls -A reel | wc -l)" = 172700 ]
  [ "$signal" = KILL ] || [ ! -e .reel.reel-partial ]
done

timeout 60 "$PROGRAM" scan dust --out reel --overwrite > report
[ "$(ls -A reel | wc -l)" = "$frames" ]
[ reel/f000001.dpx -ef scan/f000001.dpx ]
[ ! -e .reel.reel-partial ]

# Each splice lists the start of the next shot ahead of the end of the previous one.
mkdir splices
echo head > splices/1.dpx
echo tail > splices/2.dpx
{
  echo 'edition original'
  seq 5000 | awk '{ print "insert 1 before", $1 * 30; print "insert 2 after", $1 * 30 - 1 }'
} > splices/fixes.txt
"$PROGRAM" scan splices > report
[ "$(awk '$2 == "splices" { printf "%s", $5 }' report)" = "$(seq 5000 | awk '{ printf "21" }')" ]
[ "$(tail -n 1 report)" = "$frames original + 10000 inserted - 0 removed = 182800 frames" ]

# The lines replace, insert and remove in turn, and the even ones are withdrawn.
mkdir mixed reject
echo mixed > mixed/1.dpx
{
  echo 'edition original'
  seq 2 5001 | awk '
    $1 % 3 == 0 { print "replace", $1 * 30, "with 1" }
    $1 % 3 == 1 { print "insert 1 after", $1 * 30 }
    $1 % 3 == 2 { print "remove", $1 * 30 "-" $1 * 30 + 1 }'
} > mixed/fixes.txt
{
  echo 'edition mixed'
  seq -f 'withdraw line %g of mixed' 2 2 5000
} > reject/fixes.txt
timeout 30 "$PROGRAM" scan mixed reject > report
[ "$(grep -c ', by reject line' report)" = 2500 ]
[ "$(tail -n 1 report)" = "$frames original + 833 inserted - 1666 removed = 171967 frames" ]

# Each batch withdraws the one before, and removes nearly the whole film again.
mkdir $(seq -f 'try%g' 2500)
previous=reject
for try in $(seq 2500); do
  printf 'edition original\nwithdraw all of %s\nremove 1-%s\n' "$previous" $((frames - try)) \
    > "try$try/fixes.txt"
  previous=try$try
done
timeout 30 "$PROGRAM" scan mixed reject $(seq -f 'try%g' 2500) > report
[ "$(tail -n 1 report)" = "$frames original + 833 inserted - 170300 removed = 3333 frames" ]

# With a line for every frame, working out the order takes minutes. A signal mustn't wait for that.
{
  echo 'edition original'
  seq 0 $((frames - 1)) | awk '{ print "replace", $1, "with 0" }'
} > dust/fixes.txt
"$PROGRAM" scan dust --out never > report &
run=$!
sleep 3
kill -TERM "$run"
sent=$(date +%s)
code=0
wait "$run" || code=$?
[ "$code" = 143 ]
waited=$(($(date +%s) - sent))
[ "$waited" -lt 10 ] || { echo "SIGTERM took $waited s to stop the run"; exit 1; }
