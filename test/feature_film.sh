#!/bin/sh
# Tries the built program on a two-hour film. Each case is a function, and they're run at the end.
set -eu
. "$(dirname "$0")/checks.sh"

frames=172800
ended_by_term=143
ended_by_kill=137

# Makes a batch's folder, with a fixes.txt for an edition. Its other lines come from standard input.
write_fixes() {
  mkdir -p "$1"
  { echo "edition $2"; cat; } > "$1/fixes.txt"
}

# The deliveries that several cases use.
deliver_film() {
  mkdir scan
  seq "$frames" | split -l 1 -d -a 6 --additional-suffix=.dpx - scan/f

  echo 'remove 0-99' | write_fixes cut original

  seq 0 4999 | awk '{ print "replace", 100 + $1 * 30, "with", $1 }' | write_fixes dust original
  seq 5000 | split -l 1 -d -a 4 --additional-suffix=.dpx - dust/d

  # The lines of mixed replace, insert and remove in turn, and reject withdraws the even ones.
  seq 2 5001 | awk '
    $1 % 3 == 0 { print "replace", $1 * 30, "with 1" }
    $1 % 3 == 1 { print "insert 1 after", $1 * 30 }
    $1 % 3 == 2 { print "remove", $1 * 30 "-" $1 * 30 + 1 }' | write_fixes mixed original
  echo mixed > mixed/1.dpx
  seq -f 'withdraw line %g of mixed' 2 2 5000 | write_fixes reject mixed
}

# Starts the program in the background, with its process id in $run.
start() {
  "$PROGRAM" "$@" > report &
  run=$!
}

# Sends the run a signal once it has made its first link in this folder.
signal_while_linking() {
  while [ ! -e "$2/f000000.dpx" ]; do
    kill -0 "$run"
    sleep 0.01
  done
  kill -"$1" "$run"
}

expect_last_line() {
  [ "$(tail -n 1 out)" = "$1" ] || fail "expected '$1', but got: $(tail -n 1 out)"
}

build_scattered_repairs_after_an_interruption() {
  start scan cut dust --out reel
  signal_while_linking TERM .reel.reel-partial
  expect_exit "$ended_by_term" wait "$run"
  expect_absent reel
  expect_absent .reel.reel-partial

  expect_exit 0 "$PROGRAM" scan cut dust --out reel
  expect_last_line "$frames original + 0 inserted - 100 removed = 172700 frames"
  expect_file_count reel 172700
  expect_link reel/f000001.dpx scan/f000101.dpx
  expect_link reel/f149970.dpx dust/d4999.dpx
  expect_link reel/f172699.dpx scan/f172799.dpx
}

# This replaces the reel that the case above made.
rebuild_after_an_interruption_and_a_kill() {
  start scan dust --out reel --overwrite
  signal_while_linking TERM .reel.reel-partial/swap.reel-partial
  expect_exit "$ended_by_term" wait "$run"
  expect_file_count reel 172700
  expect_absent .reel.reel-partial

  start scan dust --out reel --overwrite
  signal_while_linking KILL .reel.reel-partial/swap.reel-partial
  expect_exit "$ended_by_kill" wait "$run"
  expect_file_count reel 172700

  expect_exit 0 timeout 60 "$PROGRAM" scan dust --out reel --overwrite
  expect_file_count reel "$frames"
  expect_link reel/f000001.dpx scan/f000001.dpx
  expect_absent .reel.reel-partial
}

# Each splice lists the start of the next shot ahead of the end of the previous one.
restore_splices() {
  seq 5000 | awk '{ print "insert 1 before", $1 * 30; print "insert 2 after", $1 * 30 - 1 }' |
    write_fixes splices original
  echo head > splices/1.dpx
  echo tail > splices/2.dpx

  expect_exit 0 "$PROGRAM" scan splices
  [ "$(awk '$2 == "splices" { printf "%s", $5 }' out)" = "$(seq 5000 | awk '{ printf "21" }')" ]
  expect_last_line "$frames original + 10000 inserted - 0 removed = 182800 frames"
}

withdraw_half_of_a_batch() {
  expect_exit 0 timeout 30 "$PROGRAM" scan mixed reject
  [ "$(grep -c ', by reject line' out)" = 2500 ]
  expect_last_line "$frames original + 833 inserted - 1666 removed = 171967 frames"
}

# Each batch withdraws the one before, and removes nearly the whole film again.
withdraw_batch_after_batch() {
  tries=$(seq -f 'try%g' 2500)
  mkdir $tries
  previous=reject
  for try in $(seq 2500); do
    printf 'edition original\nwithdraw all of %s\nremove 1-%s\n' "$previous" $((frames - try)) \
      > "try$try/fixes.txt"
    previous=try$try
  done

  expect_exit 0 timeout 30 "$PROGRAM" scan mixed reject $tries
  expect_last_line "$frames original + 833 inserted - 170300 removed = 3333 frames"
}

# With a line for every frame, working out the order takes minutes. A signal mustn't wait for that.
interrupt_the_ordering() {
  seq -f 'replace %g with 0' 0 $((frames - 1)) | write_fixes flat original
  echo flat > flat/0.dpx

  start scan flat --out never
  sleep 3
  kill -TERM "$run"
  sent=$(date +%s)
  expect_exit "$ended_by_term" wait "$run"
  waited=$(($(date +%s) - sent))
  [ "$waited" -lt 10 ] || fail "SIGTERM took $waited s to stop the run"
}

deliver_film
build_scattered_repairs_after_an_interruption
rebuild_after_an_interruption_and_a_kill
restore_splices
withdraw_half_of_a_batch
withdraw_batch_after_batch
interrupt_the_ordering
