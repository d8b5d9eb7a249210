# The checks that the scripts share. This file has no #! line, so it isn't run as a test.

fail() {
  echo "$1"
  exit 1
}

# Runs a command, saves what it prints in the files out and err, and checks its exit code. For a
# run in the background, the command is `wait`.
expect_exit() {
  expected_code=$1
  shift
  code=0
  "$@" > out 2> err || code=$?
  if [ "$code" != "$expected_code" ]; then
    fail "$*: expected exit code $expected_code, but got $code: $(cat err)"
  fi
}

expect_text() {
  grep -qF -- "$2" "$1" || fail "expected '$2' in $1, but got: $(cat "$1")"
}

expect_link() {
  [ "$1" -ef "$2" ] || fail "$1 isn't a hard link to $2"
}

expect_file_count() {
  count=$(ls -A "$1" | wc -l)
  [ "$count" = "$2" ] || fail "expected $2 files in $1, but there are $count"
}

expect_absent() {
  [ ! -e "$1" ] || fail "$1 shouldn't exist"
}
