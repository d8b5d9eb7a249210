#!/bin/sh
# Runs the example in README.md as it's shown, and compares its report with the one that's shown.
set -eu
. "$(dirname "$0")/checks.sh"

# Prints the block of README.md that's marked with this language.
block() {
  sed -n "/^\`\`\`$1\$/,/^\`\`\`\$/p" "$(dirname "$0")/../README.md" | sed '1d;$d'
}

block sh > commands
block text > expected
mkdir path example
ln -s "$PROGRAM" path/reel
PATH=$PWD/path:$PATH

expect_exit 0 sh -ec 'cd example; . ../commands'
diff expected out
expect_file_count example/reel 108
expect_link example/reel/film.1001.dpx example/scan/film.1005.dpx
expect_link example/reel/film.1108.dpx example/scan/film.1100.dpx
