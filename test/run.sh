#!/bin/sh
# Tests the output and exit codes of the built program, $PROGRAM. It runs in an empty folder.
set -eu
. "$(dirname "$0")/checks.sh"

# Makes a folder of pictures, each of which holds its own path.
deliver() {
  mkdir "$1"
  for number in $(seq -f "$3" "$4" "$5"); do echo "$1/$2$number" > "$1/$2$number.dpx"; done
}

# The film of README.md's example, with another way of naming files in each delivery.
deliver scan film. %06g 1001 1100
rm scan/film.001050.dpx
deliver dust d %g 1 5
printf 'edition original\nreplace 1020-1024 with 1-5\n' > dust/fixes.txt
deliver recut shot_ %04g 1 12
printf 'edition original\nremove 1001-1004\ninsert 1-12 after 1080\n' > recut/fixes.txt
deliver grade g %g 501 540
printf 'edition recut\nnumbered 1-108\nreplace 11-50 with 501-540\n' > grade/fixes.txt

cat > expected <<'END'
FRAMES     SUPPLIED BY   PICTURES
1001-1010  scan          1005-1014
1011-1050  grade line 3  501-540
1051-1076  scan          1055-1080
1077-1088  recut line 3  1-12
1089-1108  scan          1081-1100

Superseded:
  dust line 2 (replace 1020-1024 with 1-5), by grade line 3
  that is every correction in dust

Missing, but no longer needed:
  1050 of scan

100 original + 12 inserted - 4 removed = 108 frames
END
expect_exit 0 "$PROGRAM" scan dust recut grade --out reel
diff expected out
expect_file_count reel 108
expect_link reel/film.001001.dpx scan/film.001005.dpx
expect_link reel/film.001011.dpx grade/g501.dpx
expect_link reel/film.001088.dpx recut/shot_0012.dpx
expect_link reel/film.001108.dpx scan/film.001100.dpx
expect_exit 0 "$PROGRAM" scan dust recut grade --out reel/
expect_exit 3 "$PROGRAM" scan recut --out reel --allow-gaps

# A shorter reel takes its place, and what had collected in the folder goes.
mkdir reel/cache
touch reel/Thumbs.db reel/cache/index.txt
mkfifo reel/cache/control
ln -s ../scan reel/source
if [ "$(id -u)" = 0 ]; then group=44; else group=$(id -G | awk '{ print $NF }'); fi
chgrp "$group" reel
chmod 2750 reel
expect_exit 0 "$PROGRAM" scan --frames 1001-1002 --out reel --overwrite
[ "$(ls -A reel | paste -s -d ' ')" = 'film.001001.dpx film.001002.dpx' ]
expect_link reel/film.001001.dpx scan/film.001001.dpx
[ "$(stat -c '%a %g' reel)" = "2750 $group" ]
expect_file_count scan 99
expect_absent .reel.reel-partial

# A picture that's sent again leaves its only old copy in the reel. README.md says what to do.
expect_exit 0 "$PROGRAM" scan dust --frames 1001-1030 --out reel --overwrite
rm dust/d1.dpx
echo again > dust/d1.dpx
expect_exit 3 "$PROGRAM" scan dust --frames 1001-1030 --out reel --overwrite
expect_text err 'the only copy of reel/film.001020.dpx'
cp -al reel reel.old
expect_exit 0 "$PROGRAM" scan dust --frames 1001-1030 --out reel --overwrite
expect_link reel/film.001020.dpx dust/d1.dpx

expect_exit 1 "$PROGRAM" scan recut --out early
expect_text out '1046 of the reel, which is 1050 of scan'
expect_absent early

# Names needn't be UTF-8, and a delivery may be named through a symbolic link.
latin=$(printf 'caf\351')
deliver "$latin" "$latin" %g 1 2
ln -s "$latin" shortcut
expect_exit 0 "$PROGRAM" shortcut --out "$latin reel"
expect_link "$latin reel/${latin}2.dpx" "$latin/${latin}2.dpx"
expect_exit 3 "$PROGRAM" "$latin" --out shortcut/reel
expect_exit 0 "$PROGRAM" shortcut --frames 2-2 --out "$latin reel" --overwrite
[ "$(ls -A "$latin reel")" = "${latin}2.dpx" ]

# A killed run's draft is cleared away, but a link that only has a draft's name isn't.
mkdir .again.reel-partial
ln grade/*.dpx .again.reel-partial
expect_exit 0 "$PROGRAM" shortcut --out again
expect_absent .again.reel-partial
ln -s recut .linked.reel-partial
expect_exit 3 "$PROGRAM" shortcut --out linked
expect_link .linked.reel-partial/shot_0001.dpx recut/shot_0001.dpx

# Nor is a folder that has the only copy of a picture, even under two names.
deliver .kept.reel-partial film. %g 1 1
ln .kept.reel-partial/film.1.dpx .kept.reel-partial/film.2.dpx
expect_exit 3 "$PROGRAM" shortcut --out kept
expect_link .kept.reel-partial/film.1.dpx .kept.reel-partial/film.2.dpx

expect_exit 2 "$PROGRAM" missing
expect_text err 'no such file or folder'

expect_exit 0 "$PROGRAM" --help
expect_text out usage
