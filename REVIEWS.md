# Reviews

## 2027-01-07, of 108d5cc, which added `--overwrite`
Two bugs, both in rare cases. No run made a reel with a wrong or leftover frame.

Below, scan holds film.1.dpx to film.8.dpx. recut holds film.1.dpx, and a fixes.txt with the lines
`edition original`, `remove 3-5` and `replace 7 with 1`.

### Bugs
1. **`--overwrite` goes through a symbolic link that's typed as `NAME/.`, if the folder it leads to
   is also called NAME.**

       mkdir store && reel scan --out store/reel
       echo mine > store/reel/notes.txt
       ln -s store/reel reel
       reel scan recut --out reel/. --overwrite

   Right: exit 3, with nothing changed. The ticket and README.md say that a symbolic link is refused,
   and the test "a file or a symbolic link is never overwritten" counts this spelling as one. It is
   refused as `reel` or `reel/`, and as `reel/.` when the link leads to store/other.

   Seen: exit 0. store/reel was replaced, and notes.txt is gone.

2. **After a disk error just past the swap, the run says that it couldn't make the reel, but it has
   replaced the old folder and deleted it.** Here strace supplies the error:

       reel scan --out reel && touch reel/notes.txt
       strace -f -o /dev/null -P "$PWD/.reel.reel-partial" -e inject=fsync:error=EIO \
         reel scan recut --out reel --overwrite

   Right: either the old reel stays, as README.md says it does "whenever no new reel is made", or the
   message says that the new one is in place, as it does when the old one can't be removed. Otherwise
   the user believes that the player and the encoder still have the old cut.

   Seen: exit 3 and `couldn't make reel: ".reel.reel-partial/swap.reel-partial": the system reported
   an error`. reel holds the new five frames, and the old folder is gone, with notes.txt. A new folder
   also stays in place after "couldn't make", if the sync after its rename fails.

### For the owner to decide
Each was seen, and could hurt a user, though the ticket, README.md or NOTES.md allows it.
1. **A delivery that's left off the command line can be destroyed** (question 2 in NOTES.md).
   `reel scan --overwrite --out recut`, which is one word short of the usual command, deletes recut's
   picture and fixes.txt and exits with 0. `reel reel --out scan --overwrite` destroys the original,
   and an unnamed batch inside the old reel goes too. Should a folder be refused if it has a
   fixes.txt, or the only copy of a picture?
2. **If the original's names have no prefix, unrelated folders pass for a reel.** With an original of
   1.dpx to 3.dpx, a folder that held 2026.jpg and contracts/a.pdf was deleted, with exit 0.
3. **A rebuild can delete the last copy of a frame.** Build the reel, lose scan/film.8.dpx, and
   rebuild without `--frames`: the reel has seven frames, the exit code is 0, and the picture is gone
   for good. A frame from the middle goes too with `--allow-gaps`, though it's reported as missing.
4. **A rebuild drops the folder's permissions and group.** Mode 2750 became 755, with the runner's
   group. That could open a restricted film to other users, or keep a player from writing its cache.
5. **One file that can't be removed stops every later rebuild** (question 3 in NOTES.md). A cache
   that belongs to the player's user would do it. The first run replaces the reel, and later ones
   leave it stale. All exit with 3, and name only ".reel.reel-partial", not the file at fault.
6. **After a killed rebuild, a run without `--overwrite` exits with 3, even if the folder is exactly
   this reel.** The ticket says that the option then makes no difference, and with it the run succeeds.
7. **Two unlikely ways to lose someone else's folder,** both with exit 0: it takes the reel's name
   between the last look and the swap, or it's called .reel.reel-partial/swap.reel-partial.

These are still so, and NOTES.md has them as settled: a picture that's cut short counts as present, a
copy of a batch inserts again, a batch that's left off shifts a correction that has no `numbered`,
and a run under `flock` on the parent folder waits silently.

### Also tried, with no fault found
- 2,400 runs with `--overwrite` on 400 random films, against a model written for this review. They had
  old editions, withdrawals, lost frames and changes of padding. Each folder and exit code matched.
- Nine spellings of `--out`, a linked parent, a dangling link, another file system, the longest name,
  running from inside the old reel, a reel as its own original, and a delivery inside the old reel.
- Old reels with odd names, a pipe, a looping link or 1,500 nested folders, and folders whose files
  only resemble the film's. An empty reel, a byte-order mark, and a line break in a batch's name.
- A signal or a kill while linking, swapping and removing, other disk errors, a report that can't be
  printed, 60 runs at once, and a player that writes in the folder during a rebuild.
- A two-hour film with 5,000 removals, which was rebuilt in 5 s and 55 MB.

## 2027-01-07, of 52d41a4, a second look at the same code
No new bug. This review looked at the report's text, odd deliveries, errors in reading, and runs that
overlap. The two bugs above haven't been fixed. scan and recut are as above.

### For the owner to decide
Each was seen, and could hurt a user, though nothing in SPEC.md, README.md or NOTES.md rules it out.
1. **When two rebuilds wait for the lock, the older one can go last, and leave the old cut.** While a
   two-hour film was being built in the same parent folder, I started `reel scan --out reel
   --overwrite`, and half a second later the same with recut. Both exited with 0, and in three of six
   tries the reel lacked recut. This matters if each batch's arrival starts a run.
2. **A fixes.txt that's cut short is obeyed.** A batch with no pictures has the lines `edition
   original`, `remove 3-5` and `remove 8`. Cut to 25 bytes, it ends in `remove 3`, and the reel has
   seven frames in place of four, with exit 0 and no warning. Should Check mention a last line that
   has no line ending?
3. **An encoder that's reading during a rebuild gets some of each cut.** A loop that opened frames by
   name read three, and then a rebuild applied `remove 1-2`. It got scan's 1-3 and 6-8, which is
   neither edition. README.md's "in one step" could be taken to mean that this is safe.
4. **A stray picture can hide a missing frame.** Delete recut/film.1.dpx, and the run exits with 1.
   Add a mail's logo as recut/image001.png, and that becomes reel/film.4.png, with exit 0. Check says
   only that recut is in another format. This needs a batch none of whose own pictures arrived.
5. **A batch is accepted as the original, and its fixes.txt is ignored.** With scan left off,
   `reel recut --out reel --overwrite` replaces the reel with one frame, with exit 0 and no warning.
6. **A withdrawal by line lands on another correction if that batch's fixes.txt is edited.** With a
   comment added at the top of recut's, a later `withdraw line 3 of recut` takes back the removal and
   not the replacement. The exit code is 0, though the Withdrawn section shows it.
7. **One insertion can rename every frame.** When 9,999 frames become 10,000, film.0001.dpx becomes
   film.00001.dpx, and the report doesn't say so. That matters to an encoder set to film.%04d.dpx.
8. **A rebuild can fail where a new folder wouldn't.** With one picture held for 33,000 frames, the
   old and new reels together pass ext4's limit of 65,000 links. The run exits with 3, and gives the
   reason as "the path or the operation is invalid". It works once the old reel is deleted.
9. **A name such as Ọsun can be refused though it looks right,** if the folder spells Ọ as two code
   points, as a Mac may, and the `edition` line as one. The run says that no delivery has that name.

As README.md warns, writing over a frame changes its delivery. After `cp` onto reel/film.3.dpx, scan's
picture 6 was gone for good, and `--overwrite` exited with 0 and left the changed frame in the reel.

### Also tried, with no fault found
- Every line of the report, and the exit code, on 19,918 random films, against a model written for
  this review. Of those, 7,573 warned of an unseen cut, and 5,364 of relying on a withdrawn one.
- Each byte that a name can hold, and Yoruba and invisible characters, in the prefix and in the names
  of the original, a batch, `--out` and its parent: 4,110 rebuilds. Each was right, or was refused
  because the pictures were hidden or fixes.txt couldn't spell the batch's name.
- 2,008 builds and rebuilds with one file call made to fail, each followed by a run that succeeded.
  Bug 2 showed again. A false "no such file" can leave the draft behind, or drop an end frame when
  there's no `--frames`. Otherwise the folder was always the old one or the new one.
- A fixes.txt that's a link, a pipe, a folder or UTF-16, numbers of 18 digits, paths with `/./` or
  with `..` behind a link, a closed or full output, a hangup under `nohup`, a disk that stalls for
  40 s at each of eight points, and a picture that's replaced while the run waits for the lock.
- A two-hour film with 5,000 batches (2 s), with 50,000 dust fixes under a regrade (7 s for the
  report), and with 43,200 insertions withdrawn (12 s). 1,100,000 frames were linked in 14 s and 276 MB.
