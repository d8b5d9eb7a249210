# reel
A restored film arrives as a folder with one numbered picture for each frame. Batches of corrections
follow, which replace, insert or remove frames, each in its own numbering. `reel` works out the final
order, and builds one consecutively numbered folder from them all. That folder holds hard links, so
no picture is duplicated. `reel` also prints which delivery supplied each range, which corrections
were withdrawn or superseded, and which frames are missing.

It runs on Linux. Build it with `stet build`, and put tmp/main on your PATH as `reel`.

## An example
Run these commands in an empty folder. Small text files stand in for the pictures.

```sh
# The original has frames 1001 to 1100, but has lost 1050.
mkdir scan
for n in $(seq 1001 1100); do echo "scan $n" > scan/film.$n.dpx; done
rm scan/film.1050.dpx

# The first batch cleans five frames.
mkdir dust
for n in $(seq 1 5); do echo "dust $n" > dust/$n.dpx; done
cat > dust/fixes.txt <<END
edition original
replace 1020-1024 with 1-5
END

# The second trims the start, and adds a shot.
mkdir recut
for n in $(seq 1 12); do echo "recut $n" > recut/$n.dpx; done
cat > recut/fixes.txt <<END
edition original
remove 1001-1004
insert 1-12 after 1080
END

# The third was made for the recut film, which its sender numbered from 1.
mkdir grade
for n in $(seq 501 540); do echo "grade $n" > grade/$n.dpx; done
cat > grade/fixes.txt <<END
edition recut
numbered 1-108
replace 11-50 with 501-540
END

reel scan dust recut grade --out reel
```

The last command makes the folder reel, with film.1001.dpx to film.1108.dpx, and prints this report:

```text
FRAMES     SUPPLIED BY   PICTURES
1001-1010  scan          1005-1014
1011-1050  grade line 3  501-540
1051-1076  scan          1055-1080
1077-1088  recut line 3  1-12
1089-1108  scan          1081-1100

Superseded:
  dust line 2 (replace 1020-1024 with 1-5), by grade line 3
  that is every correction in dust

Missing, but no longer needed:
  1050 of scan

100 original + 12 inserted - 4 removed = 108 frames
```

A report may also have a section named Check, which lists what a person should look at: a correction
that meets a cut which its sender hadn't seen, one that relied on a cut which another batch has
withdrawn, pictures that nothing calls for, and a batch in another format.

## Running it
    reel ORIGINAL [BATCH...] [--out FOLDER [--overwrite]] [--allow-gaps] [--frames FIRST-LAST]

Name the original first, and then the batches, oldest first. An original that directly holds a
fixes.txt is refused, since that makes it a batch. Keep a superseded batch on the command line if it
inserted or removed frames, since later editions count on it.

| Option | What it does |
|-|-|
| `--out FOLDER` | Makes this folder, which has to be new. Without it, the program only prints the report. |
| `--overwrite` | Lets that folder be an earlier reel, and [replaces it](#rebuilding-under-the-same-name). |
| `--allow-gaps` | Makes the folder even if frames are missing, and leaves their numbers vacant. |
| `--frames 1001-1100` | Says which frames the original should have. |

### What the file system has to allow
- The folder has to be on the same file system as the deliveries.
- Linux usually lets you link only to files that you own or may write.
- **A frame that's edited in place changes in its delivery too,** since they're the same file.

### Missing frames
A frame whose file is absent or empty is missing, and keeps its number. The folder is then made only
with `--allow-gaps`. Two kinds of loss go unnoticed:
- **Nothing in a folder shows that its first or last frames never arrived.** The reel is just
  shorter, and the exit code is 0. So give the original's true range with `--frames`.
- **A picture that was cut short counts as present,** unless it's empty.

### Exit codes and failures
| Code | Meaning |
|-|-|
| 0 | The reel is complete. |
| 1 | Frames are missing, with or without `--allow-gaps`. |
| 2 | The command line or a delivery was refused. |
| 3 | The folder couldn't be made or replaced, something failed afterwards, or the report couldn't be printed. |

The reel is put together in a draft, which is a hidden folder beside `--out` that's named
.NAME.reel-partial, and gets its own name only once it's whole. After a failure in making the folder,
the message says what's at `--out`:

| Message | What's there |
|-|-|
| couldn't make reel: … | It's as it was before. |
| reel was made, was rebuilt or was already made, but … | It's the new reel. If it couldn't be saved to disk, a power cut may undo that. |
| reel may or may not be the new reel: … | The move reported an error, and so did looking to see whether it had happened. |

Mend what it names and run the same command again, as you would after a kill. A run that's stopped
by Ctrl-C, SIGTERM or SIGHUP while it makes the folder gives these messages too, but ends by that
signal.

## Writing a batch
A batch is a folder of numbered pictures, with a file named fixes.txt that says what they correct:

    # A line that begins with # is a comment.
    edition recut
    numbered 1-108
    replace 11-50 with 501-540
    insert 541-543 after 60
    insert 544 before 1
    remove 100-108

- `edition` names what the batch was made for: `original`, or an earlier batch's folder. That means
  the reel as `reel` would build it from the command line up to and including that batch.
- `numbered` is optional, and says how the sender's copy of that edition was numbered. Otherwise it
  starts at the original's first number. If the length doesn't match, the batch is refused, which
  catches most cases of an earlier batch being left off the command line.
- The pictures, here 501 to 544, go by the numbers of the batch's own files. All other numbers are
  the edition's, so no line shifts the ones below it.
- A replacement needs one picture for each frame, so insert or remove any difference.

Where corrections overlap, the later one wins, even if it was made for an older edition. But it
touches only the frames that its own edition had, and it never brings back a frame that was removed.

Three mistakes can pass with exit code 0:
- **Without `numbered`, a correction can land on the wrong frames.** That happens if an earlier
  batch is left off the command line, or if the sender never had it.
- **A fixes.txt that's cut short or edited is obeyed.** `remove 3-5` may arrive as `remove 3`, and
  adding a line changes what a later `withdraw line` means.
- **A lone stray picture counts as its batch's own.** If none of the real ones arrived, a logo named
  image001.png is picture 1.

### Where an insertion goes
An insertion stays beside the frame that it names. Its sender hasn't seen the insertions that came
later than its edition, which include the earlier lines of its own batch.
- `before N` goes directly ahead of frame N, so several of them stay in the order they came.
- `after N` goes directly behind frame N, except that it goes behind unseen insertions that were
  also made after that frame, so these too stay in the order they came. Whatever has since been
  inserted before or after one of their frames counts as part of them, to any depth. It never passes
  the next frame of its own edition.
- A frame that has since been removed still marks its place, and replacing a picture moves nothing.

So `insert 3-4 after 4` comes ahead of `insert 1-2 before 5`, whichever arrives first. Every edition
has this order, and a later batch's numbers count in it.

### Withdrawing a correction
Anywhere among its corrections, or in place of any, a batch may take back earlier ones:

    withdraw all of recut
    withdraw line 3 of recut

The name is the rest of the line, and is any earlier batch on the command line. Only replacements,
insertions and removals can be withdrawn, so withdrawing a batch leaves its own withdrawals in
force. Withdrawing something again changes nothing.

A correction *stands* until it's withdrawn. From the withdrawing batch on, editions count only the
corrections that still stand. Earlier editions stay as they were, and batches may still be made for
them. Keep a withdrawn batch on the command line.
- A frame shows its latest standing picture, and is missing if that is.
- A withdrawn removal's frames return, unless a standing removal covers them too. A replacement that
  named them while they were out now counts.
- A withdrawn insertion's frames leave, even if they've been replaced. Whatever was inserted beside
  or among them stays.

The report lists each one under "Withdrawn:", with the line that first withdrew it. Its last line
counts the standing insertions, and what standing removals took from those or from the original.

## Rebuilding under the same name
    reel scan dust recut grade --out reel --overwrite

If `--out` is an earlier reel, the new one takes its place in one step. A folder counts as an earlier
reel if it's empty, or directly holds a numbered picture with the original's prefix. It goes with
everything in it, and **no backup is kept**. It stays whenever no new reel is made.

Any other folder, a file or a symbolic link is refused with exit code 3, however its name is typed.
So is a folder that is, or holds, a delivery on the command line.

- **Rebuilds that wait may go in any order.** Runs in one parent folder take turns, and an older
  command can go last and leave the older cut. Let each finish before you start the next.
- **A reader during a rebuild may get both cuts,** since it opens the frames one at a time. Stop the
  encoder first.
- **A longer reel may need more digits in every name.** At 10,000 frames, film.0001.dpx becomes
  film.00001.dpx, and the report doesn't say so.

### Folders that are never replaced
The run prints the report, names one such file and exits with 3 if the folder holds either of these:
- It has a fixes.txt, at any depth. Symbolic links to folders aren't followed, and a subfolder that
  can't be read stops the run too.
- It directly holds the only copy of a frame. That's a numbered picture with the original's prefix,
  in any format, that isn't empty and has no hard link outside the folder.

The rule has limits:
- Everything else goes with the old reel, even if there's no other copy: documents, pictures with
  another prefix, and pictures in subfolders, whether they're thumbnails or a whole delivery with no
  fixes.txt.
- Only hard links count. A picture that you've copied elsewhere is still taken for the only copy. An
  original that's left off the command line can be replaced if a reel links to all its pictures.
- It misses what arrives between the last look and the swap. Nor does it cover what an unfinished
  rebuild left in .NAME.reel-partial, which the next `--overwrite` clears.

**If a picture was sent again** and took the old one's place in its delivery, the reel has the only
copy of the old one, so the rebuild is refused. Move that file out of the reel, or delete it if you
don't want it, and run again. For many pictures, `cp -al reel reel.old` links them all from outside,
and you can delete reel.old once you're happy with the new reel. If instead the delivery has lost the
picture, link it back with `ln`, under the number that it had there.

### Permissions
From the moment it takes the name, the new folder has the old one's mode and group. If it can't, as
when you aren't in that group, the old reel stays, and the run says why and exits with 3.

**Nothing else is kept.** The owner is whoever ran the rebuild, and the old folder's ACLs, extended
attributes, security label and times are lost. Set any ACL again, since without it the whole group
has the rights that `ls -l` showed. Each picture has the permissions that it has in its delivery.

## Time and memory
A two-hour film (172,800 frames) with 5,000 corrections took 3 s and 53 MB, with or without half of
them withdrawn. Replacing an earlier reel of that film adds about 3 s and 15 MB. A film may have any
number of corrections, but three things make a run costly:
- Time grows with the square of their number, so a run may be slow beyond some 50,000. Reporting on
  40,000 took 3 s, and on 172,000 it took two minutes.
- Frames that keep coming and going cost more. It took up to 15 s and 360 MB for 2,500 batches that
  each withdrew a long removal and sent another.
- The report names every correction that supersedes another, or that another relied on, so thousands
  of lines that all overlap make it huge. 4,000 long removals under 4,000 short ones printed 256 MB.

## What's proved, and what's only tested
The rules that are listed as proved hold for every run that doesn't panic. Each list is followed by
where its proofs stop.

### Reading the deliveries
These rules are proved:
- No delivery's fixes.txt is passed over. It's read, or seen to be absent, or the run is refused.
- Each correction or withdrawal that's read from fixes.txt is what its line says. None is dropped or
  reordered.
- A batch that has been read is refused just when its name is taken, its edition is unknown or has
  another length, it names a frame outside that edition, it withdraws what can't be withdrawn, or
  the original and all that was ever inserted would outgrow 18 digits.

The proofs stop here:
- Listing a folder, telling which names are numbered pictures, and opening each batch's own
  fixes.txt are only tested. So is accepting a good listing or a good fixes.txt.
- Reading the `edition` line and the name in a withdrawal is only tested.
- Refusing an original that has a fixes.txt, a folder that's named twice, or a line break other than
  LF or CR LF is only tested. So is the wording of every refusal.

### The order of the frames
These rules are proved:
- A replacement or a removal changes exactly the frames that it names, counted in the batch's
  edition and numbering. No correction renumbers an earlier edition.
- An insertion goes beside the frame that it names, by the rules under "Where an insertion goes".
- Whatever comes later, an insertion lies between the frames that its sender saw on either side, and
  splits no insertion that its sender hadn't seen.
- Where two senders saw two frames side by side, what one inserts `after` the first is ahead of what
  the other inserts `before` the second, whatever comes later.
- A withdrawal takes back just the corrections that it names. It changes neither the order of the
  frames nor any earlier edition, so it moves no other correction.
- A frame is in the reel unless its insertion was withdrawn or a standing removal names it, and it
  has its latest standing picture. A withdrawn correction has the last word on no frame.

It's only tested that withdrawing the latest batch gives back exactly the earlier table and count.

### The report and the exit code
These rules are proved:
- A frame is missing just when the picture that has the last word on it is absent or empty. It keeps
  its number, and losing a picture moves no other frame.
- The table has each final number once and in order, with its picture, and says MISSING just where
  that's missing.
- The table's ranges, the links plus the missing frames, and the report's last line all come to the
  original count, plus standing insertions, minus what standing removals took from those or from the
  original. A frame that's removed twice counts once.
- A correction is found to be superseded just when it stands and has the last word on no frame.
- Unless the input is refused or writing fails, the exit code is 0 if no frame is missing, and
  otherwise 1.

The original count is that of `--frames`, or else from the lowest file to the highest. So without
`--frames`, a frame that's absent from either end of the original isn't known to exist.

The table's layout, the names under SUPPLIED BY, and what's printed between the table and the last
line are only tested. That includes the Withdrawn and Missing sections, who superseded a correction,
and the warnings of unseen and withdrawn cuts. So are reading the command line and handling signals.

### Making the folder
package.stet has to say `may edit anything` to reach the draft. So it's the rules here and in the
next two sections that keep the program away from other files. These are proved:
- The program never writes a file's contents, and renames over nothing, apart from a rebuild's swap.
  Without `--out` it only reads.
- The folder is made only after the report is printed, and has gaps only with `--allow-gaps`.
- One link is planned for each frame that isn't missing, from that frame's number to that frame's
  picture. No other link is made.
- New names are made only in the draft, until the reel gets its name. That happens only once the
  reel is filled, checked and saved to disk. If the run succeeds, the name is saved too.
- A failure counts as one with the reel in place just when the run had moved it there, or seen it
  there. A move that fails counts as changing nothing only after a look at what has the name.

The filled draft is checked on every run. Each of its entries has to be the very file that was
planned for it, with the size and time that it had when it was listed.

The proofs trust the standard library's file calls, and they stop here:
- The names' extensions, and the original's prefix and padding, are only tested.
- Joining a name to its folder, and splitting `--out` into its folder and NAME, are only tested.
- The words of a failure's message are only tested. The look after a failed move isn't proved, and
  **no test covers a move that's made despite its error.**

### Replacing an earlier reel
A rebuild swaps the new reel with the old folder, which moves the old folder into the draft. These
rules are proved:
- A folder is replaced only with `--overwrite`, and in one step.
- It's replaced only after it was seen to be empty, or to hold a picture with the original's prefix.
- It's replaced only if it passed a search for a fixes.txt and for a frame's only copy, after the new
  reel was linked.
- Before the swap, the new folder was seen to have the mode and group that the old one was seen to
  have. No mode or group outside the draft is changed.
- The run never removes the old folder before the swap is saved. If the run succeeds, the old folder
  has been removed, and a run that fails after the swap may have removed it too.

The proofs stop here:
- Matching the prefix, accepting an earlier reel, refusing a symbolic link, and leaving alone a
  folder that's already this reel are only tested.
- It's only tested that the search finds what it looks for, and that the folder which is swapped is
  the one that was looked at.
- It's only tested that the draft is restricted while it's being filled, that the mode and group
  survive a power cut, and that a later run saves an unfinished swap first.

### Removing files
These rules are proved:
- Nothing is removed but the draft. After a swap, that includes the old folder and all that's in it.
- Before a folder is replaced or a draft is removed, it was seen to hold no delivery on the command
  line, and to be inside none.
- Whatever already has the draft's name is removed only if it looks like a draft, and after taking
  the lock that keeps other runs out.

Telling what looks like a draft, and keeping the lock, are only tested. Two things can still be lost:
- The program looks first and acts afterwards, so it can remove what another program puts in the
  draft or the old folder in between.
- Someone else's folder with the draft's name is removed if it holds only hard links to pictures
  that are also elsewhere. With `--overwrite`, so is one that holds only a folder named
  swap.reel-partial.

### How it's tested
- The folder's names and pictures, the exit code and the report are compared with a frame-by-frame
  model, on generated films with withdrawals, that may have lost frames anywhere. That includes
  which corrections meet an unseen cut, or relied on a withdrawn one. The rest of "Check", and
  "Missing, but no longer needed", are tested by examples.
- The rules for insertions that meet are checked in every edition of generated films that are
  crowded with them.
- On generated films, a rebuild has to give the same folder, report and exit code as a new folder.
- On generated folders, clearing an earlier draft has to lose no picture, and a folder has to be
  replaced just when it has no fixes.txt and no frame's only copy. No generated spelling of a
  symbolic link may get through it.
- On a simulated machine, the folder has to be whole or absent after a kill, a power cut, a disk
  error or a rival run. If it was being rebuilt, it has to be the whole old reel or the whole new one.
- The message has to match the disk, with a failure or a signal at each file call in turn.
- The scripts in test/ try real hard links, signals, the example above, and building and rebuilding
  a two-hour film.

## Finding your way in the code
A run reads the deliveries (src/input.stet), works out the reel (src/assembly.stet), prints the
report (src/report.stet) and makes the folder (src/output.stet). The second and the last keep most
of their code in folders of the same names. The terms and theorems of their claims are in src/specs/,
and lemmas are in src/proofs/.

A module's tests are beside it, and the tests that run the whole program are in src/scenes/, with a
file for each subject. NOTES.md lists the rules that must always hold, and the finer ones that this
page leaves out. Check a change with `stet prove --thorough` and `stet test --thorough --scripts`.
