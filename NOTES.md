# Notes

## Open questions
None.

## Rules that must always hold
1. A correction lands on the frames that its sender saw, whatever has been cut or added since.
2. A missing frame is reported and keeps its number. No neighbor or older picture stands in for it.
3. The final count is the original count, plus standing insertions, minus the frames that standing
   removals took from those or from the original. No frame is counted twice.
4. No picture is copied, and no delivery is changed. Nor is any existing folder, except an earlier
   reel that `--overwrite` replaces.
5. The reel's folder appears whole or not at all. An earlier reel stays whole until a whole new one
   takes its place.
6. The report says truly who supplied each frame, and calls a correction superseded only if it
   stands and has the last word on no frame.
7. Where two senders saw the same two frames side by side, what one inserts `after` the first comes
   ahead of what the other inserts `before` the second, in whatever order the lines and batches
   arrive. So it does for two lines of one batch.
8. An insertion lies between the frames that its sender saw on either side of it, and never splits
   an insertion that its sender hadn't seen.
9. A withdrawal never moves another correction off the frames that its sender saw, and never changes
   the order of two frames.
10. A withdrawn correction supplies no frame and keeps none out. Withdrawing all of the latest batch,
    if that withdrew nothing itself, gives exactly the table and the count that the reel had before.
11. A rebuilt folder holds exactly what the same command would have put in a new one, with no frame
    left over from the old reel.
12. A folder that holds a fixes.txt or the only copy of a frame is never replaced, whichever
    deliveries are named.
13. A rebuilt folder has the mode and group of the one that it replaced, from the moment it takes
    the name.
14. A failed run's message says truly whether the new reel is in place.

## Other rules
The owner has settled these, on which SPEC.md is silent:
- A batch says what it corrects in a file, fixes.txt, beside its pictures.
- An edition is the original, or the reel as it stood after a given batch and all those before it on
  the command line, numbered on from the original's first frame. It counts the corrections that
  stood then, whatever is withdrawn later. `numbered` is optional. Without it, a batch that was left
  off, or that the sender never had, can shift a correction unnoticed.
- When standing corrections overlap, the later one wins, even if it was made for an older edition.
  But it touches only frames that its own edition had, and a replacement never brings back a frame
  that was removed. Where that leaves a cut that neither sender saw, the report warns of it.
- A replacement has the length of its stretch. The batch has to insert or remove any difference.
- A reel with a missing frame is built only with `--allow-gaps`, and that number stays vacant.
- `--frames` is optional. Without it, a frame that's lost from either end of the original isn't
  missing: the reel is shorter and the exit code is 0.
- A picture that isn't empty counts as present, even if it was cut short.
- A film may have any number of corrections, and may be slow beyond some 50,000. The other limits
  that this page and README.md give are accepted too.
- A batch that only repeats an earlier batch's withdrawal is still warned that it relied on what was
  withdrawn.
- "That is every correction in dust" isn't said of a batch with a withdrawal or a withdrawn line.
- The warnings of unseen cuts never warn of a withdrawn correction or name one, and it hides no
  standing one. So they name an unseen insertion that only a withdrawn removal had taken out, and
  the first standing removal of each frame that the sender saw, even if that frame's insertion has
  been withdrawn.
- An earlier reel that has one of the run's deliveries inside it isn't replaced.
- If part of the old reel can't be removed, later runs for that name exit with 3 until it can be.
- A picture that's held for very many frames can fail a rebuild, since the old reel's links and the
  new one's both count toward the file system's limit.
- Names are compared byte for byte, so two Unicode spellings of a name are different names.

And in more detail:
- A picture is a file that isn't hidden, whose name ends in digits and then a picture's extension
  (the list is in src/delivery.stet). Other files are passed over, and subfolders aren't searched.
- A delivery is refused if its pictures differ in prefix or format, if two have the same number, if
  one is a symbolic link or a folder, or if a number has more than 18 significant digits.
- A delivery's name is the last part of its path as typed. Two can't share one, and no batch may be
  named `original`. An `edition` line may also name the original by its folder.
- A folder that's named twice is refused, even through a link. A copy of a batch is another batch.
- fixes.txt has to be UTF-8, with lines that end in LF or CR LF. Any other line break within a line
  is refused, even in a comment.
- A correction that names a frame outside its edition is refused, and so is a batch with neither a
  correction nor a withdrawal.
- A withdrawal can't come ahead of `numbered`. It can't name the original, and it may name all of a
  batch that has nothing left to withdraw.
- Frames that were inserted count toward the limit of 18 digits, even once they're removed or
  withdrawn.
- If a sender's edition had lost a frame to several removals, and the frame is back, the sender
  relied on each of them.
- Within a batch, a later line wins over an earlier one, but can't bring back a removed frame.
- An unseen insertion that lies beyond the next frame of a sender's edition has no bearing on where
  that sender's `insert … after` goes.
- Frames inserted into a stretch survive its removal by a batch that never saw them.
- An insertion whose pictures have all been replaced is called superseded, though its frames still
  count. A removal is superseded when later standing removals, or the withdrawal of insertions,
  cover all of it.
- The reel's files take the original's prefix, padding and extension, with more digits if the last
  number needs them. A picture in another format keeps its own extension.
- With `--frames`, the original's pictures outside that range are left out, and listed under Check.
- If `--out` already is exactly this reel, the run succeeds and changes nothing. Without
  `--overwrite`, anything else there is refused, even an empty folder. A delivery, or a folder inside
  one, is always refused.
- The picture that marks an earlier reel may be empty or in any format, but it has to be a regular
  file, and its whole prefix has to match, in the same case.
- Anything named exactly fixes.txt counts as one, even an empty file, a symbolic link or a folder.
- A symbolic link in an earlier reel goes with it, and what it leads to stays.
- Only the last name in `--out` is refused for being a symbolic link. A folder above it may be one.
- An earlier reel can't be replaced as `.` or `..`, or on a file system that can't swap two folders
  in one step, such as NFS.
- The folder is drafted beside `--out` as .NAME.reel-partial. A failure or a signal removes the
  draft, and after a kill the next run does. So NAME has at most 241 bytes.
- Runs that write in the same parent folder take turns, by locking it. A run waits silently for
  whatever holds that lock, so don't start one under `flock` on that folder.
- Whatever has the draft's name is taken for one only if it's a folder of nothing but pictures, each
  of which has a hard link outside it. Otherwise it's left for a person to remove, and the run is
  refused. So is an `--out` that ends in .reel-partial.
- A rebuild is drafted one level down, in .NAME.reel-partial/swap.reel-partial, and the old reel is
  removed from there. After a kill, only a run with `--overwrite` clears that, whatever it holds.
  Any other run exits with 3, even if `--out` is already this reel.
- If the swap can't be saved to disk, the old reel stays in the draft, as it does after a kill.
- Only root can rebuild a reel whose mode doesn't let its owner write.
