# Notes

## Open questions
None.

## Rules that must always hold
1. A correction lands on the frames that its sender saw, whatever has been cut, added or withdrawn
   since. A withdrawal never changes the order of two frames.
2. An insertion lies between the frames that its sender saw on either side of it, and never splits
   an insertion that its sender hadn't seen.
3. Where two senders, or two lines of one batch, saw the same two frames side by side, what one
   inserts `after` the first comes ahead of what the other inserts `before` the second, in whatever
   order they arrive.
4. A withdrawn correction supplies no frame and keeps none out. Withdrawing all of the latest batch,
   if that withdrew nothing itself, gives exactly the table and the count that the reel had before.
5. A missing frame is reported and keeps its number. No neighbor or older picture stands in for it.
6. The final count is the original count, plus standing insertions, minus the frames that standing
   removals took from those or from the original. No frame is counted twice.
7. The report says truly who supplied each frame, and calls a correction superseded only if it
   stands and has the last word on no frame.
8. No picture is copied, and no delivery is changed. Nor is any existing folder, except an earlier
   reel that `--overwrite` replaces. A folder that holds a fixes.txt or the only copy of a frame is
   never replaced, whichever deliveries are named.
9. The reel's folder appears whole or not at all. An earlier reel stays whole until a whole new one
   takes its place.
10. A rebuilt folder holds exactly what the same command would have put in a new one. From the
    moment it takes the name, it has the mode and group of the one that it replaced.
11. A failed run's message says truly whether the new reel is in place.

## Other rules
### Deliveries
- A picture is a file that isn't hidden, whose name ends in digits and then a picture's extension
  (the list is in src/delivery.stet). Other files are passed over, and subfolders aren't searched.
- A delivery is refused if its pictures differ in prefix or format, if two have the same number, if
  one is a symbolic link or a folder, or if a number has more than 18 significant digits.
- A delivery's name is the last part of its path as typed, and no batch may be named `original`.
  Names are compared byte for byte, so two Unicode spellings of a name are different names.
- A symbolic link to a folder counts as that folder, so naming both is refused. A copy of a batch is
  another batch.
- The original's pictures that are outside `--frames` are left out, and listed under Check.

### fixes.txt
- It has to be UTF-8, and to have a correction or a withdrawal. Even a comment is refused if it has
  a line break other than LF or CR LF.
- An `edition` line may also name the original by its folder.
- A withdrawal can't come ahead of `numbered`. It may name all of a batch that has nothing left to
  withdraw.
- Within a batch, a later line counts as the later correction.

### The report
- An insertion whose pictures have all been replaced is called superseded, though its frames still
  count. A removal is superseded when later standing removals, or the withdrawal of insertions,
  cover all of it.
- "That is every correction in dust" isn't said of a batch with a withdrawal or a withdrawn line.
- The warnings of unseen cuts never warn of a withdrawn correction or name one, and it hides no
  standing one. So they name an unseen insertion that only a withdrawn removal had taken out, and
  the first standing removal of each frame that the sender saw, even if that frame's insertion has
  been withdrawn.
- If a sender's edition had lost a frame to several removals, and the frame is back, the sender
  relied on each of them.
- A batch that only repeats an earlier batch's withdrawal is still warned that it relied on what was
  withdrawn.

### The reel's folder
- The reel is numbered on from the original's first frame. Its files take the original's prefix,
  padding and extension, but a picture in another format keeps its own extension.
- If `--out` already is exactly this reel, the run succeeds and changes nothing. Without
  `--overwrite`, even an empty folder there is refused.
- `--out` can't be inside a delivery, or end in .reel-partial. Its last name has at most 241 bytes,
  so that the draft's name fits.
- A run waits silently for whatever has locked the parent folder, so don't start one under `flock`
  on that folder.

### Rebuilding
- The picture that marks an earlier reel may be empty or in any format, but it has to be a regular
  file, and its whole prefix has to match, in the same case.
- Anything named exactly fixes.txt stops a rebuild, even an empty file, a symbolic link or a folder.
- A folder above `--out` may be a symbolic link. One inside an earlier reel goes with it, and what
  it leads to stays.
- An earlier reel can't be replaced as `.` or `..`, or on a file system that can't swap two folders
  in one step, such as NFS.
- Only root can rebuild a reel whose mode doesn't let its owner write.
- A picture that's held for very many frames can fail a rebuild, since the old reel's links and the
  new one's both count toward the file system's limit.

### Drafts
- A failure or a signal removes the draft, and after a kill the next run does. If what has the
  draft's name doesn't look like one, it's left for a person to remove, and the run is refused.
- A rebuild is drafted in .NAME.reel-partial/swap.reel-partial. That stays after a kill, if the swap
  can't be saved to disk, or if part of the old reel can't be removed. Until a run with
  `--overwrite` has cleared it, every run for that name exits with 3, even if `--out` is already
  this reel.
