# Notes

## Open questions
SPEC.md is silent on these. Each has the answer that the program gives today.
- **How does a batch say what it corrects?** In a file, fixes.txt, beside its pictures.
- **What is an edition?** The original, or the reel as it stood after a given batch and all those
  before it on the command line, numbered on from the original's first frame.
- **Who wins when corrections overlap?** The later one, even if it was made for an older edition.
  But it touches only frames that its own edition had, and a replacement never brings back a frame
  that was removed. Where that leaves a cut that neither sender saw, the report warns of it.
- **May a replacement have another length than its stretch?** No, since the count changes only by
  insertions and removals. The batch has to insert or remove the difference.
- **Is a reel with a missing frame built?** Only with `--allow-gaps`, and that number stays vacant.

## Rules that must always hold
1. A correction lands on the frames that its sender saw, whatever has been cut or added since.
2. A missing frame is reported and keeps its number. No neighbor or older picture stands in for it.
3. The final count is the original count, plus the frames inserted, minus the frames removed.
4. No picture is copied, and no delivery or existing folder is changed.
5. The reel's folder appears whole or not at all.
6. The report says truly who supplied each frame, and calls a correction superseded only if it has
   the last word on no frame.
