# Notes

## Open questions
- May steps "allowed in either order" interleave? Here they don't: each substep finishes before
  another starts. There is no "in parallel".
- What is the "furthest step"? Here it's where the attempt that reproduced the most lines of the
  observation stopped. Among those, it's the one latest in the text.
- Where do a callback's results come from? Here the observation gives them, since a callback is the
  tester's own script. The text decides which callbacks are called, with what, and how the run ends.

## Rules that must always hold
1. An observation is called permitted only with a run that reproduces it exactly: the same
   callbacks, with the same arguments, in the same order, and the same ending.
2. An observation is never called not permitted if some run of the text reproduces it.
3. Running out of search budget is reported as undecided.
4. An error skips the remaining steps unless the text explicitly catches it.
5. The choices that are printed are those of the run that was found.
