# Notes

## Open questions
There are none.

## Rules that must always hold
1. An observation is called permitted only with a run that reproduces every line exactly: the same
   callbacks with the same arguments, the same reported errors and the same ending, in the same order
   and down to each code unit. That's with one value in place of each `?`.
2. An observation is never called not permitted if some run of the text reproduces it, with any values
   in place of its `?`s.
3. Running out of search budget is reported as undecided.
4. An error skips the remaining steps unless the text explicitly catches it, but never those of another
   task or microtask.
5. The choices that are printed are those of the run that was found.
6. Adding a note among a text's steps never changes the verdict, unless the budget runs out. A note that's
   refused is unusable input, and not a changed verdict.
7. A permitted run has run everything that it queued exactly once, each source's tasks in the order
   queued, and has begun no task while a microtask waited.
8. A `?` stands for exactly one value. It never makes up for a missing or extra line, argument or list
   item. A callback's `?` is the same value wherever the text uses it.
9. No step or logged line is dropped without warning because of how the line before it ended.
10. A search at the default budget takes seconds and not minutes, whatever `?`s the log has.

## Other rules
These are the ones that neither SPEC.md nor README.md gives.

### Reading the files
- **Lines** end with LF or CR LF. A file is refused if it has a carriage return inside a line, or isn't
  valid UTF-8, so half of a surrogate pair has to be escaped. A comment or a note may hold a form feed.
- **A heading** can't be indented further than the one above it, since it may be the rest of a wrapped step.
- **Names** are ASCII and may have hyphens, so subtraction needs spaces. Keywords and the names of
  algorithms ignore case, while variables and strings don't. An algorithm's name can't have `with` or
  `given` in it.
- **Nesting** goes up to 1,000 deep for steps, and 999 for parentheses. Each `Otherwise, if` is a level.

### What a text means
- **Values** are compared exactly, with no conversions, and so are the sources of tasks, which are worked
  out as they're queued. `-0` is refused, like a fraction. Lists are copied when they're assigned, passed
  or looped over. They can't hold lists, so a `?` in a list can't stand for one.
- **A variable** that isn't shared belongs to one run of its algorithm, from its `Let` to the end, whatever
  the indentation. A shared one may start as a list of literals.
- **Groups.** An exit, a `Break` or an error inside an unordered group skips the members that haven't run.
  An `If` with its `Otherwise`, or a `Try` with its `Catch` steps, is one member of an unordered group or
  of `Do one of`. They attach to the `If` or `Try` that starts the step before, or follows its `Otherwise,`.
- **A note** that's directly in a group, or before an `Otherwise` or a `Catch`, is never run, so no report
  or trace names it, and an unordered group of only notes does nothing. Any other note is run like
  `Do nothing.` A step that ends with a note, such as `Optionally, note: …`, isn't itself a note. A note
  can't have substeps, and can't be indented below a step that takes none.
- **A callback** doesn't start an algorithm, so an observation is one run.
- **A mistake in the text** is a step that makes no sense as it runs: it reads a variable that has no value
  yet, uses the wrong kind of value, or overflows 64 bits. No `Catch` catches it, and in queued steps it
  stops the whole run and isn't `reported`. If another run matches, the observation is permitted, and
  otherwise it's undecided. A step that uses a callback's `?` is a mistake only if it's one for every value
  that the run's guesses have left, as when the text singles out null and then adds to it. The message
  spells out the wrong value only up to about 30 items or 1,000 bytes, and may be `? isn't a list`.

### The search
- **A run that never ends** reproduces nothing. A loop that comes back to the same state is recognized, so
  it can be refused. One that keeps changing uses up the budget if no run matches, as do a recursion that
  may always go deeper and steps that keep queueing themselves. A run that leaves any of these after a few
  turns is found, whichever alternative is written first, at the sizes that README.md gives. That can take
  more than the default budget if the number of turns shows only after the next such loop.
- **The budget** is all that bounds memory, so whatever is large costs extra. If it runs out, that's the
  reason reported, even if an attempt also met a mistake.
  - A step costs 1 more for about each 512 bytes or 16 values that it has or reads, even in a comment or in
    a part of its condition that isn't reached. So does a callback's reply. A step that the budget doesn't
    cover isn't begun.
  - A state costs more for long lists, deep recursion, a huge call or result, long queues, the variables
    that queued steps have copied, and what's been assumed of `?`s. A guess about one costs like any choice.
  - Checking a run with real values for its `?`s may cost up to 64 times the budget, with no one step over
    the budget, and may hold about 32 values or a kilobyte for each unit. Beyond that, the budget has run out.

### Reports
- **If several runs match,** one is printed, and it's the same one each time. It may not be the shortest.
  One that depends on what a `?` was may have "made no choices".
- **The furthest step** is where the best attempt stopped, so it may be earlier than a step that some attempt
  passed, in a loop or an unordered group.
  - The best attempt reproduced the most lines of the observation, and among those is latest in the text.
    That goes first by the outermost algorithm's step, and then by the step of the algorithm that it ran.
    Finishing that one is latest.
  - Queued steps count as outermost, wherever they were queued from and whichever checkpoint ran them. So
    one is named only within the steps that ran its algorithm since its task or microtask began.
  - A run that ended is named by its last step. An attempt that's cut short as it picks a source is named
    by the step that queued one of the waiting tasks. If the best attempts loop forever, the step is just
    one that they pass.
- **Lists** in a report have up to 20 nested algorithms, and up to 10 lines that the text would have allowed.
  `nothing more` is sorted among those.
- **`--trace`** shows a line such as `Queue a microtask, call "a".` when it queues and again when it runs. It
  shows each `reported` line, and the ending unless that's the observation's last line and has no `?`. It
  shows a callback's own result as it was written.
- **A callback's `?`** that the text passes on, or a sum of it, is shown as its value if the run has settled
  that by then.
- **Escapes.** In a value, a report escapes control characters, direction marks and half of a surrogate pair,
  in lower case. A step's wording is quoted with its escapes as they were written, and with U+FFFD for each
  control character, direction mark or tab.
