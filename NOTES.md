# Notes

## Open questions
- Unicode counts a form feed, U+000C, as a line break too. Should a comment or a note that holds one be
  refused? Here it isn't, since the ticket lists just four characters.

## Rules that must always hold
1. An observation is called permitted only with a run that reproduces every line exactly: the same
   callbacks with the same arguments, the same reported errors and the same ending, in the same order
   and down to each code unit. That's with one value in place of each `?`.
2. An observation is never called not permitted if some run of the text reproduces it, with any values
   in place of its `?`s.
3. Running out of search budget is reported as undecided.
4. An error skips the remaining steps unless the text explicitly catches it, but never those of another
   task or microtask.
5. The choices that are printed are those of the run that was found.
6. Adding a note among a text's steps never changes the verdict, unless the budget runs out. A note that's
   refused is unusable input, and not a changed verdict.
7. A permitted run has run everything that it queued exactly once, each source's tasks in the order
   queued, and has begun no task while a microtask waited.
8. A `?` stands for exactly one value. It never makes up for a missing or extra line, argument or list
   item. A callback's `?` is the same value wherever the text uses it.
9. No step or logged line is dropped without warning because of how the line before it ended.
10. A search at the default budget takes seconds and not minutes, whatever `?`s the log has.

## Other rules
- Unordered substeps don't interleave: each finishes before another starts. There is no "in parallel".
- The observation gives each callback's result. The text decides which callbacks are called, with what,
  and how the run ends. A callback doesn't start an algorithm, so an observation is one run.
- A step that makes no sense as it runs is a *mistake in the text*: it reads a variable that has no
  value yet, uses the wrong kind of value, or overflows 64 bits. No `Catch` catches it, and in queued
  steps it stops the whole run and isn't `reported`. If another run matches, the observation is
  permitted. Otherwise it's undecided. The message spells out the wrong value only up to about 30 items
  or 1,000 bytes.
- If the budget runs out, that's the reason reported, even if an attempt also met a mistake.
- A run that never ends reproduces nothing. A loop that comes back to the same state is recognized, so
  it can be refused. One that keeps changing, or a recursion that may always go deeper, uses up the
  budget if no run matches. The same goes for steps that keep queueing themselves.
- A run that leaves such a loop or recursion after a few turns is found, whichever alternative is written
  first, at the sizes that README.md gives. It can take more than the default budget if the number of
  turns shows only after the next such loop.
- Only the budget bounds memory. So large states, such as long lists, deep recursion or a huge call or
  result, cost extra budget. So do long queues, and the variables that queued steps have copied.
- A step costs 1 more for about each 512 bytes or 16 values that it has or reads, even in a comment
  or in a part of its condition that isn't reached. So does a callback's reply. A step that the budget
  doesn't cover isn't begun.
- If several runs match, one is printed, and it's the same one each time. It may not be the shortest.
- The "furthest step" is where the best attempt stopped, so it may be earlier than a step that some
  attempt passed, in a loop or an unordered group. If the best attempts loop forever, it's just some
  step that they pass.
- The best attempt reproduced the most lines of the observation, and among those is latest in the text.
  That goes first by the outermost algorithm's step, and then by the step of the algorithm that it ran.
  Finishing that one is latest. Queued steps count as outermost, wherever they were queued from.
- A microtask's step is named, and ranked, in the same way whichever checkpoint ran it.
- A queued step is named within the steps that ran its algorithm since its task or microtask began, and
  no others. A run that ended is named by its last step. An attempt that's cut short as it picks a
  source is named by the step that queued one of the waiting tasks.
- `nothing more` is sorted among the other lines that the text would have allowed.
- `--trace` shows a line such as `Queue a microtask, call "a".` when it queues and again when it runs. It
  shows each `reported` line, and the ending unless that's the observation's last line and has no `?`.
- A `?` in a list can't stand for a list, since lists don't nest.
- Where the text passes on a callback's `?`, or a sum of it, a report shows the value if the run has
  settled it by then, and otherwise `?`. `--trace` shows the callback's own result as it was written.
- A report doesn't say what a run assumed of a `?`, so a run that depends on one may have "made no choices".
- A callback's `?` is taken to be a value that the steps can use, so if no such value lets a run match, it's
  not permitted. But where the text singles out a value, such as null, and then misuses it, that's a
  mistake in the text.
- A guess about a `?` costs budget like any choice, and what's been assumed counts toward a state's size.
  A step that's a mistake for the value that a run has guessed, or for every value that's left, is a
  mistake as usual. Its message may be `? isn't a list`.
- Checking a run with real values for its `?`s may cost up to 64 times the budget, with no one step over
  the budget, and may hold about 32 values or a kilobyte for each unit. Beyond that, the budget has run out.
- A report escapes control characters and direction marks in values. In a step's wording, they're
  shown as U+FFFD, as are tabs.
- A report prints half of a surrogate pair as its escape, in lower case. A step's wording is quoted with
  its escapes as they were written.
- A report lists up to 10 lines that the text would have allowed, and up to 20 nested algorithms.
- An exit, a `Break` or an error inside an unordered group skips the members that haven't run.
- An `If` with its `Otherwise`, or a `Try` with its `Catch` steps, is one member of an unordered group or
  of `Do one of`. They attach to the `If` or `Try` that starts the step before, or follows its
  `Otherwise,`. Notes between them don't count.
- A note that's directly in a group, or before an `Otherwise` or a `Catch`, is never run, so no report
  or trace names it. Any other note is run like `Do nothing.` An unordered group of only notes does
  nothing. A step that ends with a note, such as `Optionally, note: …`, isn't itself a note.
- A note can't have substeps, and can't be indented below a step that takes none.
- A variable that isn't shared belongs to one run of its algorithm, from its `Let` to the end, whatever
  the indentation. A `Let` in queued steps gives a value only to their own copy.
- A shared variable may start as a list of literals. Its name can't be that of a parameter, a `Let`, a
  `For each` item, a `Catch … as` or another `Shared` line.
- A task's source is worked out when it's queued. Sources are the same just when their strings are.
- A file that isn't valid UTF-8 is refused, so half of a surrogate pair has to be escaped.
- Lines end with LF or CR LF. A file with a carriage return inside a line is refused.
- A heading can't be indented further than the one above it, since it may be the rest of a wrapped step.
- Keywords and the names of algorithms ignore case. Variables and strings don't. Names are ASCII and
  may have hyphens, so subtraction needs spaces. An algorithm's name can't have `with` or `given` in it.
- Values are compared exactly, with no conversions. Lists are copied when they're assigned, passed or
  looped over, and can't hold lists. `-0` is refused, like a fraction.
- Steps nest up to 1,000 deep, and parentheses up to 999. Each `Otherwise, if` counts as a level.
