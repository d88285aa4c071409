# Reviews
Both bugs below have been fixed, and test/large.sh has their inputs. The owner has settled the first
review's points 1 and 2 as the program stands, and the second's points 3 and 6 have been fixed.

## 2027-01-08, at eb7eb24
I found one bug, which is about time. I found no wrong verdict and no crash.

### Bug: `contains` takes minutes on a list that repeats a callback's `?`
poll.steps:

    To poll given blocked:
      1. Let url be the result of calling "address".
      2. Let tried be [].
      3. While true:
        1. Append url to tried.
        2. If tried contains blocked, throw "SecurityError".
        3. Let done be the result of calling "fetch".
        4. If done is true, return.

The observation has a 20 KB address, as a `data:` URL may be, and 1,501 fetches:

    {
      printf 'run poll with "%s"\n' "$(head -c 20000 /dev/zero | tr '\0' x)"
      echo 'call "address" returned ?'
      yes 'call "fetch"' | head -1500
      printf 'call "fetch" returned true\nreturned\n'
    } > poll.seen
    tmp/main poll.steps poll.seen

**The right answer** is "Permitted" within seconds. The text has no freedoms, and with `"a.png"` in place
of the `?` it takes 0.2 seconds. README.md says that the prices keep time in step with the budget, and that
the worst search measured at the default took 10 seconds.

**The program** printed "Permitted" after 184 seconds, at the default budget. It took 46 seconds with half
as many fetches, and 20 seconds with a 2 KB address. Without steps 3.3 and 3.4, so that the loop runs away,
the budget ran out after 187 seconds, and after 0.3 seconds with `"a.png"`.

### For the owner to decide
The first three are named in README.md or NOTES.md. I tried each, and each could cost a user something.

1. **"Permitted" doesn't say what it assumed of a `?`.** Take `Let n be the result of calling "allowed".`
   and `If n is not "secret", throw "E".`, with `call "allowed" returned ?` and `returned`. The report is
   "reproduces the observation exactly" and "It made no choices", though only one value in the world
   makes that so. Likewise a refusal can read `observed: call "p" with 0` and `expected: call "p" with ?`,
   with no hint that an earlier step ruled out 0.
2. **A guess can turn a refusal into "the text has a mistake".** Take `Let n be the result of calling
   "size".`, `If n is null, do nothing.` and `Return n + 1.`, with `call "size" returned ?`, a stray
   `call "zzz"` and `returned 1`. It's undecided, with "null isn't a number", though the log has no null.
   NOTES.md allows this under its other rules, but its first open question says "if no value lets a run
   match, it's not permitted".
3. **Two unrecorded byte counts can hide a plainly wrong line.** Take a loop that adds each reply of
   `"read"` to a total and passes that to `"progress"`. With two turns in which both are `?`, and then a
   callback that the text never calls, it's undecided. With one turn it's refused. This is close to the
   ticket's own example.
4. **README.md's sizes are for the better cases.** These are undecided at the default budget:
   - A sum of three `?` replies that a later line shows to be 50 each. 40 each is found. README.md's
     "within a few thousand of 0" held for two.
   - `For each … in any order` over 170 items that were seen in reverse. 150 is found, as is an
     `In any order` group of 200.
   - The same loop over 50 shuffled items with five arguments as `?`, or over 12 items with every argument
     as `?` and a wrong ending. README.md doesn't say that a `?` in an argument can cost budget.

### What I tried
- About 270,000 observations of random texts, against an interpreter that I wrote from README.md. The
  texts had queues, `Catch`, lists, and sums at the ends of 64 bits. No real run was refused when its
  values were replaced by `?`. Altered runs whose replies were all recorded got the same verdict from
  both, unless a search was cut short. I didn't compare the reports' wording.
- `?` where it's allowed and where it isn't, `"?"`, `#` inside strings, bad escapes, a byte order mark,
  CR LF, and no-break spaces as indentation.
- A log that was cut short, doubled or reached through a link, a report piped back in, a folder as the
  text, and a full or closed output.
- Budgets of 0 to 13 and the largest, steps nested 5,000 deep, 100,000 parentheses, 200,000 steps, 50,000
  algorithms, and logs and lists with up to 200,000 and 100,000 `?`s.

## 2027-01-08, a second review, at 25925d9
The code is the same as above. I found one more bug, which is also about time and takes an unusual log.
I found no wrong verdict and no crash.

### Bug: comparing a `?` with a long list of `?`s takes minutes, if the log is permitted
paint.steps:

    To paint:
      1. Let before be the result of calling "pixels".
      2. Let after be the result of calling "pixels".
      3. If after is not before, call "change".

The observation, of 131 KB, gives the size of a 128 by 128 canvas's data but not its bytes:

    {
      printf 'run paint\ncall "pixels" returned ?\n'
      echo "call \"pixels\" returned [$(yes '?' | head -65536 | paste -sd,)]"
      printf 'call "change"\nreturned\n'
    } > paint.seen
    tmp/main paint.steps paint.seen

**The right answer** is "Permitted" within seconds. The text has three steps, with no loop or freedom, and
README.md says that the prices keep time in step with the budget. It takes under 0.1 seconds with `[0]` as
the first reply, or with 0 for each item of the second. So does refusing the same log with a wrong ending.

**The program** printed "Permitted" after 183 seconds, at the default budget. It took 30 seconds with half
as many items, and 7 with a quarter. Unlike the first review's bug, this needs no `contains`, no long string
and no repeated `?`.

### For the owner to decide
1. **Which side of `is not` a value is on can decide whether there's a verdict.** Take this text, with 300
   lines of `call "size" returned ?` and then `returned`:

       To watch:
         1. Let last be the result of calling "size".
         2. While true:
           1. Let now be the result of calling "size".
           2. If last is not now, return.

   It's undecided at the default budget, and 1,000 lines are at ten times that. With `If now is not last`,
   10,000 lines are permitted in 0.1 seconds. The text keeps only two `?`s, so this isn't among the costly
   uses that README.md lists.
2. **One `?` that's used as a list can hide a plainly wrong line.** README.md names this gap. Take `Let types
   be the result of calling "types".` and `If types contains "Files", call "drop".`, with
   `call "types" returned ?`, `call "zzz"` and `returned`. The text never calls `"zzz"`, but the report is
   undecided, and says that a larger budget may settle it. Twenty times the default didn't.
3. **A refusal can show two lines that look the same.** If the text passes `"ab"` and the log has
   `"a\u200bb"`, the report prints the zero-width space itself, so both `observed:` and `expected:` appear to
   have `"ab"`. The same goes for U+FEFF, U+2060 and U+00AD, and a no-break space looks like a space.
4. **"About 200 unordered callbacks" holds only if they differ.** `For each x of xs in any order, call x.`,
   over `"load", "error"` ten times and with the last call missing from the log, is undecided. With 20
   different names it's refused. An `In any order` group of 15 `Call "load".` steps, with one call missing,
   is undecided too.
5. **A text with no freedoms can use up the default budget.** A plain `For each` that makes one call for each
   of 15,000 items is undecided, though 10,000 are permitted. So is passing on a reply of 4,096 `?`s, if the
   next line lists them again, though 3,000 are permitted.
6. **A comment or a note runs on past U+2028,** which some editors show as a line break. A step or a logged
   call after it is dropped without warning. A lone carriage return there is refused.

### What I tried
- About 880,000 runs on 38,000 random texts, aimed at the reports, which the first review didn't compare.
  Each log was grown from the program's own `expected:` lines. The texts had queues, `Catch`, lists and sums,
  but no `While` or recursion. None crashed, even at budgets under 200, and all of these held:
  - A line that's listed as expected is accepted there, and none is listed twice.
  - Putting values in place of `?`s adds no expected line that the report with `?`s didn't cover.
  - A permitted log is still permitted with the values that its trace shows, and with notes added to the text.
- 235,000 of those runs had no `?`. Each gave the same report and exit code as a990e5d, from before `?`.
- Near misses in a step: two steps on a line, curly quotes, numbers such as `0x10` and `1_000`, a trailing
  comma, and an `Otherwise` after two `If`s.
- Files from pipes, in UTF-16 or in the wrong order, a closed standard input, and budgets such as `1e6`.
