# Reviews

## 2027-01-08, at eb7eb24
I found one bug, which is about time. I found no wrong verdict and no crash.

### Bug: `contains` takes minutes on a list that repeats a callback's `?`
poll.steps:

    To poll given blocked:
      1. Let url be the result of calling "address".
      2. Let tried be [].
      3. While true:
        1. Append url to tried.
        2. If tried contains blocked, throw "SecurityError".
        3. Let done be the result of calling "fetch".
        4. If done is true, return.

The observation has a 20 KB address, as a `data:` URL may be, and 1,501 fetches:

    {
      printf 'run poll with "%s"\n' "$(head -c 20000 /dev/zero | tr '\0' x)"
      echo 'call "address" returned ?'
      yes 'call "fetch"' | head -1500
      printf 'call "fetch" returned true\nreturned\n'
    } > poll.seen
    tmp/main poll.steps poll.seen

**The right answer** is "Permitted" within seconds. The text has no freedoms, and with `"a.png"` in place
of the `?` it takes 0.2 seconds. README.md says that the prices keep time in step with the budget, and that
the worst search measured at the default took 10 seconds.

**The program** printed "Permitted" after 184 seconds, at the default budget. It took 46 seconds with half
as many fetches, and 20 seconds with a 2 KB address. Without steps 3.3 and 3.4, so that the loop runs away,
the budget ran out after 187 seconds, and after 0.3 seconds with `"a.png"`.

### For the owner to decide
The first three are named in README.md or NOTES.md. I tried each, and each could cost a user something.

1. **"Permitted" doesn't say what it assumed of a `?`.** Take `Let n be the result of calling "allowed".`
   and `If n is not "secret", throw "E".`, with `call "allowed" returned ?` and `returned`. The report is
   "reproduces the observation exactly" and "It made no choices", though only one value in the world
   makes that so. Likewise a refusal can read `observed: call "p" with 0` and `expected: call "p" with ?`,
   with no hint that an earlier step ruled out 0.
2. **A guess can turn a refusal into "the text has a mistake".** Take `Let n be the result of calling
   "size".`, `If n is null, do nothing.` and `Return n + 1.`, with `call "size" returned ?`, a stray
   `call "zzz"` and `returned 1`. It's undecided, with "null isn't a number", though the log has no null.
   NOTES.md allows this under its other rules, but its first open question says "if no value lets a run
   match, it's not permitted".
3. **Two unrecorded byte counts can hide a plainly wrong line.** Take a loop that adds each reply of
   `"read"` to a total and passes that to `"progress"`. With two turns in which both are `?`, and then a
   callback that the text never calls, it's undecided. With one turn it's refused. This is close to the
   ticket's own example.
4. **README.md's sizes are for the better cases.** These are undecided at the default budget:
   - A sum of three `?` replies that a later line shows to be 50 each. 40 each is found. README.md's
     "within a few thousand of 0" held for two.
   - `For each … in any order` over 170 items that were seen in reverse. 150 is found, as is an
     `In any order` group of 200.
   - The same loop over 50 shuffled items with five arguments as `?`, or over 12 items with every argument
     as `?` and a wrong ending. README.md doesn't say that a `?` in an argument can cost budget.

### What I tried
- About 270,000 observations of random texts, against an interpreter that I wrote from README.md. The
  texts had queues, `Catch`, lists, and sums at the ends of 64 bits. No real run was refused when its
  values were replaced by `?`. Altered runs whose replies were all recorded got the same verdict from
  both, unless a search was cut short. I didn't compare the reports' wording.
- `?` where it's allowed and where it isn't, `"?"`, `#` inside strings, bad escapes, a byte order mark,
  CR LF, and no-break spaces as indentation.
- A log that was cut short, doubled or reached through a link, a report piped back in, a folder as the
  text, and a full or closed output.
- Budgets of 0 to 13 and the largest, steps nested 5,000 deep, 100,000 parentheses, 200,000 steps, 50,000
  algorithms, and logs and lists with up to 200,000 and 100,000 `?`s.
