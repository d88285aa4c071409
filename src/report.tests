// How a report names the furthest step, how much it lists, and what --trace adds.
import server/scenarios { run_command }
import ./main { commit, printed, swapped, with_text }

test "the furthest step comes with the steps that ran its algorithm" with scenarios {
  with_text("To go:\n4. Run inner.\nTo inner:\n1. Throw 1.", () => {
    expect run_command("text -", input: "run go\nreturned") == printed(1, """
      Not permitted: no run of the text gets past line 2 of the observation.
        observed: returned undefined
        expected: threw 1

      The furthest attempt reproduced 0 of 0 callbacks, and reached
        step 1 of "inner": Throw 1.
        within step 4 of "go": Run inner.

      It made no choices.
      """)
  })
}

test "a step that has just run an algorithm isn't reported as within itself" with scenarios {
  with_text("To go:\n4. Run inner.\nTo inner:\n1. Throw 1.", () => {
    expect run_command("text - --budget 1", input: "run go\nreturned") == printed(3, """
      Undecided: the budget of 1 ran out. A larger --budget may settle it.

      The furthest attempt reproduced 0 of 0 callbacks, and reached
        step 1 of "inner": Throw 1.
        within step 4 of "go": Run inner.

      It made no choices.
      """)
  })
}

test "a report lists up to 10 lines that the text allows" with scenarios {
  count = each(10, 11, 30)
  calls = List.filled_by(count, number => " {number}. Call \"{number}\".\n").join("")
  with_text("To go:\n1. Do one of:\n{calls}", () => {
    report = run_command("text -", input: "run go\nreturned").stdout
    expect report.count("expected: call") == 1 and report.count("or: call") == 9
    expect report.contains("\n        or others\n") == (count > 10)
  })
}

test "a report lists up to 20 nested algorithms" with scenarios {
  (depth, last_line) =
    each((20, "Run go with n - 1."), (21, "within 1 more"), (30, "within 10 more"))
  with_text("To go given n:\n1. If n is 1, throw 1.\n2. Run go with n - 1.", () => {
    report = run_command("text -", input: "run go with {depth}\nreturned").stdout
    expect report.count("within step 2") == 19
    expect report.ends_with("{last_line}\n\nIt made no choices.\n")
  })
}

test "a mistake's message doesn't spell out a large value" with scenarios {
  fits = "[1{", 1".repeat(30)}]"
  (value, shown) = each(
    (fits, fits),
    ("[1{", 1".repeat(31)}]", "a large list"),
    ("\"{"a".repeat(1024)}\"", "a long string"),
  )

  with_text("To go given x:\n1. Return x + 1.", () => {
    report = run_command("text -", input: "run go with {value}\nreturned").stdout
    expect report.contains("tried: {shown} isn't a number.\n")
  })
}

test "--trace shows every step" with scenarios {
  with_text(commit, () => {
    expect run_command("text - --trace", input: swapped) == printed(0, """
      Permitted: a run of the text reproduces the observation exactly.

      Its steps:
        step 1 of "commit": Optionally, call "scroll".
          choice: skipped step 1 of "commit": Optionally, call "scroll".
        step 2 of "commit": In either order:
          choice: went next to step 2.2 of "commit": Call "change".
        step 2.2 of "commit": Call "change".
          line 2: call "change" returned undefined
        step 2.1 of "commit": Call "input".
          line 4: call "input" returned 1
        step 3 of "commit": Return true.
      """)
  })
}

test "--trace shows the step that leaves an inner algorithm" with scenarios {
  text = """
    To go:
      1. For each x of [1, 2] in any order, run say with x.
    To say given x:
      1. Call "a" with x.
      2. Return.
    """

  with_text(text, () => {
    seen = "run go\ncall \"a\" with 2\ncall \"a\" with 1\nreturned"
    expect run_command("text - --trace", input: seen) == printed(0, """
      Permitted: a run of the text reproduces the observation exactly.

      Its steps:
        step 1 of "go": For each x of [1, 2] in any order, run say with x.
          choice: went next to 2 in step 1 of "go": For each x of [1, 2] in any order, run say with x.
        step 1 of "say": Call "a" with x.
          line 2: call "a" with 2 returned undefined
        step 2 of "say": Return.
        step 1 of "say": Call "a" with x.
          line 3: call "a" with 1 returned undefined
        step 2 of "say": Return.
      """)
  })
}

test "--trace shows the first step, even if no attempt got past it" with scenarios {
  with_text(commit, () => {
    expect run_command("text - --budget 1 --trace", input: swapped).stdout
      .ends_with("Its steps:\n  step 1 of \"commit\": Optionally, call \"scroll\".\n")
  })
}

test "--trace shows queued steps when they run" with scenarios {
  with_text("To go:\n1. Queue a microtask, throw 1.\n2. Return 2.", () => {
    expect run_command("text - --trace", input: "run go\nreturned 2\nreported 1") == printed(0, """
      Permitted: a run of the text reproduces the observation exactly.

      Its steps:
        step 1 of "go": Queue a microtask, throw 1.
        step 2 of "go": Return 2.
          line 2: returned 2
        step 1 of "go": Queue a microtask, throw 1.
          line 3: reported 1
      """)
  })
}

test "--trace shows what a ? in the last ending stood for" with scenarios {
  with_text("To go given n:\n  1. Call \"a\".\n  2. Throw [n + 5, \"x\"].\n", () => {
    seen = "run go with 1\ncall \"a\"\nthrew [?, \"x\"]\n"
    expect run_command("text - --trace", input: seen) == printed(0, """
      Permitted: a run of the text reproduces the observation exactly.

      Its steps:
        step 1 of "go": Call "a".
          line 2: call "a" returned undefined
        step 2 of "go": Throw [n + 5, "x"].
          line 3: threw [6, "x"]
      """)
  })
}

test "--trace shows a last ending just if it has a ?, whatever the verdict" with scenarios {
  (exit_code, queued) =
    each((0, "do nothing"), (1, `call "a"`), (3, "call 1"), (3, "while true, set n to n + 1"))
  with_text("To go given n:\n1. Queue a microtask, {queued}.\n2. Return n + 5.", () => {
    for ending in ["?", "6"] {
      result = run_command("text - --trace --budget 50", input: "run go with 1\nreturned {ending}")
      expect Int(result.exit_code) == exit_code
      expect result.stdout.contains("n + 5.\n    line 2: returned 6\n") == (ending == "?")
    }
  })
}
