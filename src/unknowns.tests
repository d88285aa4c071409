// What the command says about an observation that has a `?`.
import server/scenarios { run_command }
import ./main { printed, refused, with_text }

const fetch = """
  To fetch given url:
    1. Call "loadstart" with url, 0.
    2. Optionally, call "progress" with url, 512.
    3. Call "load" with url, [200, "OK"].
    4. Return 7.
  """

test "a ? stands for an argument, an item or a result" with scenarios {
  seen = """
    run fetch with "a.png"
    call "loadstart" with ?, ?
    call "load" with "a.png", [?, "OK"]
    returned ?
    """

  with_text(fetch, () => {
    expect run_command("text -", input: seen) == printed(0, """
      Permitted: a run of the text reproduces the observation exactly.

      Its choices:
        before line 3: skipped step 2 of "fetch": Optionally, call "progress" with url, 512.
      """)
  })
}

test "a ? stands for a callback's result, or a reported error" with scenarios {
  text = """
    To go:
      1. Note: is anyone listening?
      2. Queue a microtask, throw "AbortError".
      3. Call "ready".
    """

  seen = """
    run go
    call "ready" returned ?
    returned ?
    reported ?
    """

  with_text(text, () => {
    expect run_command("text -", input: seen) == printed(0, """
      Permitted: a run of the text reproduces the observation exactly.

      It made no choices.
      """)
  })
}

test "a ? doesn't make up for a missing argument" with scenarios {
  seen = """
    run fetch with "a.png"
    call "loadstart" with ?
    call "load" with ?, ?
    returned 7
    """

  with_text(fetch, () => {
    expect run_command("text -", input: seen) == printed(1, """
      Not permitted: no run of the text gets past line 2 of the observation.
        observed: call "loadstart" with ?
        expected: call "loadstart" with "a.png", 0

      The furthest attempt reproduced 0 of 2 callbacks, and reached
        step 1 of "fetch": Call "loadstart" with url, 0.

      It made no choices.
      """)
  })
}

test "a ? doesn't make up for a missing item" with scenarios {
  seen = """
    run fetch with "a.png"
    call "loadstart" with "a.png", 0
    call "progress" with ?, ?
    call "load" with ?, [?]
    returned 7
    """

  with_text(fetch, () => {
    expect run_command("text -", input: seen) == printed(1, """
      Not permitted: no run of the text gets past line 4 of the observation.
        observed: call "load" with ?, [?]
        expected: call "load" with "a.png", [200, "OK"]

      The furthest attempt reproduced 2 of 3 callbacks, and reached
        step 3 of "fetch": Call "load" with url, [200, "OK"].

      Its choices:
        before line 3: performed step 2 of "fetch": Optionally, call "progress" with url, 512.
      """)
  })
}

test "a ? doesn't make a return pass for an error" with scenarios {
  seen = """
    run fetch with "a.png"
    call "loadstart" with "a.png", 0
    call "load" with ?, ?
    threw ?
    """

  with_text(fetch, () => {
    expect run_command("text -", input: seen) == printed(1, """
      Not permitted: no run of the text gets past line 4 of the observation.
        observed: threw ?
        expected: returned 7

      The furthest attempt reproduced 2 of 2 callbacks, and reached
        step 4 of "fetch": Return 7.

      Its choices:
        before line 3: skipped step 2 of "fetch": Optionally, call "progress" with url, 512.
      """)
  })
}

test "a ? in quotes is an ordinary string" with scenarios {
  seen = """
    run fetch with "a.png"
    call "loadstart" with "?", ?
    returned 7
    """

  with_text(fetch, () => {
    expect run_command("text -", input: seen) == printed(1, """
      Not permitted: no run of the text gets past line 2 of the observation.
        observed: call "loadstart" with "?", ?
        expected: call "loadstart" with "a.png", 0

      The furthest attempt reproduced 0 of 1 callback, and reached
        step 1 of "fetch": Call "loadstart" with url, 0.

      It made no choices.
      """)
  })
}

test "a ? in the run line is refused" with scenarios {
  seen = """
    # The address was lost.
    run fetch with ?
    call "loadstart" with "a.png", 0
    call "load" with "a.png", [200, "OK"]
    returned 7
    """

  with_text(fetch, () => {
    expect run_command("text -", input: seen)
      == refused("-:2:16: `?` can't be used in the text, in the `run` line or as a callback's name")
  })
}

test "--trace shows the text's own value in place of a ?" with scenarios {
  text = """
    To fetch all given urls:
      1. For each url of urls:
        1. Queue a task on url:
          1. Call "progress" with url.
          2. Call "load" with url.
    """

  seen = """
    run fetch all with ["a", "b"]
    returned
    call "progress" with ?
    call "load" with "b"
    call "progress" with ?
    call "load" with ?
    """

  with_text(text, () => {
    expect run_command("text - --trace", input: seen) == printed(0, """
      Permitted: a run of the text reproduces the observation exactly.

      Its steps:
        step 1 of "fetch all": For each url of urls:
        step 1.1 of "fetch all": Queue a task on url:
        step 1.1 of "fetch all": Queue a task on url:
          line 2: returned undefined
          choice: ran the task on "b" from step 1.1 of "fetch all": Queue a task on url:
        step 1.1.1 of "fetch all": Call "progress" with url.
          line 3: call "progress" with "b" returned undefined
        step 1.1.2 of "fetch all": Call "load" with url.
          line 4: call "load" with "b" returned undefined
        step 1.1.1 of "fetch all": Call "progress" with url.
          line 5: call "progress" with "a" returned undefined
        step 1.1.2 of "fetch all": Call "load" with url.
          line 6: call "load" with "a" returned undefined
      """)
  })
}

test "a report shows a callback's ? as it's known by then, and no guess as a choice"
    with scenarios {
  text = """
    To go:
      1. Let x be the result of calling "get".
      2. Call "a" with x.
      3. If x is not 1, call "b" with x.
      4. Call "c" with [x].
    """

  seen = """
    run go
    call "get" returned ?
    call "a" with ?
    call "c" with ?
    returned
    """

  with_text(text, () => {
    expect run_command("text -", input: seen) == printed(0, """
      Permitted: a run of the text reproduces the observation exactly.

      It made no choices.
      """)

    expect run_command("text - --trace", input: seen) == printed(0, """
      Permitted: a run of the text reproduces the observation exactly.

      Its steps:
        step 1 of "go": Let x be the result of calling "get".
          line 2: call "get" returned ?
        step 2 of "go": Call "a" with x.
          line 3: call "a" with ? returned undefined
        step 3 of "go": If x is not 1, call "b" with x.
        step 4 of "go": Call "c" with [x].
          line 4: call "c" with [1] returned undefined
      """)
  })
}

test "a line that shows a sum of a ? settles the ? for later lines" with scenarios {
  text = """
    To read:
      1. Let size be the result of calling "read".
      2. Call "progress" with size + 1.
      3. Return size.
    """

  seen = """
    run read
    call "read" returned ?
    call "progress" with 6
    returned 6
    """

  with_text(text, () => {
    expect run_command("text -", input: seen) == printed(1, """
      Not permitted: no run of the text gets past line 4 of the observation.
        observed: returned 6
        expected: returned 5

      The furthest attempt reproduced 2 of 2 callbacks, and reached
        step 3 of "read": Return size.

      It made no choices.
      """)
  })
}

test "an error that wasn't recorded is expected at each Catch, and at none" with scenarios {
  text = """
    To load:
      1. Try, call "fetch".
      2. Catch "AbortError" as e, return e.
      3. Catch "TypeError", call "error".
      4. Call "done".
    """

  seen = """
    run load
    call "fetch" threw ?
    call "done"
    returned
    """

  with_text(text, () => {
    expect run_command("text -", input: seen) == printed(1, """
      Not permitted: no run of the text gets past line 3 of the observation.
        observed: call "done"
        expected: call "error"
              or: returned "AbortError"
              or: threw ?

      The furthest attempt reproduced 1 of 2 callbacks, and reached
        step 3 of "load": Catch "TypeError", call "error".

      It made no choices.
      """)
  })
}

test "the choices name a source that a ? turned out to differ from" with scenarios {
  text = """
    To fetch:
      1. Let source be the result of calling "source".
      2. Queue a task on source, call "first".
      3. Queue a task on "network", call "second".
      4. Return source.
    """

  seen = """
    run fetch
    call "source" returned ?
    returned "timer"
    call "second"
    call "first"
    """

  with_text(text, () => {
    expect run_command("text -", input: seen) == printed(0, """
      Permitted: a run of the text reproduces the observation exactly.

      Its choices:
        before line 4: ran the task on "network" from step 3 of "fetch": Queue a task on "network", call "second".
      """)
  })
}

test "expected lines that differ only in which ? they have are listed once" with scenarios {
  text = """
    To go:
      1. Let x be the result of calling "x".
      2. Let y be the result of calling "y".
      3. Optionally, return [x, 1].
      4. Return [y, 1].
    """

  seen = """
    run go
    call "x" returned ?
    call "y" returned ?
    threw "E"
    """

  with_text(text, () => {
    expect run_command("text -", input: seen) == printed(1, """
      Not permitted: no run of the text gets past line 4 of the observation.
        observed: threw "E"
        expected: returned [?, 1]

      The furthest attempt reproduced 2 of 2 callbacks, and reached
        step 4 of "go": Return [y, 1].

      Its choices:
        before line 4: skipped step 3 of "go": Optionally, return [x, 1].
      """)
  })
}

test "a ? that turns out too large to check is undecided, though every line matched"
    with scenarios {
  text = """
    To go:
      1. Let url be the result of calling "address".
      2. Let copies be [url{", url".repeat(99)}].
      3. Return url.
    """

  with_text(text, () => {
    seen = "run go\ncall \"address\" returned ?\nreturned \"{"x".repeat(2000)}\"\n"
    expect run_command("text - --budget 250", input: seen) == printed(3, """
      Undecided: the budget of 250 ran out. A larger --budget may settle it.

      The furthest attempt reproduced 1 of 1 callback, and reached
        step 3 of "go": Return url.

      It made no choices.
      """)
  })
}
