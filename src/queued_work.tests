// What the command says about tasks and microtasks.
import server/scenarios { run_command }
import ./main { printed, refused, with_text }

const image = """
  To load an image given url:
    1. Queue a task on "timer", call "timeout".
    2. Queue a task on "network":
      1. Call "load" with url.
      2. Queue a microtask, call "then".
    3. Queue a task on "network", call "loadend".
    4. Queue a microtask, call "mutation".
    5. Set url to "other.png".
    6. Return true.
  """

test "the choices say which source's task ran" with scenarios {
  seen = """
    run load an image with "a.png"
    returned true
    call "mutation"
    call "load" with "a.png"
    call "then"
    call "timeout"
    call "loadend"
    """

  with_text(image, () => {
    expect run_command("text -", input: seen) == printed(0, """
      Permitted: a run of the text reproduces the observation exactly.

      Its choices:
        before line 4: ran the task on "network" from step 2 of "load an image": Queue a task on "network":
        before line 6: ran the task on "timer" from step 1 of "load an image": Queue a task on "timer", call "timeout".
      """)
  })
}

test "no task comes between a task and its microtasks" with scenarios {
  seen = """
    run load an image with "a.png"
    returned true
    call "mutation"
    call "load" with "a.png"
    call "timeout"
    call "then"
    call "loadend"
    """

  with_text(image, () => {
    expect run_command("text -", input: seen) == printed(1, """
      Not permitted: no run of the text gets past line 5 of the observation.
        observed: call "timeout"
        expected: call "then"

      The furthest attempt reproduced 2 of 5 callbacks, and reached
        step 2.2 of "load an image": Queue a microtask, call "then".

      Its choices:
        before line 4: ran the task on "network" from step 2 of "load an image": Queue a task on "network":
      """)
  })
}

test "a run ends only when nothing is queued" with scenarios {
  seen = """
    run load an image with "a.png"
    returned true
    call "mutation"
    call "load" with "a.png"
    call "then"
    """

  with_text(image, () => {
    expect run_command("text -", input: seen) == printed(1, """
      Not permitted: no run of the text stops where the observation does.
        observed: nothing more
        expected: call "loadend"
              or: call "timeout"

      The furthest attempt reproduced 3 of 3 callbacks, and reached
        step 3 of "load an image": Queue a task on "network", call "loadend".

      Its choices:
        before line 4: ran the task on "network" from step 2 of "load an image": Queue a task on "network":
        after line 5: ran the task on "network" from step 3 of "load an image": Queue a task on "network", call "loadend".
      """)
  })
}

test "each task has its own source and variables" with scenarios {
  text = """
    To fetch all given urls:
      1. For each url of urls:
        1. Queue a task on url, call "progress" with url.
        2. Queue a task on url, call "load" with url.
    """

  seen = """
    run fetch all with ["a", "b"]
    returned
    call "progress" with "b"
    call "progress" with "a"
    call "load" with "b"
    call "load" with "a"
    """

  with_text(text, () => {
    expect run_command("text -", input: seen) == printed(0, """
      Permitted: a run of the text reproduces the observation exactly.

      Its choices:
        before line 3: ran the task on "b" from step 1.1 of "fetch all": Queue a task on url, call "progress" with url.
        before line 4: ran the task on "a" from step 1.1 of "fetch all": Queue a task on url, call "progress" with url.
        before line 5: ran the task on "b" from step 1.2 of "fetch all": Queue a task on url, call "load" with url.
      """)
  })
}

test "one task can cancel another" with scenarios {
  text = """
    Shared latest is 0.

    To toggle given states:
      1. For each state of states, run notify with state.

    To notify given state:
      1. Set latest to latest + 1.
      2. Let mine be latest.
      3. Queue a task on "dom":
        1. If mine is not latest, abort these steps.
        2. Call "toggle" with state, latest.
    """

  seen = """
    run toggle with ["open", "closed"]
    returned
    call "toggle" with "closed", 2
    call "toggle" with "open", 2
    """

  with_text(text, () => {
    expect run_command("text -", input: seen) == printed(1, """
      Not permitted: no run of the text gets past line 4 of the observation.
        observed: call "toggle" with "open", 2
        expected: nothing more

      The furthest attempt reproduced 1 of 2 callbacks, and reached
        step 3.2 of "notify": Call "toggle" with state, latest.

      It made no choices.
      """)
  })
}

test "a run that ends before the observation does expects nothing more" with scenarios {
  text = "To go:\n1. Optionally, call \"a\".\n2. Run inner.\nTo inner:\n1. Throw 1."
  (line, callbacks) = each((`call "a"`, "1 callback"), ("reported 1", "0 callbacks"))
  with_text(text, () => {
    expect run_command("text - --trace", input: "run go\nthrew 1\n{line}") == printed(1, """
      Not permitted: no run of the text gets past line 3 of the observation.
        observed: {line}
        expected: nothing more

      The furthest attempt reproduced 0 of {callbacks}, and reached
        step 1 of "inner": Throw 1.
        within step 2 of "go": Run inner.

      Its steps:
        step 1 of "go": Optionally, call "a".
          choice: skipped step 1 of "go": Optionally, call "a".
        step 2 of "go": Run inner.
        step 1 of "inner": Throw 1.
          line 2: threw 1
      """)
  })
}

test "a run that goes on past the observation's last line is refused" with scenarios {
  text = """
    To go:
      1. Run schedule.
    To schedule:
      1. Queue a microtask, run react.
    To react:
      1. Do one of:
        1. Call "a".
        2. Throw 1.
    """

  with_text(text, () => {
    expect run_command("text -", input: "run go\n\nreturned\n# That's all.\n") == printed(1, """
      Not permitted: no run of the text stops where the observation does.
        observed: nothing more
        expected: call "a"
              or: reported 1

      The furthest attempt reproduced 0 of 0 callbacks, and reached
        step 1.2 of "react": Throw 1.
        within step 1 of "schedule": Queue a microtask, run react.

      Its choices:
        after line 3: picked step 1.2 of "react": Throw 1.
      """)
  })
}

test "a microtask's error is reported, and skips only its own steps" with scenarios {
  text = """
    To dispatch:
      1. Queue a task on "dom", call "later".
      2. Queue a microtask:
        1. Call "first".
        2. Call "skipped".
      3. Queue a microtask, call "second".
      4. Try, perform a microtask checkpoint.
      5. Catch any error, call "caught".
      6. Throw "AbortError".
    """

  seen = """
    run dispatch
    call "first" threw "TypeError"
    reported "TypeError"
    call "second"
    threw "AbortError"
    call "later"
    """

  with_text(text, () => {
    expect run_command("text -", input: seen) == printed(0, """
      Permitted: a run of the text reproduces the observation exactly.

      It made no choices.
      """)
  })
}

test "a reported error has to be the one that was thrown" with scenarios {
  text = """
    To go:
      1. Queue a microtask:
        1. Queue a microtask, call "c".
        2. Perform a microtask checkpoint.
        3. Call "a".
        4. Return 1.
      2. Queue a microtask, call "b".
      3. Queue a task on "dom", throw "E".
    """

  seen = """
    run go
    returned
    call "a"
    call "b"
    call "c"
    reported "F"
    """

  with_text(text, () => {
    expect run_command("text -", input: seen) == printed(1, """
      Not permitted: no run of the text gets past line 6 of the observation.
        observed: reported "F"
        expected: reported "E"

      The furthest attempt reproduced 3 of 3 callbacks, and reached
        step 3 of "go": Queue a task on "dom", throw "E".

      It made no choices.
      """)
  })
}

test "an error at a checkpoint doesn't end the run, though nothing else is queued" with scenarios {
  text = "To go:\n1. Queue a microtask, throw 1.\n2. Perform a microtask checkpoint."
  with_text(text, () => {
    expect run_command("text -", input: "run go\nreported 1\nreturned").exit_code == 0
    expect run_command("text -", input: "run go\nreported 1\nthrew 1") == printed(1, """
      Not permitted: no run of the text gets past line 3 of the observation.
        observed: threw 1
        expected: returned undefined

      The furthest attempt reproduced 0 of 0 callbacks, and reached
        step 2 of "go": Perform a microtask checkpoint.

      It made no choices.
      """)
  })
}

test "a mistake in queued steps is neither caught nor reported" with scenarios {
  text = """
    To go:
      1. Queue a microtask:
        1. Try, run add with "2".
        2. Catch any error, call "caught".

    To add given n:
      1. Return n + 1.
    """

  seen = """
    run go
    returned
    call "caught"
    """

  with_text(text, () => {
    expect run_command("text -", input: seen) == printed(3, """
      Undecided: the text has a mistake, so not every run could be tried: "2" isn't a number.

      The attempt that met it reproduced 0 of 1 callback, and reached
        step 1 of "add": Return n + 1.
        within step 1.1 of "go": Try, run add with "2".

      It made no choices.
      """)
  })
}

test "a Break for a loop outside queued steps is refused" with scenarios {
  text = """
    To go given items:
      1. For each item of items:
        1. Queue a microtask:
          1. If item is 2, break.
    """

  seen = """
    run go with [1, 2]
    returned
    """

  with_text(text, () => {
    expect run_command("text -", input: seen)
      == refused("text:4:24: this step has to be inside a loop of the queued steps")
  })
}
