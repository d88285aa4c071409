// The order in which queued steps run, and what they see.

test "microtasks run oldest first, once the algorithm has ended in any way" {
  (step, ending) = each(
    ("Do nothing", "returned undefined"),
    ("Return 1", "returned 1"),
    ("Throw 1", "threw 1"),
    (`Call "bad"`, `bad; threw "bad"`),
  )

  text = """
    To go:
      1. Queue a microtask:
        1. Queue a microtask, call "c".
        2. Call "a".
      2. Queue a microtask, call "b".
      3. {step}.
    """

  expect play(text) == "{ending}; a; b; c"
}

test "queued steps have their own copy of the variables, as they were, but not of shared ones" {
  text = """
    Shared latest is 0.
    To go:
      1. Let log be [].
      2. For each n of [1, 2]:
        1. Set latest to n.
        2. Queue a microtask:
          1. Append n to log.
          2. Call "a" with log, latest.
          3. Set latest to 7.
      3. Append 3 to log.
    """

  expect play(text) == "returned undefined; a [1] 2; a [2] 7"
  expect play("To go:\n1. Queue a microtask, let x be 1.\n2. Queue a microtask, throw x.")
    == "returned undefined; step 2: `x` has no value yet"
}

test "an exit leaves only the queued steps, and its value is dropped" {
  text = """
    To go:
      1. Let x be the result of running schedule.
      2. Queue a microtask, call "b" with x.
    To schedule:
      1. Queue a microtask:
        1. Let y be the result of running answer.
        2. Call "a" with y.
        3. {each("Return 1", "Return", "Abort these steps")}.
        4. Call "skipped".
      2. Return 2.
    To answer:
      1. Return 3.
    """

  expect play(text) == "returned undefined; a 3; b 2"
}

test "an error that queued steps don't catch is reported, and other work goes on" {
  text = """
    To go:
      1. Try:
        1. Queue a microtask:
          1. Queue a microtask, call "c".
          2. Try, call "bad".
          3. Catch any error as error, run fail with error.
          4. Call "skipped".
      2. Catch any error, call "caught".
      3. Queue a microtask, call "b".
    To fail given error:
      1. Throw [error].
    """

  expect play(text) == `returned undefined; bad; reported ["bad"]; b; c`
}

test "a checkpoint runs every microtask at once, and then its own steps go on as they were" {
  text = """
    Shared count is 0.
    To go:
      1. For each x of [1, 2]:
        1. Run flush with x + 10.
        2. Call "after" with x, count.
    To flush given x:
      1. Perform a microtask checkpoint.
      2. Queue a microtask:
        1. Set x to 0.
        2. Queue a microtask, set count to count + 1.
        3. Return.
      3. Perform a microtask checkpoint.
      4. Call "flushed" with x.
    """

  expect play(text) == "flushed 11; after 1 1; flushed 12; after 2 2; returned undefined"
}

test "a checkpoint does nothing while a microtask is running, even in another algorithm" {
  (step, story) = each(
    ("Do nothing", "returned undefined; a; b"),
    ("Perform a microtask checkpoint", "a; b; returned undefined"),
  )

  text = """
    To go:
      1. Queue a microtask, run flush.
      2. Queue a microtask, call "b".
      3. {step}.
    To flush:
      1. Perform a microtask checkpoint.
      2. Call "a".
    """

  expect play(text) == story
}

test "a Try around a checkpoint catches no microtask's error, and is still in force after it" {
  text = """
    To go:
      1. Try:
        1. Queue a microtask, throw 1.
        2. Perform a microtask checkpoint.
        3. Throw 2.
      2. Catch any error as error, return error.
    """

  expect play(text) == "reported 1; returned 2"
}

test "two sources with two tasks each allow six orders" {
  text = """
    To go:
      1. For each n of [1, 2], for each source of ["b", "a"], queue a task on source, call source with n.
    """

  (choices, order) = each(
    ("00", "a 1; a 2; b 1; b 2"),
    ("010", "a 1; b 1; a 2; b 2"),
    ("011", "a 1; b 1; b 2; a 2"),
    ("100", "b 1; a 1; a 2; b 2"),
    ("101", "b 1; a 1; b 2; a 2"),
    ("11", "b 1; b 2; a 1; a 2"),
  )

  expect play(text, choices.bytes.map(digit => Size(digit - '0'))) == "returned undefined; {order}"
}

test "a checkpoint follows each task, however it ends, and a task may hold one" {
  (step, story) = each(
    ("Do nothing", "rest; micro"),
    ("Return 1", "micro"),
    ("Throw 1", "reported 1; micro"),
    ("Perform a microtask checkpoint", "micro; rest"),
  )

  text = """
    To go:
      1. Queue a task on "a":
        1. Queue a task on "a", call "third".
        2. Queue a microtask, call "micro".
        3. {step}.
        4. Call "rest".
      2. Queue a task on "a", call "second".
      3. Perform a microtask checkpoint.
    """

  expect play(text) == "returned undefined; {story}; second; third"
}

test "a source has to be a string" {
  expect play("To go:\n1. Try, queue a task on 5, return.\n2. Catch any error, return.")
    == "step 1: 5 isn't a string"
}
