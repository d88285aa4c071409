// These tests run the real main on a simulated machine, for each verdict and for unusable input.
// The tests of each subject run it by the same helpers.
import server/scenarios { CommandResult, run_command, write_file }

pub const commit = """
  To commit:
    1. Optionally, call "scroll".
    2. In either order:
      1. Call "input".
      2. Call "change".
    3. Return true.
  """

pub const swapped = "run commit\ncall \"change\"\n\ncall \"input\" returned 1\nreturned true\n"

pub fn with_text(text: Str, scene: fn()) {
  scenarios.run(main, autostart: false, () => {
    write_file("text", text)
    scene()
  })
}

pub fn printed(exit_code: u8, lines: Str) -> CommandResult {
  CommandResult { exit_code, stdout: "{lines}\n" }
}

pub fn refused(message: Str) -> CommandResult {
  CommandResult { exit_code: 2, stderr: "prose: {message}\n" }
}

test "a permitted observation is explained by its choices" with scenarios {
  with_text(commit, () => {
    expect run_command("text -", input: swapped) == printed(0, """
      Permitted: a run of the text reproduces the observation exactly.

      Its choices:
        before line 2: skipped step 1 of "commit": Optionally, call "scroll".
        before line 2: went next to step 2.2 of "commit": Call "change".
      """)
  })
}

test "an observation that isn't permitted gets the furthest step" with scenarios {
  with_text(commit, () => {
    expect run_command("text -", input: "run commit\ncall \"scroll\"\nthrew 1") == printed(1, """
      Not permitted: no run of the text gets past line 3 of the observation.
        observed: threw 1
        expected: call "change"
              or: call "input"

      The furthest attempt reproduced 1 of 1 callback, and reached
        step 2.2 of "commit": Call "change".

      Its choices:
        before line 2: performed step 1 of "commit": Optionally, call "scroll".
        before line 3: went next to step 2.2 of "commit": Call "change".
      """)
  })
}

test "running out of budget is undecided" with scenarios {
  with_text(commit, () => {
    expect run_command("text - --budget 1", input: swapped) == printed(3, """
      Undecided: the budget of 1 ran out. A larger --budget may settle it.

      The furthest attempt reproduced 0 of 2 callbacks, and reached
        step 1 of "commit": Optionally, call "scroll".

      It made no choices.
      """)
  })
}

test "a loop that counts on forever runs out of budget, at its own step" with scenarios {
  text = """
    To count:
      1. Call "start".
      2. Let n be 0.
      3. While true, set n to n + 1.
    """

  seen = """
    run count
    call "start"
    returned
    """

  with_text(text, () => {
    expect run_command("text -", input: seen) == printed(3, """
      Undecided: the budget of 1000000 ran out. A larger --budget may settle it.

      The furthest attempt reproduced 1 of 1 callback, and reached
        step 3 of "count": While true, set n to n + 1.

      It made no choices.
      """)
  })
}

test "a mistake in the text is undecided" with scenarios {
  with_text("To commit:\n1. Do one of:\n 1. Return.\n 2. Call 5.", () => {
    expect run_command("text -", input: swapped) == printed(3, """
      Undecided: the text has a mistake, so not every run could be tried: 5 isn't a string.

      The attempt that met it reproduced 0 of 2 callbacks, and reached
        step 1.2 of "commit": Call 5.

      Its choices:
        before line 2: picked step 1.2 of "commit": Call 5.
      """)
  })
}

test "unusable input is refused" with scenarios {
  with_text(commit, () => {
    write_file("bad", "To go:\n  1. Throw.")
    write_file("deep", "To go:\n1. {"Optionally, ".repeat(2000)}return.")
    expect run_command("bad -") == refused("bad:2:11: expected a value")
    expect run_command("deep -") == refused("deep: it nests over 1000 deep")
    expect run_command("text gone") == refused("gone: no such file or folder")
    expect run_command("text -") == refused("-:1:1: the observation is empty")
    expect run_command("text -", input: [255]) == refused("-: it isn't UTF-8")
    expect run_command("text -", input: "\nrun go\nreturned")
      == refused("-:2:1: the text has no algorithm named `go`")
    expect run_command("text - --budget -1", input: swapped).exit_code == 2
  })
}

const examples = embed "../examples/"
const readme: [u8] = embed "../README.md"

// Returns a text as README.md would show it.
fn indented(text: Str) -> Text {
  text.lines().map(line => if line.is_empty() { "\n" } else { "    {line}\n" }).join("")
}

test "the examples get the verdicts and reports that README.md shows" with scenarios {
  (text, seen, exit_code) = each(
    ("checkbox.steps", "swapped.seen", 0),
    ("checkbox.steps", "canceled.seen", 1),
    ("image.steps", "replaced.seen", 0),
    ("checkbox.steps", "holes.seen", 0),
  )

  scenarios.run(main, autostart: false, () => {
    for (name, contents) in examples {
      expect readme.contains(indented(contents.utf8_lossy()))
      write_file(name, contents)
    }

    result = run_command("{text} {seen}")
    expect Int(result.exit_code) == exit_code
    expect readme.contains(indented("$ tmp/prose examples/{text} examples/{seen}\n{result.stdout}"))
  })
}
