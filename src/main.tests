// These tests run the real main on a simulated machine, for each verdict and for unusable input.
// The tests of each subject run it by the same helpers.
import json
import server/scenarios { CommandResult, run_command, write_file }
import ./observation
import ./strings { String }

pub const commit = """
  To commit:
    1. Optionally, call "scroll".
    2. In either order:
      1. Call "input".
      2. Call "change".
    3. Return true.
  """

pub const swapped = "run commit\ncall \"change\"\n\ncall \"input\" returned 1\nreturned true\n"

pub fn with_text(text: Str, scene: fn()) {
  scenarios.run(main, autostart: false, () => {
    write_file("text", text)
    scene()
  })
}

pub fn printed(exit_code: u8, lines: Str) -> CommandResult {
  CommandResult { exit_code, stdout: "{lines}\n" }
}

pub fn refused(message: Str) -> CommandResult {
  CommandResult { exit_code: 2, stderr: "prose: {message}\n" }
}

test "a permitted observation is explained by its choices" with scenarios {
  with_text(commit, () => {
    expect run_command("text -", input: swapped) == printed(0, """
      Permitted: a run of the text reproduces the observation exactly.

      Its choices:
        before line 2: skipped step 1 of "commit": Optionally, call "scroll".
        before line 2: went next to step 2.2 of "commit": Call "change".
      """)
  })
}

test "an observation that isn't permitted gets the furthest step" with scenarios {
  with_text(commit, () => {
    expect run_command("text -", input: "run commit\ncall \"scroll\"\nthrew 1") == printed(1, """
      Not permitted: no run of the text gets past line 3 of the observation.
        observed: threw 1
        expected: call "change"
              or: call "input"

      The furthest attempt reproduced 1 of 1 callback, and reached
        step 2.2 of "commit": Call "change".

      Its choices:
        before line 2: performed step 1 of "commit": Optionally, call "scroll".
        before line 3: went next to step 2.2 of "commit": Call "change".
      """)
  })
}

test "running out of budget is undecided" with scenarios {
  with_text(commit, () => {
    expect run_command("text - --budget 1", input: swapped) == printed(3, """
      Undecided: the budget of 1 ran out. A larger --budget may settle it.

      The furthest attempt reproduced 0 of 2 callbacks, and reached
        step 1 of "commit": Optionally, call "scroll".

      It made no choices.
      """)
  })
}

test "a mistake in the text is undecided" with scenarios {
  with_text("To commit:\n1. Do one of:\n 1. Return.\n 2. Call 5.", () => {
    expect run_command("text -", input: swapped) == printed(3, """
      Undecided: the text has a mistake, so not every run could be tried: 5 isn't a string.

      The attempt that met it reproduced 0 of 2 callbacks, and reached
        step 1.2 of "commit": Call 5.

      Its choices:
        before line 2: picked step 1.2 of "commit": Call 5.
      """)
  })
}

test "unusable input is refused" with scenarios {
  with_text(commit, () => {
    write_file("bad", "To go:\n  1. Throw.")
    write_file("deep", "To go:\n1. {"Optionally, ".repeat(2000)}return.")
    expect run_command("bad -") == refused("bad:2:11: expected a value")
    expect run_command("deep -") == refused("deep: it nests over 1000 deep")
    expect run_command("text gone") == refused("gone: no such file or folder")
    expect run_command("text -") == refused("-:1:1: the observation is empty")
    expect run_command("text -", input: [255]) == refused("-: it isn't UTF-8")
    expect run_command("text -", input: "\nrun go\nreturned")
      == refused("-:2:1: the text has no algorithm named `go`")
    expect run_command("text - --budget -1", input: swapped).exit_code == 2
  })
}

test "a text that never ends permits nothing" with scenarios {
  with_text("To go:\n1. While true, note: spin", () => {
    expect run_command("text -", input: "run go\nreturned") == printed(1, """
      Not permitted: no run of the text gets past line 2 of the observation.
        observed: returned undefined
        expected: nothing more, since the text loops forever

      The furthest attempt reproduced 0 of 0 callbacks, and reached
        step 1 of "go": While true, note: spin

      It made no choices.
      """)
  })
}

test "a report shows the difference between characters that aren't safe to print" with scenarios {
  with_text("To go:\n1. Return \"\\u200e\".", () => {
    report = run_command("text -", input: "run go\nreturned \"\\u200f\"").stdout
    expect report.lines()[1..3]
      == [`  observed: returned "\u200f"`, `  expected: returned "\u200e"`]
  })
}

test "a report's strings read back as they were, whatever characters they have" with scenarios {
  characters = List.filled_by(0x110000, code => Char.of(u32(code))).filter_map(char => char)
  with_text("To go given x:\n1. Return [x].", () => {
    for chunk in characters.chunks(100_000) {
      string = chunk.map(char => "{char}").join("")
      quoted = json.quote(string)
      report = run_command("text -", input: "run go with {quoted}\ncall {quoted}\nreturned").stdout
      printed_lines = report.lines()[1..3].map(line => line.cut_text(": ").1 else "")
      read_back = observation.parse("run go\n{printed_lines.join("\n")}").observation
      expect read_back.events[0] is :call(call, _) and call.callback == :string(String(string))
      expect read_back.events[1] == :notice(:ending(:returned(:list([:string(String(string))]))))
    }
  })
}

const redirects: List<Int> = [0, 0, 1, 0, 0, 3, 0, 0, 0, 2, 0, 0]

// Checks the report on a page load, given the choices that redirect an address and that load it.
fn check_page_load(text: Str, redirecting: Str, loading: Str) {
  var seen = "run load with [1, 2, 3, 4, 5, 6, 7, 8, 9, 10, 11, 12]\n"
  var report = "Permitted: a run of the text reproduces the observation exactly.\n\nIts choices:"
  for index, count in redirects {
    seen.add("call \"load\" with {index + 1}, {count}\n")
    lead = "\n  before line {index + 2}:"
    report.add("{lead} {redirecting}".repeat(count) + "{lead} {loading}")
  }

  with_text(text, () => {
    expect run_command("text -", input: "{seen}returned\n") == printed(0, report)
  })
}

test "a page load is permitted, though each fetch may be redirected forever" with scenarios {
  text = """
    To load given urls:
      1. For each url of urls, run fetch with url, 0.

    To fetch given url, redirects:
      1. Optionally:
        1. Run fetch with url, redirects + 1.
        2. Return.
      2. Call "load" with url, redirects.
    """

  check_page_load(
    text,
    `performed step 1 of "fetch": Optionally:`,
    `skipped step 1 of "fetch": Optionally:`,
  )
}

test "a page load is permitted, though a silent loop may count on forever" with scenarios {
  text = """
    To load given urls:
      1. For each url of urls:
        1. Let tries be 0.
        2. While true:
          1. Do one of:
            1. Set tries to tries + 1.
            2. Break.
        3. Call "load" with url, tries.
    """

  check_page_load(
    text,
    `picked step 1.2.1.1 of "load": Set tries to tries + 1.`,
    `picked step 1.2.1.2 of "load": Break.`,
  )
}

const convert = """
  To convert given s:
    1. Call "before" with s.
    2. If s is "\\uD83D", return "\\ufffd".
    3. Return s.
  """

test "both files may have half of a surrogate pair, in either case" with scenarios {
  with_text(convert, () => {
    seen = [`run convert with "\ud83d"`, `call "before" with "\uD83d"`, `returned "\ufffd"`]
    expect run_command("text -", input: seen.join("\n")) == printed(0, """
      Permitted: a run of the text reproduces the observation exactly.

      It made no choices.
      """)
  })
}

test "a report shows the difference between two halves" with scenarios {
  with_text(convert, () => {
    seen = [`run convert with "\ud83d\ude00\uDC00"`, `call "before" with "😀\udc01"`, "returned"]
    expect run_command("text -", input: seen.join("\n")) == printed(1, """
      Not permitted: no run of the text gets past line 2 of the observation.
        observed: call "before" with "😀\\udc01"
        expected: call "before" with "😀\\udc00"

      The furthest attempt reproduced 0 of 1 callback, and reached
        step 1 of "convert": Call "before" with s.

      It made no choices.
      """)
  })
}

test "a half that isn't escaped is refused, since it isn't UTF-8" with scenarios {
  half: List<u8> = [0xed, 0xa0, 0xbd]
  with_text(convert, () => {
    write_file("bad", concat(["To go:\n1. Return \"", half, "\"."]))
    expect run_command("bad -", input: "run go\nreturned") == refused("bad: it isn't UTF-8 text")
    expect run_command("text -", input: concat(["run convert with \"", half, "\"\nreturned"]))
      == refused("-: it isn't UTF-8")
  })
}

test "a microtask that always queues another permits nothing" with scenarios {
  with_text("To go:\n1. Queue a microtask, run go.", () => {
    expect run_command("text -", input: "run go\nreturned").stdout.lines()[..3] == [
      "Not permitted: no run of the text stops where the observation does.",
      "  observed: nothing more",
      "  expected: nothing more, since the text loops forever",
    ]
  })
}

const hidden_break =
  "holds a character that may look like a line break, so end the line with LF or CR LF"

test "a comment that could swallow a logged call is refused" with scenarios {
  with_text("To go:\n  1. Call \"a\".\n", () => {
    expect run_command("text -", input: "run go\ncall \"a\" # first\u{2028}call \"b\"\nreturned\n")
      == refused("-:2:1: this comment {hidden_break}")
  })
}

test "a note that could swallow a step is refused" with scenarios {
  with_text("To go:\n  1. Call \"a\".\n  2. Note: see \"below\u{2029}  3. Call \"b\".\n", () => {
    expect run_command("text -", input: "run go\ncall \"a\"\nreturned\n")
      == refused("text:3:1: this note {hidden_break}")
  })
}

test "a string may hold what a comment can't" with scenarios {
  with_text("To go:\n  1. Call \"a\" with \"#x\u{2028}y\". # A string may hold one.\n", () => {
    seen = "run go\ncall \"a\" with \"#x\u{2028}y\" # So may this.\nreturned\n"
    expect run_command("text -", input: seen) == printed(0, """
      Permitted: a run of the text reproduces the observation exactly.

      It made no choices.
      """)
  })
}

test "a refusal shows the difference that an invisible character makes" with scenarios {
  with_text("To show the time:\n  1. Call \"show\" with \"9:41 AM\", \"ok\".\n", () => {
    seen = "run show the time\ncall \"show\" with \"9:41\u{202f}AM\", \"\\uFEFFok\"\nreturned\n"
    expect run_command("text -", input: seen) == printed(1, """
      Not permitted: no run of the text gets past line 2 of the observation.
        observed: call "show" with "9:41\\u202fAM", "\\ufeffok"
        expected: call "show" with "9:41 AM", "ok"

      The furthest attempt reproduced 0 of 1 callback, and reached
        step 1 of "show the time": Call "show" with "9:41 AM", "ok".

      It made no choices.
      """)
  })
}

test "a trace escapes invisible characters in values and names, and not in a step" with scenarios {
  step = "For each x of xs in any order, call x with \"é😀\u{a0}\"."
  seen = """
    run go with ["a\u{ad}", "b\\u200b"]
    call "b\u{200b}" with ?
    call "a\\u00ad" with "é😀\\u00a0"
    returned
    """

  with_text("To go given xs:\n  1. {step}\n", () => {
    expect run_command("text - --trace", input: seen) == printed(0, """
      Permitted: a run of the text reproduces the observation exactly.

      Its steps:
        step 1 of "go": {step}
          choice: went next to "b\\u200b" in step 1 of "go": {step}
          line 2: call "b\\u200b" with "é😀\\u00a0" returned undefined
          line 3: call "a\\u00ad" with "é😀\\u00a0" returned undefined
      """)
  })
}

test "a loop that counts on forever runs out of budget, at its own step" with scenarios {
  text = """
    To count:
      1. Call "start".
      2. Let n be 0.
      3. While true, set n to n + 1.
    """

  seen = """
    run count
    call "start"
    returned
    """

  with_text(text, () => {
    expect run_command("text -", input: seen) == printed(3, """
      Undecided: the budget of 1000000 ran out. A larger --budget may settle it.

      The furthest attempt reproduced 1 of 1 callback, and reached
        step 3 of "count": While true, set n to n + 1.

      It made no choices.
      """)
  })
}

test "a comment or a note may hold a form feed" with scenarios {
  text = """
    To go:
      1. Note: one page\u{c}and the next.
      2. Call "a".
    """

  seen = """
    run go
    call "a" # one page\u{c}and the next
    returned
    """

  with_text(text, () => {
    expect run_command("text -", input: seen) == printed(0, """
      Permitted: a run of the text reproduces the observation exactly.

      It made no choices.
      """)
  })
}

const examples = embed "../examples/"

test "the examples get the verdicts that README.md shows" with scenarios {
  scenarios.run(main, autostart: false, () => {
    for (name, contents) in examples { write_file(name, contents) }
    expect run_command("checkbox.steps swapped.seen").exit_code == 0
    expect run_command("checkbox.steps canceled.seen").exit_code == 1
    expect run_command("image.steps replaced.seen").exit_code == 0
    expect run_command("checkbox.steps holes.seen").exit_code == 0
  })
}
