// A note grants nothing, wherever it stands.
import server/scenarios { run_command }
import ./main { printed, refused, with_text }

const dialog = """
  To close a dialog:
    1. Do one of:
      1. Note: User agents differ here.
      2. Call "cancel".
      3. Call "close".
  """

test "a note isn't an alternative" with scenarios {
  with_text(dialog, () => {
    expect run_command("text -", input: "run close a dialog\nreturned\n") == printed(1, """
      Not permitted: no run of the text gets past line 2 of the observation.
        observed: returned undefined
        expected: call "cancel"
              or: call "close"

      The furthest attempt reproduced 0 of 0 callbacks, and reached
        step 1.3 of "close a dialog": Call "close".

      Its choices:
        before line 2: picked step 1.3 of "close a dialog": Call "close".
      """)
  })
}

test "a text has to say that doing nothing is an alternative" with scenarios {
  with_text("{dialog}\n    4. Do nothing.", () => {
    expect run_command("text -", input: "run close a dialog\nreturned\n") == printed(0, """
      Permitted: a run of the text reproduces the observation exactly.

      Its choices:
        before line 2: picked step 1.4 of "close a dialog": Do nothing.
      """)
  })
}

test "a choice among nothing but notes is refused" with scenarios {
  with_text("To go:\n  1. Do one of:\n    1. Note: To be written.\n    2. Note: Really.", () => {
    expect run_command("text -", input: "run go\nreturned\n")
      == refused("text:2:16: expected an alternative below this, and a note isn't one")
  })
}

test "a note may stand before an Otherwise or a Catch, and has no turn in a group" with scenarios {
  text = """
    To submit given valid:
      1. If valid is false, return false.
      2. Note: The form is valid from here on.
      3. Otherwise:
        1. Try:
          1. In any order:
            1. Note: Engines disagree on this order.
            2. Call "formdata".
            3. Call "submit".
        2. Note: A listener may throw.
        3. Catch "A", return 1.
        4. Note: Or throw something else.
        5. Catch any error as e, return e.
    """

  with_text(text, () => {
    seen = "run submit with true\ncall \"submit\"\ncall \"formdata\" threw \"B\"\nreturned \"B\"\n"
    expect run_command("text -", input: seen) == printed(0, """
      Permitted: a run of the text reproduces the observation exactly.

      Its choices:
        before line 2: went next to step 3.1.1.3 of "submit": Call "submit".
      """)
  })
}
