import ./helpers { trial_of }

// Tries every branch, and returns the choices and the stop of each attempt that came to an end.
fn ends(text: Str, observed: Str, preference: Preference) -> List<Text> {
  trial = trial_of(text, observed)
  var frontier = Frontier(Attempt.first(trial)), found = List<Text>()
  while frontier.next(preference) is some(branch) {
    leg = frontier.attempts.key_at(branch.fork).follow(trial, branch.option, 1000)
    if leg.stop is :paused {
      frontier.add(leg.attempt, branch)
    } else {
      found.push("{frontier.choices(branch)} {leg.stop.name}")
    }
  }

  found
}

test "each branch is handed out once, in the preferred order" {
  text = """
    To go:
      1. Do one of:
        1. Optionally, call "a".
        2. Call 7.
    """

  observed = `run go; call "a"; returned`
  expect ends(text, observed, :leader) == ["[0, 0] reproduced", "[0, 1] diverged", "[1] mistaken"]
  expect ends(text, observed, :oldest) == ["[1] mistaken", "[0, 0] reproduced", "[0, 1] diverged"]
}

test "attempts that come to the same state go on as one" {
  text = "To go:\n1. Optionally, note: nothing.\n2. Optionally, return 1."
  expect ends(text, "run go; returned", each(Preference.all))
    == ["[0, 0] diverged", "[0, 1] reproduced"]
}

test "a pause in a long run isn't a choice" {
  notes = List.filled_by(300, index => "{index}. Note: nothing.\n").join("")
  expect ends("To go:\n{notes}300. Optionally, return 1.", "run go; returned", :leader)
    == ["[0] diverged", "[1] reproduced"]
}
