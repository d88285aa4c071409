// Wherever a text may go on silently forever, a run that doesn't has to be found, however often the
// text offers that and whichever alternative comes first. A run that never ends permits nothing.
import random
import server/scenarios { run_command }
import ./helpers { trial_of }
import ./main { printed, with_text }
import ./search { Verdict, decide }

// How a fetch may be redirected, and when the observation gives that away.
type Shape =
  | recursion
  | counting_loop
  | unwinding      // Each redirect loads too, so a wrong run matches for a while.
  | told_later     // The count comes in a second call, after another choice.
  | told_at_end    // Only the total is seen.
  | unseen_choice  // Ever more different runs match.

fn text_for(shape: Shape, is_redirect_first: Bool) -> Text {
  (redirect, stop) = match shape {
    :recursion => ("Run fetch with url, n + 1", `Call "load" with url, n`)
    :unwinding => ("Run fetch with url, n + 1", "Do nothing")
    else => ("Set n to n + 1", "Break")
  }

  (first, second) = if is_redirect_first { (redirect, stop) } else { (stop, redirect) }
  choice = "do one of:\n    1. {first}.\n    2. {second}."
  if shape is :recursion | :unwinding {
    ending = if shape is :unwinding { `2. Call "load" with url.` } else { "" }
    return """
      To go given urls:
        1. For each url of urls, run fetch with url, 0.
      To fetch given url, n:
        1. {choice}
        {ending}
      """
  }

  loading = match shape {
    :told_later => `Call "load" with url.; 4. Optionally, call "progress".; 5. Call "end" with n.`
    :told_at_end => `Call "load" with url.; 4. Set total to total + n.`
    :unseen_choice => `Optionally, set unseen to unseen + at.; 4. Call "load" with url, n.`
    else => `Call "load" with url, n.`
  }

  """
    To go given urls:
     1. Let total be 0.
     2. Let unseen be 0.
     3. Let at be 0.
     4. For each url of urls:
      0. Set at to at + 1.
      1. Let n be 0.
      2. While true, {choice}
      3. {loading.replace("; ", "\n  ")}
     5. If total is not 0, return total.
    """
}

// The lines that are observed for one address.
fn calls_for(shape: Shape, url: Str, redirects: Int) -> Text {
  load = "call \"load\" with {url}"
  match shape {
    :recursion | :counting_loop | :unseen_choice => "{load}, {redirects}; "
    :unwinding => "{load}; ".repeat(redirects + 1)
    :told_later => "{load}; call \"end\" with {redirects}; "
    :told_at_end => "{load}; "
  }
}

// Judges a load at the default budget, given how often each address was redirected.
fn judge(shape: Shape, is_redirect_first: Bool, redirects: [Int], extra: Str = "") -> Verdict {
  urls = List.filled_by(redirects.size, index => "\"https://example.test/assets/{index}.png\"")
  var observed = "run go with [{urls.join(", ")}]; "
  for index, url in urls { observed.add(calls_for(shape, url, redirects[index])) }
  total = redirects.sum()
  ending = if shape is :told_at_end and total > 0 { "returned {total}" } else { "returned" }
  decide(trial_of(text_for(shape, is_redirect_first), observed + extra + ending), 1_000_000)
}

test "100 addresses are permitted at the default budget, with up to three redirects each" {
  set_time_limit(120s)
  (shape, is_redirect_first) = (each(Shape.all), each(true, false))
  var rng = random.new(1)
  for (least, most) in [(0, 0), (3, 3), (0, 1), (0, 3), (0, 3)] {
    redirects = List.filled_by(100, _ => rng.between(least, most))
    expect judge(shape, is_redirect_first, redirects) is :permitted(_)
  }
}

test "an endless search with no match stays undecided" {
  set_time_limit(120s)
  expect judge(each(Shape.all), each(true, false), [0, 3, 1], `call "other"; `) is :out_of_budget(_)
}

test "countless wrong runs that match each callback don't hide one that starts elsewhere" {
  text = """
    To go:
      1. Let log be [].
      2. Optionally, while true:
        1. For each x of [{"1, ".repeat(each(0, 20))}1], optionally, do nothing.
        2. Optionally, append 1 to log.
        3. Append 2 to log.
        4. Call "a".
      3. For each x of [1, 2, 3], optionally, throw x.
      4. For each x of [{"1, ".repeat(39)}1], call "a".
    """

  observed = "run go; {`call "a"; `.repeat(40)}returned"
  expect decide(trial_of(text, observed), 100_000) is :permitted(_)
}

const redirect_counts: List<Int> = [0, 0, 1, 0, 0, 3, 0, 0, 0, 2, 0, 0]

// Checks the report on a page load, given the choices that redirect an address and that load it.
fn check_page_load(text: Str, redirecting: Str, loading: Str) {
  var seen = "run load with [1, 2, 3, 4, 5, 6, 7, 8, 9, 10, 11, 12]\n"
  var report = "Permitted: a run of the text reproduces the observation exactly.\n\nIts choices:"
  for index, count in redirect_counts {
    seen.add("call \"load\" with {index + 1}, {count}\n")
    lead = "\n  before line {index + 2}:"
    report.add("{lead} {redirecting}".repeat(count) + "{lead} {loading}")
  }

  with_text(text, () => {
    expect run_command("text -", input: "{seen}returned\n") == printed(0, report)
  })
}

test "a page load is permitted, though each fetch may be redirected forever" with scenarios {
  text = """
    To load given urls:
      1. For each url of urls, run fetch with url, 0.

    To fetch given url, redirects:
      1. Optionally:
        1. Run fetch with url, redirects + 1.
        2. Return.
      2. Call "load" with url, redirects.
    """

  check_page_load(
    text,
    `performed step 1 of "fetch": Optionally:`,
    `skipped step 1 of "fetch": Optionally:`,
  )
}

test "a page load is permitted, though a silent loop may count on forever" with scenarios {
  text = """
    To load given urls:
      1. For each url of urls:
        1. Let tries be 0.
        2. While true:
          1. Do one of:
            1. Set tries to tries + 1.
            2. Break.
        3. Call "load" with url, tries.
    """

  check_page_load(
    text,
    `picked step 1.2.1.1 of "load": Set tries to tries + 1.`,
    `picked step 1.2.1.2 of "load": Break.`,
  )
}

test "a text that never ends permits nothing" with scenarios {
  with_text("To go:\n1. While true, note: spin", () => {
    expect run_command("text -", input: "run go\nreturned") == printed(1, """
      Not permitted: no run of the text gets past line 2 of the observation.
        observed: returned undefined
        expected: nothing more, since the text loops forever

      The furthest attempt reproduced 0 of 0 callbacks, and reached
        step 1 of "go": While true, note: spin

      It made no choices.
      """)
  })
}

test "a microtask that always queues another permits nothing" with scenarios {
  with_text("To go:\n1. Queue a microtask, run go.", () => {
    expect run_command("text -", input: "run go\nreturned").stdout.lines()[..3] == [
      "Not permitted: no run of the text stops where the observation does.",
      "  observed: nothing more",
      "  expected: nothing more, since the text loops forever",
    ]
  })
}
