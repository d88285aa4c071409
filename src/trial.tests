import ./helpers { trial_of }
import ./standard { BadReference }

const text = """
  To ask given x:
    1. Optionally, call "a" with x.
    2. Let answer be the result of calling "b".
    3. Return answer.
  """

test "only the right choices reproduce an observation" {
  trial = trial_of(text, `run ask with 1; call "a" with 1; call "b" returned 5; returned 5`)
  expect trial.is_reproduced_by([0])
  expect not trial.is_reproduced_by([1]) and not trial.is_reproduced_by([])
}

test "a run that differs in any way doesn't reproduce an observation" {
  observed = each(
    `call "a" with 2; call "b" returned 5; returned 5`,
    `call "a" with "1"; call "b" returned 5; returned 5`,
    `call "a" with 1, undefined; call "b" returned 5; returned 5`,
    `call "A" with 1; call "b" returned 5; returned 5`,
    `call "b" returned 5; call "a" with 1 returned 5; returned 5`,
    `call "a" with 1; returned`,
    `call "a" with 1; returned 5; call "b" returned 5`,
    `call "a" with 1; call "b" returned 5; returned 5; call "b"`,
    `call "a" with 1; call "b" returned 5; reported 5; returned 5`,
    `call "a" with 1; call "b" returned 5; call "b"; returned 5`,
    `call "a" with 1; call "b" returned 5; returned 6`,
    `call "a" with 1; call "b" returned 5; threw 5`,
    `call "a" with 1 threw 5; call "b" returned 5; threw 5`,
  )

  expect not trial_of(text, "run ask with 1; {observed}").is_reproduced_by([each(0, 1)])
}

test "a ? stands for any one value, and each is on its own" {
  observed = "run ask with {each("1", "undefined", "[]", "[1, 2]")}"
  expect trial_of(text, "{observed}; call \"a\" with ?; call \"b\"; returned ?")
    .is_reproduced_by([0])
}

test "a ? makes up for no other difference" {
  observed = each(
    `call "a" with ?, ?; call "b"; returned ?`,
    `call "a" with [?]; call "b"; returned ?`,
    `call "a" with [?, ?, ?]; call "b"; returned ?`,
    `call "a" with [?, 1]; call "b"; returned ?`,
    `call "a" with ?; call "b" with ?; returned ?`,
    `call "a" with ?; call "b"; returned [?]`,
    `call "a" with ?; call "b"; threw ?`,
    `call "a" with ?; call "b" threw 1; returned ?`,
    `call "a" with ?; call "b" threw 1; reported ?; threw ?`,
    `call "a" with ?; call "b"; returned ?; reported ?`,
    `call "a" with ?; returned ?`,
  )

  expect not trial_of(text, "run ask with [1, 2]; {observed}").is_reproduced_by([each(0, 1)])
}

test "a run that meets a mistake doesn't reproduce an observation" {
  trial = trial_of("To go:\n1. Try, call 5.\n2. Catch any error, return.", "run go; returned")
  expect not trial.is_reproduced_by([])
}

test "an observation has to start an algorithm of the text" {
  expect trial_of(text, "run tell; returned") fails BadReference {
    message: "the text has no algorithm named `tell`",
  }

  expect trial_of(text, "run ask; returned") fails BadReference {
    message: "`ask` takes 1 argument, not 0",
  }
}
