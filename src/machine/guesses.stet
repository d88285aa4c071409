// Keeps track of what a run has assumed about `?`s, and forgets those that it no longer uses.
part of machine

// Work that has a doubt hasn't changed anything yet, so it can be tried again after the guess.
fn Machine.pause_to_guess(edit self, take doubt: Doubt, take retry: Frame) {
  @frames.push(retry)
  @status = :choosing(:guess(doubt.options))
}

fn Machine.assume(edit self, assumption: Assumption) {
  known = @variables.known.assuming(assumption) else {
    @status = :choosing(:guess([]))
    return
  }

  // No step runs until it's sure that some values meet all that's been assumed.
  if known.crowded() is some(hole) {
    @status = :choosing(:guess(trying_each(known, hole).options))
  }

  @variables.known = Frozen.of(known)
}

// Returns what's known, without the holes that nothing in the machine depends on any more.
fn Machine.still_known(self) -> Knowledge {
  var holes = Set<Hole>()
  @each_value(value => @variables.known.add_dependencies(value, edit holes))
  @variables.known.keeping(holes)
}

// Visits each value that may have come from a callback.
fn Machine.each_value(self, visit: fn(Value)) {
  match @status {
    :choosing(:item_order(_, items)) => for item in items { visit(item) }
    :calling(call, _) => {
      visit(call.callback)
      for argument in call.arguments { visit(argument) }
    }
    :announcing(notice) => visit(notice.value())
    :ready | :choosing(_) | :finished | :mistaken(_) => {}
  }

  for frame in @frames { frame.each_value(visit) }
  @variables.own.each_value(visit)
  @variables.common.each_value(visit)
  @queues.each_value(visit)
  if @waiting is some(checkpoint) {
    for frame in checkpoint.frames { frame.each_value(visit) }
    checkpoint.variables.each_value(visit)
  }
}

fn Frame.each_value(self, visit: fn(Value)) {
  match self {
    :for_each(_, _, left) => for item in left { visit(item) }
    :caller(caller) => caller.variables.each_value(visit)
    :throw(error) => visit(error.hole.value())
    :step(_) | :steps_from(_) | :unordered(_, _) | :repeat(_) | :guard(_) => {}
  }
}
