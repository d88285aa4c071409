// Takes an error to the `Catch` that's for it, or else ends what's running.
part of machine

// Throws an error that may be a `?`. If a `Catch` in its way names a value that the `?` may or may
// not be, this fails with a Doubt and changes nothing.
fn Machine.throw_or_doubt(edit self, error: Value) {
  require @status is :ready

  if error is :unknown(_) {
    for frame in reverse @frames {
      :guard(handlers) = frame else continue
      is_caught = handlers.any(handler => {
        handler.errors?.any(named => are_equal(@variables.known.value, error, named)) else true
      })

      if is_caught { break }
    }
  }

  @throw(error)
}

// Throws an error, once there's no doubt which `Catch` is for it.
fn Machine.throw(edit self, error: Value) {
  require @status is :ready
  claim has_thrown(old self, error, self)

  depth = @frames.find_last_where(frame => frame.handler(error) is not none) else {
    // The frames stay, so that a report can say where the error came from.
    return @end(:threw(error))
  }

  skipped = @frames.split_off(depth)
  handler = skipped[0].handler(error) else panic("this frame catches the error")

  // The `Try` belongs to the outermost of the callers that the error passed through.
  if skipped.first_where(frame => frame is :caller(_)) is some(:caller(caller)) {
    @at = caller.place
    @variables.own = caller.variables
  }

  @store(handler.target, error)
  @enter(handler.clause)
}

fn Frame.handler(self, error: Value) -> read Handler? {
  :guard(handlers) = self else return none
  handlers.first_where(handler => handler.catches(error))
}

// An error ends what's running, unless an enclosing `Try` has a `Catch` for it. Then all the work
// inside the innermost such `Try` is dropped, and the first of its `Catch` steps that fits comes
// next. Either way, all other work is left as it was.
spec fn has_thrown(before: Machine, error: Value, after: Machine) -> Bool {
  if after.queues != before.queues or after.waiting != before.waiting { return false }
  depth = before.frames.find_last_where(frame => guards_against(frame, error))
    else return is_announced(before.running, error, after.status)
  after.status is :ready
    and after.frames.size == depth + 1
    and after.frames[..depth] == before.frames[..depth]
    and after.frames[depth] is :steps_from(next)
    and before.frames[depth] is :guard(handlers)
    and handlers.first_where(handler => is_for(handler, error)) is some(first)
    and next.block == first.clause
    and next.index == 0
    and has_stored(variables_at(before, depth), first.target, error, after.variables)
}

// An error that nothing catches is the observed algorithm's ending, or else it's reported.
spec fn is_announced(running: Running, error: Value, status: Status) -> Bool {
  if running is :algorithm {
    status is :announcing(:ending(:threw(thrown))) and thrown == error
  } else {
    status is :announcing(:reported(thrown)) and thrown == error
  }
}

// The variables of the algorithm that a frame belongs to. If that's waiting for another, they're
// as it left them when it ran that one, apart from the shared ones.
spec fn variables_at(machine: Machine, depth: Size) -> Variables {
  require depth <= machine.frames.size

  inner = machine.frames[depth..].first_where(frame => frame is :caller(_))
  some(:caller(caller)) = inner else return machine.variables
  Variables { ..machine.variables, own: caller.variables }
}

// The target, if there is one, has the value, and every other variable is as it was.
spec fn has_stored(before: Variables, target: Variable?, value: Value, after: Variables) -> Bool {
  variable = target else return after == before
  if after.known != before.known { return false }
  if variable.is_shared {
    has_filled(before.common, variable.slot, value, after.common) and after.own == before.own
  } else {
    has_filled(before.own, variable.slot, value, after.own) and after.common == before.common
  }
}

spec fn has_filled(before: Slots, target: Size, value: Value, after: Slots) -> Bool {
  after.values.size == before.values.size and every slot in 0..before.values.size {
    if slot == target {
      after.values[slot] == value
    } else {
      after.values[slot] == before.values[slot]
    }
  }
}

spec fn guards_against(frame: Frame, error: Value) -> Bool {
  frame is :guard(handlers) and any handler in handlers { is_for(handler, error) }
}

spec fn is_for(handler: Handler, error: Value) -> Bool {
  named = handler.errors else return true
  any listed in named { listed == error }
}
