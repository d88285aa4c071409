// Compares the line that a machine is paused at with the observation's, and goes on past it.
part of machine

// Whether the machine is paused at a line that could be this one of the observation.
pub fn Machine.fits(self, seen: Event) -> Bool {
  // A `?` makes up for no other difference. And it fits any value of the text's own.
  claim if result { is_at_line_like(@status, seen) }
  claim if @shown_unknowns() == 0 and is_at_line_like(@status, seen) { result }

  resembles = match @status {
    :calling(call, _) => seen is :call(observed, _) and call.could_be(observed)
    :announcing(notice) => seen is :notice(observed) and notice.could_be(observed)
    else => false
  }

  resembles and (@shown_unknowns() == 0 or @learning(@variables.known.value, seen) is not none)
}

// Counts the `?`s that the line which the machine is paused at passes on from callbacks.
pub fn Machine.shown_unknowns(self) -> Size {
  match @status {
    :calling(call, _) =>
      call.callback.unknown_count() + call.arguments.sum(argument => argument.unknown_count())
    :announcing(notice) => notice.value().unknown_count()
    else => 0
  }
}

fn Machine.learning(self, take known: Knowledge, seen: Event) -> Knowledge? {
  known.matching(@line(seen).values(), seen.values())
}

// Returns the line that the machine is paused at, with the reply of the one that it fits.
pub fn Machine.line(self, seen: Event) -> Event {
  if @status is :calling(call, _) and seen is :call(_, reply) { return :call(call, reply) }
  :announcing(notice) = @status else panic("the line doesn't fit")
  :notice(notice)
}

// Goes on past a line of the observation, which has to fit.
pub fn Machine.pass(edit self, seen: Event) {
  claim if seen is :notice(_) {
    loses_no_job(old self, self) and keeps_waiting_steps(old self, self)
  }

  claim if seen is :call(_, _) { @queues == old @queues and @waiting == old @waiting }
  claim if seen is :call(_, :threw(error))
      and error is not :unknown(_)
      and (old self).shown_unknowns() == 0 {
    has_thrown(old self, error, self)
  }

  if @shown_unknowns() > 0 {
    known = @learning(@still_known(), seen) else panic("the line doesn't fit")
    @variables.known = Frozen.of(known)
  }

  match seen {
    :call(_, :threw(:unknown(error))) => {
      @status = :ready
      @frames.push(:throw(error.value))
    }
    :call(_, reply) => @answer(reply)
    :notice(_) => @acknowledge()
  }
}

// Gives the machine the reply of the callback that it's paused at.
fn Machine.answer(edit self, reply: Outcome) {
  claim if reply is :threw(error) { has_thrown(old self, error, self) }
  claim @queues == old @queues and @waiting == old @waiting

  :calling(_, target) = replace(edit @status, :ready) else panic("no callback was called")
  match reply {
    :returned(value) => @store(target, value)
    :threw(error) => @throw(error)
  }
}

// Goes on from the notice that the machine is paused at.
fn Machine.acknowledge(edit self) {
  require @status is :announcing(_)
  claim loses_no_job(old self, self) and keeps_waiting_steps(old self, self)
  claim @status is :ready | :choosing(:task_order(_)) | :finished

  @move_on()
}

// The run's line is of the same kind as the observed one, and has a like value in each place.
spec fn is_at_line_like(status: Status, seen: Event) -> Bool {
  match seen {
    :call(observed, _) => status is :calling(call, _)
      and are_alike(call.callback, observed.callback)
      and are_all_alike(call.arguments, observed.arguments)
    :notice(:ending(:returned(observed))) => {
      status is :announcing(:ending(:returned(value))) and are_alike(value, observed)
    }
    :notice(:ending(:threw(observed))) => {
      status is :announcing(:ending(:threw(error))) and are_alike(error, observed)
    }
    :notice(:reported(observed)) => {
      status is :announcing(:reported(error)) and are_alike(error, observed)
    }
  }
}
