// Decides what runs next, once the observed algorithm, a task or a microtask has ended or is
// waiting.
part of machine

type Running = algorithm | task | microtask

// Steps that are waiting for the checkpoint that they hold. A microtask can't hold one, so these
// don't nest.
data Checkpoint { running: Running, place: Place, frames: List<Frame>, variables: Slots }

// Whether anything is left to run after the steps that are running.
pub fn Machine.has_other_work(self) -> Bool { @waiting is not none or not @queues.is_empty() }

// Works out a task's source. With a `?`, it may be the same as one that's spelled otherwise.
fn Machine.source(self, expression: Expression) -> Source {
  claim if succeeds
      and @variables.known.is_empty()
      and @variables.string(expression) is :string(text) {
    result.value() is :string(own) and own == text
  }

  (known, name) = (@variables.known, @variables.string(expression))
  if not known.is_empty() {
    for other in @queues.sources() {
      if are_equal(known.value, known.resolved(other.value()), name) { return other }
    }
  }

  Source(name)
}

// Ends the observed algorithm or the queued steps, whichever is running.
fn Machine.end(edit self, take outcome: Outcome) {
  if @running is :algorithm {
    @status = :announcing(:ending(outcome))
  } else if outcome is :threw(error) {
    @status = :announcing(:reported(error))
  } else {
    @move_on()
  }
}

fn Machine.hold_checkpoint(edit self) {
  require @status is :ready and @running is not :microtask

  @waiting = Box.of(Checkpoint {
    running: replace(edit @running, :microtask),
    place: @at,
    frames: replace(edit @frames, []),
    variables: replace(edit @variables.own, Slots { values: [] }),
  })

  @move_on()
}

// Turns to the next work, now that what was running has ended or is waiting.
fn Machine.move_on(edit self) {
  if @queues.take_microtask() is some(job) { return @begin(job, :microtask) }
  if @waiting.take() is some(checkpoint) { return @leave(checkpoint) }
  origins = @queues.next_origins()
  match origins.size {
    0 => @status = :finished
    1 => _ = @begin_task(0)
    else => {
      // Nothing is kept of the last steps, or runs that differ only in those wouldn't go on as one.
      @at = origins[0]
      @frames.clear()
      @variables.own.values.clear()
      @running = :task
      @status = :choosing(:task_order(origins))
    }
  }
}

// Starts the oldest task of one source, and returns that source.
fn Machine.begin_task(edit self, index: Size) -> Source {
  proved require @queues.microtasks.is_empty() and @waiting is none

  (source, job) = @queues.take_task(index)
  @begin(job, :task)
  source
}

fn Machine.begin(edit self, take job: Job, running: Running) {
  proved require @waiting is none or running is :microtask

  @status = :ready
  @at = Place { block: job.body, index: 0 }
  @frames = [:steps_from(@at)]
  @variables.own = job.variables.value
  @running = running
}

fn Machine.leave(edit self, take checkpoint: Box<Checkpoint>) {
  proved require @waiting is none

  @status = :ready
  @at = checkpoint.place
  @frames = checkpoint.frames
  @variables.own = checkpoint.variables
  @running = checkpoint.running
}

// The newest job of the source has these steps, and a copy of the algorithm's variables.
spec fn has_queued(before: Machine, source: Source?, body: BlockId, after: Machine) -> Bool {
  job = after.queues.jobs(source).last() else return false
  has_added(before.queues, source, job, after.queues)
    and job.body == body
    and job.variables.value == before.variables.own
}

// A job leaves the queues only as the oldest of its source, and only to run from its first step.
spec fn loses_no_job(before: Machine, after: Machine) -> Bool {
  after.queues == before.queues or any source: Source? { has_begun(before, source, after) }
}

spec fn has_begun(before: Machine, source: Source?, after: Machine) -> Bool {
  job = before.queues.jobs(source).first() else return false
  has_taken(before.queues, source, job, after.queues)
    and (source is none or before.queues.microtasks.is_empty())
    and (if source is none { after.running is :microtask } else { after.running is :task })
    and after.status is :ready
    and after.frames is [:steps_from(first)]
    and first.block == job.body
    and first.index == 0
    and after.variables.own == job.variables.value
}

// Steps that wait for a checkpoint go on just as they were, and only once no microtask is left.
spec fn keeps_waiting_steps(before: Machine, after: Machine) -> Bool {
  checkpoint = before.waiting else return true
  if after.waiting is not none { return after.waiting == before.waiting }
  after.status is :ready
    and after.queues.microtasks.is_empty()
    and after.running == checkpoint.running
    and after.frames == checkpoint.frames
    and after.variables.own == checkpoint.variables
}
