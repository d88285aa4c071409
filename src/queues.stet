// The steps that a run has set aside for later, and the order in which they may begin.
import ./evaluation { Slots }
import ./standard { BlockId, Place }
import ./strings { String }
import ./values { Hole, Value, bytes_per_part }

// Queued steps, with the step that queued them and their own copy of its variables. Those are
// frozen and measured once, since the search copies the queues for each option that it tries.
pub type Job {
  pub readonly origin: Place,
  pub readonly body: BlockId,
  pub readonly variables: Frozen<Slots>,
  saved_parts: Size,
}

// A string, or else a `?` for one, in a form that can be sorted.
pub type Source { hole: Hole, name: String }

pub Source is Ordered

// The `hole` of a source that isn't a `?`, since an optional can't be sorted. No file has a line 0.
const real_string = Hole { line: 0 }

// A source that has tasks.
data Lane { source: Source, tasks: List<Job> }

// In each list of jobs, the oldest comes first. `lanes` is sorted by source, so that runs which
// queued the same tasks come to the same state, whichever source they began with.
pub type Queues { pub readonly microtasks: List<Job> = [], lanes: List<Lane> = [] }
  claim every lane in @lanes { not lane.tasks.is_empty() }
  claim every later in 0..@lanes.size {
    every at in 0..later { @lanes[at].source < @lanes[later].source }
  }

pub fn Source.new(take value: Value) -> Source {
  match take value {
    :string(name) => Source { hole: real_string, name }
    :unknown(unknown) => Source { hole: unknown.hole, name: String("") }
    else => panic("a source is a string")
  }
}

pub fn Source.value(self) -> Value {
  if @hole == real_string { :string(@name) } else { @hole.value() }
}

pub fn Job.new(origin: Place, body: BlockId, take variables: Slots) -> Job {
  saved_parts = variables.part_count()
  Job { origin, body, variables: Frozen.of(variables), saved_parts }
}

pub fn Queues.new() -> Queues { Queues {} }

pub fn Queues.is_empty(self) -> Bool {
  claim result == every source: Source? { @jobs(source).size == 0 }

  prove @jobs(none) == @microtasks
  prove if @lanes.first() is some(lane) { @jobs(lane.source) == lane.tasks }
  @microtasks.is_empty() and @lanes.is_empty()
}

// Measures roughly how much memory a copy takes.
pub fn Queues.part_count(self) -> Size {
  @microtasks.size
    + @lanes.sum(lane => 1 + lane.source.name.byte_count() / bytes_per_part + lane.tasks.size)
}

// Measures the jobs' variables, which copies share.
pub fn Queues.saved_part_count(self) -> Size {
  @microtasks.sum(job => job.saved_parts)
    + @lanes.sum(lane => lane.tasks.sum(job => job.saved_parts))
}

pub fn Queues.each_value(self, visit: fn(Value)) {
  for job in @microtasks { job.variables.each_value(visit) }
  for lane in @lanes {
    visit(lane.source.value())
    for job in lane.tasks { job.variables.each_value(visit) }
  }
}

pub fn Queues.add_microtask(edit self, take job: Job) {
  claim has_added(old self, none, old job, self)

  @microtasks.push(job)
}

pub fn Queues.take_microtask(edit self) -> Job? {
  claim if result is some(job) {
    has_taken(old self, none, job, self)
  } else {
    self == old self and @microtasks.is_empty()
  }

  if @microtasks.is_empty() { none } else { @microtasks.remove(0) }
}

pub fn Queues.add_task(edit self, take source: Source, take job: Job) {
  claim has_added(old self, old source, old job, self)

  at = @lanes.partition_point(lane => lane.source < source)
  if at < @lanes.size and @lanes[at].source == source {
    @lanes[at].tasks.push(job)
  } else {
    @lanes.insert(at, Lane { source, tasks: [job] })
  }
}

// Returns the sources that have tasks, in the order of `next_origins`.
pub fn Queues.sources(self) -> List<Source> { @lanes.map(lane => lane.source) }

// Returns the step that queued each source's oldest task.
pub fn Queues.next_origins(self) -> List<Place> { @lanes.map(lane => lane.tasks[0].origin) }

// Takes the oldest task of one source, which is numbered as in `next_origins`.
pub fn Queues.take_task(edit self, index: Size) -> (Source, Job) {
  // No task begins while a microtask waits.
  proved require @microtasks.is_empty()
  claim has_taken(old self, result.0, result.1, self)

  source = copy @lanes[index].source
  job = @lanes[index].tasks.remove(0)
  if @lanes[index].tasks.is_empty() { _ = @lanes.remove(index) }
  (source, job)
}

// A source's tasks, oldest first, or the microtasks if there's no source.
pub spec fn Queues.jobs(self, source: Source?) -> [Job] {
  name = source else return @microtasks
  at = @lanes.find_where(lane => lane.source == name) else return []
  @lanes[at].tasks
}

// The job is now the newest of its source, and nothing else has changed.
pub spec fn has_added(before: Queues, source: Source?, job: Job, after: Queues) -> Bool {
  after.jobs(source) == before.jobs(source) + [job] and keeps_others(before, source, after)
}

// The job was the oldest of its source and is gone, and nothing else has changed.
pub spec fn has_taken(before: Queues, source: Source?, job: Job, after: Queues) -> Bool {
  before.jobs(source) == [job] + after.jobs(source) and keeps_others(before, source, after)
}

spec fn keeps_others(before: Queues, source: Source?, after: Queues) -> Bool {
  every other: Source? { other == source or after.jobs(other) == before.jobs(other) }
}
