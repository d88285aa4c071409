// The steps that a run has set aside for later, and the order in which they may begin.
import ./evaluation { Slots }
import ./standard { BlockId, Place }

// Queued steps, with the step that queued them and their own copy of its variables. Those are
// frozen and measured once, since the search copies the queues for each option that it tries.
pub type Job {
  pub readonly origin: Place,
  pub readonly body: BlockId,
  pub readonly variables: Frozen<Slots>,
  saved_parts: Size,
}

// The oldest comes first.
pub type Queues { pub readonly microtasks: List<Job> = [] }

pub fn Job.new(origin: Place, body: BlockId, take variables: Slots) -> Job {
  saved_parts = variables.part_count()
  Job { origin, body, variables: Frozen.of(variables), saved_parts }
}

pub fn Queues.new() -> Queues { Queues {} }

pub fn Queues.is_empty(self) -> Bool { @microtasks.is_empty() }

// Measures roughly how much memory a copy takes.
pub fn Queues.part_count(self) -> Size { @microtasks.size }

// Measures the jobs' variables, which copies share.
pub fn Queues.saved_part_count(self) -> Size { @microtasks.sum(job => job.saved_parts) }

pub fn Queues.add_microtask(edit self, take job: Job) { @microtasks.push(job) }

pub fn Queues.take_microtask(edit self) -> Job? {
  if @microtasks.is_empty() { none } else { @microtasks.remove(0) }
}
