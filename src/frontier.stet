// Remembers each state that attempts have paused in, and which of its options have been tried.
// Attempts that come to the same state have the same future, so only the first is kept. That takes
// n unordered steps that change nothing from n! attempts down to 2^n.
import ./attempt { Attempt }

// One option of the paused attempt that has this position in the frontier.
pub data Branch { fork: Size, option: Size }

// `origin` is the branch that first led here, and `depth` counts the branches from the start.
data Fork { origin: Branch?, depth: Size, option_count: Size, tried: Size = 0 }

data Rank { matched: Size, depth: Size, fork: Size }

Rank is Ordered

// `forks` has an entry for each of `attempts`. Those before `oldest` have no options left.
pub type Frontier {
  pub readonly attempts: Set<Attempt>,
  forks: List<Fork>,
  oldest: Size,
  ranks: Heap<Rank>,
}
  claim @oldest <= @forks.size == @attempts.size
  claim every fork in 0..@forks.size {
    @forks[fork].option_count == @attempts.key_at(fork).option_count()
  }
  claim every fork in 0..@oldest { @forks[fork].is_spent() }

// The number of a fork's options that have been handed out.
pub spec fn Frontier.tried(self, fork: Int) -> Size { @forks.get(fork)?.tried else 0 }

// Which attempt to take forward. The leader usually finds a run soonest, but may never end. Taking
// the oldest gets to every branch in time.
pub type Preference = leader | oldest

pub fn Frontier.new(take first: Attempt) -> Frontier {
  claim result.attempts.size == 1 and result.attempts.has(old first) and result.tried(0) == 0

  var frontier = Frontier { attempts: Set(), forks: [], oldest: 0, ranks: Heap() }
  frontier.add(first, none)
  frontier
}

pub fn Frontier.add(edit self, take attempt: Attempt, origin: Branch?) {
  claim @attempts.has(old attempt)
  claim (old @attempts).keys().is_prefix_of(@attempts.keys())
  claim every fork: Int { @tried(fork) == (old self).tried(fork) }

  depth = if origin is some(branch) { @forks[branch.fork].depth + 1 } else { 0 }
  fork = Fork { origin, depth, option_count: attempt.option_count() }
  rank = Rank { matched: attempt.matched, depth, fork: @forks.size }
  if not @attempts.put(attempt) { return }
  @forks.push(fork)
  @ranks.push(rank, is_ahead)
}

// Hands out a branch that hasn't been tried, or none if all have.
pub fn Frontier.next(edit self, preference: Preference) -> Branch? {
  claim identical(@attempts, old @attempts)
  claim if result is some(branch) {
    branch.fork < @attempts.size and branch.option == (old self).tried(branch.fork)
  }

  claim every fork: Int {
    @tried(fork) == (old self).tried(fork) + Int(result is some(branch) and branch.fork == fork)
  }

  claim if result is none {
    every fork in 0..@attempts.size { @tried(fork) >= @attempts.key_at(fork).option_count() }
  }

  while @oldest < @forks.size and @forks[@oldest].is_spent() { @oldest += 1 }
  if @oldest == @forks.size { return none }
  fork = match preference {
    :leader => leader(edit @ranks, @forks)
    :oldest => @oldest
  }

  branch = Branch { fork, option: @forks[fork].tried }
  @forks[fork].tried += 1
  branch
}

// Returns the choices that lead from the start through a branch.
pub fn Frontier.choices(self, last: Branch?) -> List<Size> {
  var choices = List<Size>(), next = last
  while next is some(branch) {
    if @attempts.key_at(branch.fork).machine.status is :choosing(_) { choices.push(branch.option) }
    next = @forks[branch.fork].origin
  }

  choices.reverse()
  choices
}

fn Fork.is_spent(self) -> Bool { @tried >= @option_count }

fn is_ahead(a: Rank, b: Rank) -> Bool { a > b }

fn leader(edit ranks: Heap<Rank>, forks: [Fork]) -> Size {
  loop {
    fork = (ranks.peek() else panic("every fork with options left has a rank")).fork
    if not forks[fork].is_spent() { return fork }
    ranks.pop(is_ahead)
  }
}
