// Remembers each state that attempts have paused in, and which of its options have been tried.
// Attempts that come to the same state have the same future, so only the first is kept. That takes
// n unordered steps that change nothing from n! attempts down to 2^n.
import ./attempt { Attempt }

// One option of the paused attempt that has this position in the frontier.
pub data Branch { fork: Size, option: Size }

// `origin` is the branch that first led here, and `depth` counts the branches from the start.
// `arrival` is the first fork on the way here that had reproduced as many events as this one.
data Fork { origin: Branch?, depth: Size, arrival: Size, option_count: Size, tried: Size = 0 }

// The greatest merit comes first, and a tie goes to the newest fork.
data Rank { merit: (Int, Int, Int), fork: Size }

Rank is Ordered

// `forks` has an entry for each of `attempts`. Those before `oldest` have no options left. Each
// other preference has a heap in `ranks`.
pub type Frontier {
  pub readonly attempts: Set<Attempt>,
  forks: List<Fork>,
  oldest: Size,
  ranks: [Heap<Rank>; 3],
}
  claim @oldest <= @forks.size == @attempts.size
  claim every fork in 0..@forks.size {
    @forks[fork].option_count == @attempts.key_at(fork).option_count()
  }
  claim every fork in 0..@oldest { @forks[fork].is_spent() }

// The number of a fork's options that have been handed out.
pub spec fn Frontier.tried(self, fork: Int) -> Size { @forks.get(fork)?.tried else 0 }

// Which attempt to take forward. The front is the attempts that have reproduced most.
pub type Preference =
  // The deepest at the front. It usually finds a run soonest, but may never end.
  | leader
  // The least silent of those that stem from the front's first arrival. It tries the ways out of a
  // loop or a recursion that the leader passed by, and later arrivals don't slow it.
  | first_at_front
  // The least silent of all, in case the front is a dead end that goes on forever.
  | least_silent
  // It gets to the earliest choices, however many attempts keep matching.
  | oldest

pub fn Frontier.new(take first: Attempt) -> Frontier {
  claim result.attempts.size == 1 and result.attempts.has(old first) and result.tried(0) == 0

  var frontier = Frontier { attempts: Set(), forks: [], oldest: 0, ranks: [Heap(), Heap(), Heap()] }
  frontier.add(first, none)
  frontier
}

pub fn Frontier.add(edit self, take attempt: Attempt, origin: Branch?) {
  claim @attempts.has(old attempt)
  claim (old @attempts).keys().is_prefix_of(@attempts.keys())
  claim every fork: Int { @tried(fork) == (old self).tried(fork) }

  depth = if origin is some(branch) { @forks[branch.fork].depth + 1 } else { 0 }
  (fork, matched, option_count) = (@forks.size, attempt.matched, attempt.option_count())
  arrival = if origin is some(branch) and @attempts.key_at(branch.fork).matched == matched {
    @forks[branch.fork].arrival
  } else {
    fork
  }

  if not @attempts.put(attempt) { return }
  @forks.push(Fork { origin, depth, arrival, option_count })
  silence = @silence(fork)
  rank(edit @ranks[Int(Preference.leader)], fork, (matched, depth, 0))
  rank(edit @ranks[Int(Preference.first_at_front)], fork, (matched, -arrival, -silence))
  rank(edit @ranks[Int(Preference.least_silent)], fork, (-silence, matched, 0))
}

// The number of legs that an attempt has gone since it last reproduced an event.
pub fn Frontier.silence(self, fork: Size) -> Int {
  @forks[fork].depth - @forks[@forks[fork].arrival].depth
}

// Hands out a branch that hasn't been tried, or none if all have.
pub fn Frontier.next(edit self, preference: Preference) -> Branch? {
  claim identical(@attempts, old @attempts)
  claim if result is some(branch) {
    branch.fork < @attempts.size and branch.option == (old self).tried(branch.fork)
  }

  claim every fork: Int {
    @tried(fork) == (old self).tried(fork) + Int(result is some(branch) and branch.fork == fork)
  }

  claim if result is none {
    every fork in 0..@attempts.size { @tried(fork) >= @attempts.key_at(fork).option_count() }
  }

  while @oldest < @forks.size and @forks[@oldest].is_spent() { @oldest += 1 }
  if @oldest == @forks.size { return none }
  fork = if preference is :oldest { @oldest } else { best(edit @ranks[Int(preference)], @forks) }
  branch = Branch { fork, option: @forks[fork].tried }
  @forks[fork].tried += 1
  branch
}

// Returns the choices that lead from the start through a branch.
pub fn Frontier.choices(self, last: Branch?) -> List<Size> {
  var choices = List<Size>(), next = last
  while next is some(branch) {
    if @attempts.key_at(branch.fork).machine.status is :choosing(_) { choices.push(branch.option) }
    next = @forks[branch.fork].origin
  }

  choices.reverse()
  choices
}

fn Fork.is_spent(self) -> Bool { @tried >= @option_count }

fn is_ahead(a: Rank, b: Rank) -> Bool { a > b }

fn rank(edit ranks: Heap<Rank>, fork: Size, merit: (Int, Int, Int)) {
  ranks.push(Rank { merit, fork }, is_ahead)
}

fn best(edit ranks: Heap<Rank>, forks: [Fork]) -> Size {
  loop {
    fork = (ranks.peek() else panic("every fork with options left has a rank")).fork
    if not forks[fork].is_spent() { return fork }
    ranks.pop(is_ahead)
  }
}
