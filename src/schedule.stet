// Shares the search's work among the ways to pick an attempt. This decides only how soon a run is
// found, since any order tries the same branches in the end. It doesn't depend on the budget, so a
// larger one can't change a report that a smaller one settled.
import ./frontier { Preference }

// `spent` has the cost of the legs so far, for each preference.
pub type Schedule { spent: List<Int>, is_leader_lost: Bool = false }

// A leader that has gone this many legs without reproducing an event may never reproduce another.
const lost_silence = 8

// The leader leaves one part in this many of the work to the others.
const others_share = 4

// While the leader is lost, each rescuer gets one part in this many of the work. The oldest gets
// what they leave.
const rescuer_share = 10
const rescuers: List<Preference> = [:first_at_front, :least_silent]

pub fn Schedule.new() -> Schedule { Schedule { spent: List.filled(Preference.all.size, 0) } }

pub fn Schedule.next(self) -> Preference {
  total = @spent.sum()
  if @is_leader_lost {
    for rescuer in rescuers {
      if @spent[Int(rescuer)] < total / rescuer_share { return rescuer }
    }
  }

  if total - @spent[Int(Preference.leader)] < total / others_share { :oldest } else { :leader }
}

// Records a leg, given the silence of the attempt that it took forward.
pub fn Schedule.record(edit self, preference: Preference, cost: Int, silence: Int) {
  @spent[Int(preference)] += cost
  if preference is :leader { @is_leader_lost = silence >= lost_silence }
}
