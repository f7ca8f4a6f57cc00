// A lift, as it stands after the entries of its history.
import server/store
import ./plan { Key, Plan, TestState }
import ./team { Team }

pub type Name = Text where 1 <= it.char_count() <= 200
pub type Serial = Text where 1 <= it.char_count() <= 100

pub type Status = open | handed_over

pub type Lift {
  pub readonly name: Name,
  pub readonly team: Team,
  pub readonly plan: Plan,
  pub readonly serials: List<Serial>,    // one for each component
  pub readonly states: List<TestState>,  // one for each test
  pub readonly records: List<Int?>,      // for each test, the seq of its latest record
  pub readonly status: Status,
  pub readonly revision: Size,
}
  claim @serials.size == @plan.components.size
  claim @states.size == @plan.tests.size and @records.size == @plan.tests.size

pub Lift is store.Row

pub fn Lift.new(
  take name: Name,
  take team: Team,
  take plan: Plan,
  take serials: List<Serial>,
) -> Lift {
  require serials.size == plan.components.size

  states = List.filled(plan.tests.size, TestState.pending)
  records = List<Int?>.filled(plan.tests.size, none)
  Lift { name, team, plan, serials, states, records, status: :open, revision: 0 }
}

// The tests that stand in the way of a handover, in plan order.
pub fn Lift.blocking(self) -> List<Key> {
  @plan.keys_where(@states.map(state => state != :witnessed))
}
