// Proves that a lift is hidden from anyone who isn't a member (R2). Nothing calls this code.
import error
import server/http { Response }
import ./bodies { NewEntry }
import ./entries { Target }
import ./refusals { Refusal }
import ./replies
import ./state { State }

// Each function in src/replies.stet that takes a lift's id. Add a case for each new one.
pub type Call =
  | show
  | history(start: Int?)  // none for a bad `after`
  | defects(start: Int?)
  | delete
  | check_access(Target)
  | append(Moment, NewEntry)

type Outcome = replied(Response) | admitted | refused(error.Error)

fn make(edit state: State, caller: Str, id: Int, call: Call) -> Outcome {
  match call {
    :show => :replied(replies.show(state, caller, id))
    :history(start) => :replied(replies.history(state, caller, id, () => {
      start else fail Refusal.invalid_field.error()
    }))
    :defects(start) => :replied(replies.defects(state, caller, id, () => {
      start else fail Refusal.invalid_field.error()
    }))
    :delete => :replied(replies.delete(edit state, caller, id))
    :check_access(target) => {
      replies.check_access(state, caller, id, target)
      :admitted
    }
    :append(now, new) => :replied(replies.append(edit state, caller, id, now, new))
  }
}

// An outsider's call gets one fixed refusal and changes nothing, whether or not the lift exists,
// and whatever else is stored.
pub fn outsider_learns_nothing(
  edit state: State,
  caller: Str,
  id: Int,
  call: Call,
) -> ProofOnly<Bool> fails nothing {
  claim result

  spec before = state
  outcome = make(edit state, caller, id, call) catch refusal { :refused(refusal) }
  not_found = Outcome.refused(Refusal.not_found.error())
  proof_only(
    before.is_member(caller, id) or (identical(outcome, not_found) and identical(state, before))
  )
}
