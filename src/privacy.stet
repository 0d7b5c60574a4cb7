// Proves that what a caller is shown of one household depends on no other. Nothing calls this code.
// It trusts sign-in and src/access.stet to say whose household the caller's is.
import error
import server/private_rows { Private }
import ./access { Access }
import ./household { Household }
import ./replies
import ./state { State }
import ./views { DecisionView, HouseholdView }

// Every GET route that reads a household. Add a case for each new one.
pub type Get = household_page | playback(device_id: Text)

type Outcome = page(HouseholdView) | decision(DecisionView) | refused(error.Error)

fn outcome_of(state: State, caller: Access, get: Get, now: Moment) -> Outcome {
  match get {
    :household_page => :page(replies.household_page(state, caller, now))
    :playback(id) =>
      :decision(replies.playback(state, caller, id, now) catch refusal { return :refused(refusal) })
  }
}

// Adding, changing or deleting another subscriber's household makes no difference to any of those
// replies or refusals, or to the household that a write starts from.
pub fn another_household_makes_no_difference(
  edit state: State,
  caller: Access,
  get: Get,
  now: Moment,
  other_id: Text,
  other_row: Private<Household>?,
) -> ProofOnly<Bool> fails nothing {
  claim result

  if other_id == caller.subscriber() { return proof_only(true) }

  before = (outcome_of(state, caller, get, now), caller.household(state))
  if other_row is some(row) {
    state.households.put(other_id, row)
  } else {
    state.households.remove(other_id)
  }

  after = (outcome_of(state, caller, get, now), caller.household(state))
  proof_only(identical(before, after))
}
