// Proves that a device which was refused can't lose a pass by doing nothing. Nothing calls this
// code.
import ./any_start { Start }
import ./entitlement
import ./household { Household }
import ./schedule { Schedule }

// A device that has no live event on air is refused a start, and is then given a pass. However long
// it waits, and whatever is on air by then, that pass isn't used.
pub fn a_refused_device_uses_no_pass(
  edit household: Household,
  start: Start,
  given_at: Moment,
  on_air_later: Schedule,
  taken_back_at: Moment,
) -> Bool fails nothing {
  claim result or entitlement.is_protected((old household).playback_of(start.id), start.on_air)

  decision = start.send(edit household) catch _ { return true }
  if decision.is_allowed { return true }

  household.issue_pass(start.id, given_at) catch _ { return true }
  household.mark_passes_in_use(on_air_later, taken_back_at)
  household.take_back_pass(start.id, taken_back_at) catch refusal {
    return refusal is not :pass_used
  }

  true
}
