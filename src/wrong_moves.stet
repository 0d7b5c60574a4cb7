// Proves that a move doesn't lock out a device that never left. Nothing calls this code.
import ./any_start { Start }
import ./household { Household }

// One device's report moves the home, and others then start whatever they like, wherever they like.
// Unless they change the home again, a device that was last at the old home can start there for 90
// days, and it's then the home again.
pub fn a_device_that_never_left_can_start(
  edit household: Household,
  move: Start,
  others: [Start],
  back: Start,
) -> Bool fails nothing {
  claim result

  old_home = household.home else return true
  never_left = household.devices.get(back.id)?.last_report?.network == old_home.network
    and back.network == old_home.network
    and back.id != move.id
  if not never_left or back.at - move.at >= 24h * 90 { return true }

  _ = move.send(edit household) catch _ { return true }
  new_home = household.home else return false
  if new_home == old_home or new_home.source is not :moved { return true }

  for other in others {
    invariant household.home == new_home and household.has_stayed_behind(back.id)

    if other.id == back.id { continue }
    _ = other.send(edit household) catch _ { return true }
    if household.home != new_home { return true }
  }

  decision = back.send(edit household) catch _ { return false }
  decision.is_allowed
    and decision.reason is :on_home_network
    and household.home?.network == old_home.network
}
