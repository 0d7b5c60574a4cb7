// Proves that a second place can't keep itself going, as a home does. Nothing calls this code.
import ./any_start { Start }
import ./evidence { Day }
import ./household { Household }

// The household's devices start whatever they like at its second places, for as long as they like.
// The home stays where it was, and 120 days after anyone last watched at home, those places let
// nobody watch.
pub fn a_second_place_runs_out(
  edit household: Household,
  last_day_home: Day,
  starts: [Start],
) -> Bool fails nothing {
  proved require every id: Text {
    if household.last_day_at_home(id) is some(day) { day <= last_day_home }
  }

  claim result

  first_home = copy household.home
  for start in starts {
    invariant household.home == first_home
    invariant every id: Text {
      if household.last_day_at_home(id) is some(day) { day <= last_day_home }
    }

    if not household.places.has(start.network) { continue }
    decision = start.send(edit household) catch _ { return true }
    has_run_out = evidence.day_of(start.at) >= last_day_home + 120
    if has_run_out and decision.reason is :second_place { return false }
  }

  household.home == first_home
}
