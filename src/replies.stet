// The reply to each GET that reads a household. src/privacy.stet proves that none depends on
// another household, so put new logic here and not in a handler.
import ./access { Access }
import ./refusals
import ./state { State }
import ./views { DecisionView, HouseholdView }

pub fn household_page(state: State, caller: Access, now: Moment) -> HouseholdView {
  views.of_household(caller.household(state), now)
}

pub fn playback(state: State, player: Access, id: Str, now: Moment) -> DecisionView {
  household = player.household(state)
  decision = household.check_playback(id, state.on_air, now) catch refusal {
    fail refusals.to_error(refusal)
  }

  views.of_decision(decision)
}
