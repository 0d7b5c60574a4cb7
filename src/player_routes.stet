// What a device's player calls, with the device's own key.
import error
import json { Json }
import server/http { Request, Response, SignedIn }
import server/verbs { Verbs }
import ./access
import ./device { Playback }
import ./evidence { Network }
import ./refusals
import ./state { database }
import ./views { DecisionView }

pub fn add_routes(edit router: http.Router<Text>) {
  router.with(http.Options { caller_kinds: ["team_key"] }, group => {
    group.write("POST /playback", start_watching)
    group.read("GET /playback", check_playback)
    group.write("DELETE /playback", stop_watching)
  })
}

data Start is Json { network: Network, live_event: Text? = none }

// A device that may not watch gets 200 too, since its report is saved. That's how a move is
// noticed.
fn start_watching(caller: SignedIn<Text>, request: Request, start: Start) -> Response {
  access.limit_changes(caller)
  database.write(request, caller, (state, tx) => {
    (player, id) = access.for_device(tx.members, caller)
    wanted: Playback = if start.live_event is some(event) { :live(event) } else { :on_demand }
    if wanted is :live(event) and not state.on_air.has(event) {
      fail error.new(404, "No such event is on air.", code: "not_on_air")
    }

    decision = player.change(
      edit state,
      household => household.start_watching(id, start.network, wanted, tx.now),
    )
    http.json_of(200, views.of_decision(decision))
  })
}

// This saves nothing, so a full disk can't interrupt anyone.
fn check_playback(caller: SignedIn<Text>) -> DecisionView {
  (player, id) = access.for_device(database.members(), caller)
  state = database.state()
  household = player.household(state)
  decision = household.check_playback(id, state.on_air, Clock.now()) catch refusal {
    fail refusals.to_error(refusal)
  }

  views.of_decision(decision)
}

fn stop_watching(caller: SignedIn<Text>, request: Request) -> Response {
  access.limit_changes(caller)
  database.write(request, caller, (state, tx) => {
    (player, id) = access.for_device(tx.members, caller)
    player.change(edit state, household => household.stop_watching(id))
    http.empty(204)
  })
}
