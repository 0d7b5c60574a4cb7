// What a device's player calls, with the device's own key.
import error
import json { Json }
import server/http { Request, Response, SignedIn }
import server/rules
import server/verbs { Verbs }
import ./access
import ./device { Playback }
import ./evidence { Network }
import ./household { Decision, Household }
import ./replies
import ./schedule { Schedule }
import ./state { database }
import ./views { DecisionView }

pub fn add_routes(edit router: http.Router<Text>) {
  router.with(http.Options { caller_kinds: ["team_key"] }, group => {
    group.write("POST /playback", start_watching)
    group.read("GET /playback", check_playback)
    group.write("DELETE /playback", stop_watching)
  })
}

// The store would keep each idempotency key in memory for a day, and devices write often enough to
// fill it. A start or a stop is safe to do again.
fn ignoring_keys(caller: SignedIn<Text>) -> rules.Actor<Text> {
  rules.caller(caller).ignore_idempotency_key()
}

data Start is Json { network: Network, live_event: Text? = none }

// A device that may not watch gets 200 too, since its report is saved. That's how a move is
// noticed.
fn start_watching(caller: SignedIn<Text>, request: Request, start: Start) -> Response {
  access.limit_changes(caller)
  database.write(request, ignoring_keys(caller), (state, tx) => {
    (player, id) = access.for_devices_change(tx, caller)
    wanted: Playback = if start.live_event is some(event) { :live(event) } else { :on_demand }
    on_air = copy state.on_air
    if wanted is :live(event) and not on_air.has(event) {
      fail error.new(404, "No such event is on air.", code: "not_on_air")
    }

    decision = player.change(
      edit state,
      tx.now,
      household => report(edit household, id, start.network, wanted, on_air, tx.now),
    )
    http.json_of(200, views.of_decision(decision))
  })
}

// This is here for its claims. They're all that the proofs of the store's rules need, and those get
// lost among the many that `Household.start_watching` has.
fn report(
  edit household: Household,
  id: Str,
  network: Network,
  wanted: Playback,
  on_air: Schedule,
  now: Moment,
) -> Decision {
  spec before = old household
  claim household.has_same_devices(before)
  claim every other: Text {
    other == id or household.playback_of(other) == before.playback_of(other)
  }

  claim household.has_same_exceptions(before)
  claim household.passes.uses.size >= before.passes.uses.size + household.new_passes(before)
  claim household.corrections.uses == before.corrections.uses
  claim household.places == before.places
  claim household.place_changes.uses == before.place_changes.uses
  claim if succeeds and household.home != before.home {
    household.home?.source is some(:learned | :moved | :returned)
      and household.home?.network == household.devices.get(id)?.last_report?.network
      and (if household.home?.source is some(:moved) {
        household.home?.previous == before.home?.network
      })
  }

  household.start_watching(id, network, wanted, on_air, now)
}

// This saves nothing, so a full disk can't interrupt anyone.
fn check_playback(caller: SignedIn<Text>) -> DecisionView {
  (player, id) = access.for_device(database.members(), caller)
  replies.playback(database.state(), player, id, Clock.now())
}

fn stop_watching(caller: SignedIn<Text>, request: Request) -> Response {
  access.limit_changes(caller)
  database.write(request, ignoring_keys(caller), (state, tx) => {
    (player, id) = access.for_devices_change(tx, caller)
    player.change(edit state, tx.now, household => household.stop_watching(id))
    http.empty(204)
  })
}
