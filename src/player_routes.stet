// What a device's player calls, with the device's own key.
import json { Json }
import server/http { Request, Response, SignedIn }
import server/rate
import server/verbs { Verbs }
import ./access
import ./evidence { Network }
import ./state { database }

pub fn add_routes(edit router: http.Router<Text>) {
  router.with(http.Options { caller_kinds: ["team_key"] }, group => {
    group.write("POST /playback", start_watching)
  })
}

// Each change rewrites the household's row, so one device mustn't make them without end.
const changes_per_device = rate.Rate { name: "playback", n: 120, per: 1m }

data Start is Json { network: Network }

fn start_watching(caller: SignedIn<Text>, request: Request, start: Start) -> Response {
  rate.enforce(changes_per_device, caller.id)
  database.write(request, caller, (state, tx) => {
    (player, id) = access.for_device(tx.members, caller)
    player.change(edit state, household => household.start_watching(id, start.network, tx.now))
    http.empty(204)
  })
}
