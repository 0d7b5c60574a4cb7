// Tries the built server with real sockets and files: a full household, whose devices all report
// the longest labels at once, and then a kill in the middle of a live event.
import exec
import json { Json }
import tasks
import unix
import web
import ./built_server { Added, client, signed_in, start }

data Event is Json { id: Text }
data Decision is Json { allowed: Bool, protected: Bool }
data Network is Json { days: Int, shared_days: Int }
data Household is Json { networks: List<Network> }

const devices = 20
const networks = 8

fn watch_on_every_network(device: Added, event: Event) {
  player = client(device.key)
  for network in 0..networks {
    report = json.object().put("network", network.zero_pad(64)).put("live_event", event.id).finish()
    if not player.post_json<Decision>("/playback", report).allowed { panic("a device was refused") }
  }
}

fn main() {
  var server = start()
  admin = signed_in("/login", "admin", "the admin password")
  final = admin.post_json<Event>("/events", json.object().put("title", "t".repeat(200)).finish())

  ann = signed_in("/join", "ann", "a long password")
  var added = List<Added>()
  for _ in 0..devices {
    added.push(
      ann.post_json<Added>("/devices", json.object().put("name", "n".repeat(100)).finish())
    )
  }

  _ = tasks.map(added, device => watch_on_every_network(device, final))

  _ = exec.stop(server, :kill, 0s)
  server = start()
  evidence = ann.get_json<Household>("/household").networks
  if evidence != List.filled(networks, Network { days: 1, shared_days: 1 }) {
    panic("the evidence is wrong")
  }

  for device in added {
    if not client(device.key).get_json<Decision>("/playback").protected {
      panic("the final was cut off")
    }
  }

  _ = ann.request("/devices/{added[0].id}", web.Request { method: "DELETE" })
  if client(added[0].key).send("/playback", web.Request {}).status() != 401 {
    panic("a removed device can still watch")
  }

  // On Windows, :term is a kill.
  stopped = exec.stop(server, :term, 10s)
  if stopped is not :exited(0) and Process.system() is not :windows {
    panic("the server didn't stop cleanly")
  }
}
