// Devices send a new idempotency key with every start, to a server that has little memory.
// slow/key_flood.stet keeps it up for five minutes.
import exec
import json
import tasks
import web
import ./built_server { Added, client, signed_in, start }

const households = 30
const devices_each = 20

// `request` fails unless the server answers with a 2xx.
fn start_over_and_over(devices: [Added], starts: Int, period: Duration) {
  for count in 0..starts {
    next = Clock.monotonic() + period
    for device in devices {
      _ = client(device.key).request("/playback", web.Request {
        method: "POST",
        headers: [("idempotency-key", "{device.id}-{count}")],
        body: :bytes("application/json", `{"network":"house"}`),
      })
    }

    _ = Timer.sleep(next - Clock.monotonic())
  }
}

fn new_household(name: Str) -> List<Added> {
  owner = signed_in("/join", name, "a long password")
  tv = json.object().put("name", "TV").finish()
  List.filled_by(devices_each, _ => owner.post_json<Added>("/devices", tv))
}

pub fn flood(memory: Setting, starts: Int, period: Duration) {
  server = start([exec.EnvVar { name: "STET_MEMORY", value: memory }])
  _ = signed_in("/join", "ann", "a long password")

  others = List.filled_by(households, i => new_household("owner{i}"))
  _ = tasks.map(others, devices => start_over_and_over(devices, starts, period))

  _ = signed_in("/login", "ann", "a long password")
  _ = signed_in("/join", "bo", "a long password")
  _ = exec.stop(server, :kill, 0s)
}

// A device may start 60 times in a minute.
fn main() { flood(memory: "32M", starts: 60, period: 0s) }
