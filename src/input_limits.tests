// The longest and shortest values that the routes take.
import json
import server/scenarios { Reply, TestClient }
import ./scenes { Player, new_support_agent, settled_without_b, with_server }

with scenarios

fn grant_exception(staff: TestClient, player: Player, days: Int, note: Str) -> Reply {
  body = json.object().put("days", days).put("note", note).finish()
  staff.put("/support/ann/devices/{player.id}/exception", body)
}

// Each "é" takes two bytes.
fn expect_longest(letters: Size, status: Int, send: fn(Str) -> Reply) {
  longest = "é".repeat(letters)
  expect send(longest).status() == status
  expect send("{longest}x").status() == 400
}

test "the lengths of a label, a device's name, a title and a note are in bytes" {
  with_server(() => {
    ann = settled_without_b("ann")
    (owner, sam) = (ann.log_in(), new_support_agent("sam"))
    expect_longest(32, 200, label => ann.b.watch(label))
    expect_longest(
      50,
      201,
      name => owner.post("/devices", json.object().put("name", name).finish()),
    )
    expect_longest(100, 201, it => sam.post("/events", json.object().put("title", it).finish()))
    expect_longest(250, 204, note => grant_exception(sam, ann.b, 7, note))
  })
}

test "an exception lasts 1 to 365 days" {
  with_server(() => {
    (ann, sam) = (settled_without_b("ann"), new_support_agent("sam"))
    for (days, status) in [(0, 400), (1, 204), (365, 204), (366, 400)] {
      expect grant_exception(sam, ann.b, days, "Abroad").status() == status
    }
  })
}
