// Naming a second place, and watching there.
import json
import tasks
import time
import server/scenarios { Reply }
import ./scenes {
  anns_page, log_in, new_player, noon, settled_by_day_0, sign_up, skip_to, with_server,
}

with scenarios

fn naming(network: Str, device: Text? = none) -> Text {
  json.object().put("network", network).put("device", device).finish()
}

fn set_place(number: Int, network: Str, device: Text? = none) -> Reply {
  log_in("ann").put("/household/places/{number}", naming(network, device))
}

fn delete_place(number: Int) -> Reply { log_in("ann").delete("/household/places/{number}") }

fn is_conflict(reply: Reply, code: Str) -> Bool {
  reply.status() == 409 and reply.text_at("error") == code
}

test "the subscriber has three place changes a year, and support needs none" {
  with_server(() => {
    a = settled_by_day_0().a
    skip_to(noon(1))
    for network in ["p", "q", "r", "s"] { _ = a.watch(network) }
    expect set_place(1, "p").status() == 204
    expect is_conflict(set_place(2, "house"), "is_home")
    expect is_conflict(set_place(2, "p"), "place_exists")
    expect is_conflict(set_place(2, "nowhere"), "unused_network")
    expect set_place(3, "q").status() == 404

    expect set_place(2, "q").status() == 204 and set_place(1, "r").status() == 204
    spent = anns_page()
    expect spent.int_at("place_changes.left") == 0

    // The server's clock is a few milliseconds from the scene's, either way.
    expect time.parse(spent.text_at("place_changes.next_at")) is some(next_at)
      and noon(366) - 1s < next_at < noon(366) + 1s

    expect delete_place(2).status() == 204
    expect is_conflict(set_place(2, "s"), "no_place_changes_left")
    expect log_in("admin").put("/support/ann/places/2", naming("s")).status() == 204
    page = anns_page()
    expect page.json_at("places")
      == `[{"number":1,"network":"r","device":null},{"number":2,"network":"s","device":null}]`
    expect page.json_at("place_changes") == spent.json_at("place_changes")
  })
}

test "another number, someone else's device and a place that isn't set get 404, before any 409" {
  (name, path) = each(("ann", "/household/places"), ("admin", "/support/ann/places"))
  with_server(() => {
    _ = new_player(sign_up("ann"), "TV").watch("dorm")
    (caller, bos_tv) = (log_in(name), new_player(sign_up("bo"), "TV"))
    before = anns_page().body
    for number in ["0", "3", "-1", "one"] {
      expect caller.put("{path}/{number}", naming("dorm")).status() == 404
      expect caller.delete("{path}/{number}").status() == 404
    }

    expect caller.put("{path}/1", naming("dorm", bos_tv.id)).status() == 404
    expect caller.delete("{path}/1").status() == 404
    expect is_conflict(caller.put("{path}/1", naming("dorm")), "no_home")
    expect anns_page().body == before
  })
}

test "of two requests that race for the last place change, or for one network, only one succeeds" {
  (other, code) = each(("s", "no_place_changes_left"), ("r", "place_exists"))
  with_server(() => {
    a = settled_by_day_0().a
    for network in ["p", "q", "r", "s"] { _ = a.watch(network) }
    _ = (set_place(1, "p"), set_place(2, "q"))
    ann = log_in("ann")
    replies = simulate(
      only: [],
      () => tasks.map(
        [(1, "r"), (2, other)],
        ((number, at)) => ann.put("/household/places/{number}", naming(at)),
      ),
    )
    expect replies.count(it => it.status() == 204) == 1 and replies.any(it => is_conflict(it, code))
    expect anns_page().int_at("place_changes.left") == 0
  })
}
