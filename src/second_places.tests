// Naming a second place, and watching there.
import tasks
import time
import server/scenarios { Reply, kill, start, wait }
import ./days { noon }
import ./scenes {
  Family, Player, device_field, is_allowed_as, is_conflict, is_noon, is_protected_as, is_refused_as,
  log_in, new_family, new_player, new_support_agent, place_body, put_on_air, settled_family,
  settled_without_b, sign_up, skip_to, watch_at_noon, with_server,
}

with scenarios

fn Family.set_place(self, number: Int, network: Str, device: Text? = none) -> Reply {
  @log_in().put("/household/places/{number}", place_body(network, device))
}

fn Family.delete_place(self, number: Int) -> Reply {
  @log_in().delete("/household/places/{number}")
}

test "the subscriber has three place changes a year, and support needs none" {
  with_server(() => {
    ann = settled_family("ann")
    skip_to(noon(1))
    for network in ["p", "q", "r", "s"] { _ = ann.a.watch(network) }
    expect ann.set_place(1, "p").status() == 204
    expect is_conflict(ann.set_place(2, "house"), "is_home")
    expect is_conflict(ann.set_place(2, "p"), "place_exists")
    expect is_conflict(ann.set_place(2, "nowhere"), "unused_network")
    expect ann.set_place(3, "q").status() == 404

    expect ann.set_place(2, "q").status() == 204 and ann.set_place(1, "r").status() == 204
    spent = ann.page()
    expect spent.int_at("place_changes.left") == 0
    expect is_noon(spent, "place_changes.next_at", 366)

    expect ann.delete_place(2).status() == 204
    expect is_conflict(ann.set_place(2, "s"), "no_place_changes_left")
    expect log_in("admin").put("/support/ann/places/2", place_body("s")).status() == 204
    page = ann.page()
    expect page.json_at("places")
      == `[{"number":1,"network":"r","device":null},{"number":2,"network":"s","device":null}]`
    expect page.json_at("place_changes") == spent.json_at("place_changes")
  })
}

test "another number, someone else's device and a place that isn't set get 404, before any 409" {
  (name, path) = each(("ann", "/household/places"), ("admin", "/support/ann/places"))
  with_server(() => {
    ann = new_family("ann")
    _ = ann.tv.watch("dorm")
    (caller, bos_tv) = (log_in(name), new_player(sign_up("bo"), "TV"))
    before = ann.page().body
    for number in ["0", "3", "-1", "one"] {
      expect caller.put("{path}/{number}", place_body("dorm")).status() == 404
      expect caller.delete("{path}/{number}").status() == 404
    }

    expect caller.put("{path}/1", place_body("dorm", bos_tv.id)).status() == 404
    expect caller.delete("{path}/1").status() == 404
    expect is_conflict(caller.put("{path}/1", place_body("dorm")), "no_home")
    expect ann.page().body == before
  })
}

test "of two requests that race for the last place change, or for one network, only one succeeds" {
  (other, code) = each(("s", "no_place_changes_left"), ("r", "place_exists"))
  with_server(() => {
    ann = settled_family("ann")
    for network in ["p", "q", "r", "s"] { _ = ann.a.watch(network) }
    _ = (ann.set_place(1, "p"), ann.set_place(2, "q"))
    owner = ann.log_in()
    replies = simulate(
      only: [],
      () => tasks.map(
        [(1, "r"), (2, other)],
        ((number, at)) => owner.put("/household/places/{number}", place_body(at)),
      ),
    )
    expect replies.count(it => it.status() == 204) == 1 and replies.any(it => is_conflict(it, code))
    expect ann.page().int_at("place_changes.left") == 0
  })
}

// Phone A starts at the dorm on day 1, and the subscriber makes it place 1.
fn with_dorm_named() -> Family {
  ann = settled_family("ann")
  watch_at_noon([ann.a], "dorm", 1)
  expect ann.set_place(1, "dorm").status() == 204
  ann
}

fn is_at_second_place(reply: Reply) -> Bool {
  is_allowed_as(reply, "second_place") and reply.text_at("status") == "traveling"
}

// The day at whose start the device's membership ends.
fn Family.member_until(self, player: Player) -> Int? {
  page = @page()
  field = device_field(page, player, "member_until")
  if page.json_at(field) == "null" { return none }

  end = time.parse(page.text_at(field)) else panic("that isn't a time")
  seconds = (end - (noon(0) - 12h)).seconds()
  expect seconds % 86_400 == 0
  seconds / 86_400
}

test "a student watches at the dorm for 120 days after leaving home, even after a restart" {
  with_server(() => {
    ann = with_dorm_named()
    c = ann.add_device("C")
    expect ann.page().json_at("places") == `[{"number":1,"network":"dorm","device":null}]`
    expect ann.page().json_at("place_changes") == `{"left":2,"next_at":null}`
    expect ann.member_until(ann.a) == 120 and ann.member_until(c) is none
    kill()
    start([])

    for day in 2..=119 {
      wait(2s)  // Only time that really passes refills a caller's rate limit.
      skip_to(noon(day))
      expect is_at_second_place(ann.a.watch("dorm"))
    }

    expect ann.page().text_at("home.network") == "house" and ann.page().int_at("passes.left") == 10
    skip_to(noon(120))
    expect is_refused_as(ann.a.watch("dorm"), "not_seen_at_home")
      and ann.member_until(ann.a) is none

    watch_at_noon([ann.a], "house", 121)
    skip_to(noon(125))
    expect is_at_second_place(ann.a.watch("dorm"))
  })
}

test "the cottage's TV watches there for 14 days after a member has" {
  with_server(() => {
    ann = settled_family("ann")
    (c, d) = (ann.add_device("C"), ann.add_device("D"))
    skip_to(noon(1))
    expect is_refused_as(c.watch("cottage"), "not_seen_at_home")
    expect ann.set_place(1, "cottage", c.id).status() == 204
    refused = c.watch("cottage")
    expect is_refused_as(refused, "needs_member") and refused.text_at("status") == "outside"
    expect refused.text_at("explanation").contains("Watch there first on a device from home")

    skip_to(noon(5))
    expect is_at_second_place(ann.a.watch("cottage")) and is_at_second_place(c.watch("cottage"))
    expect is_refused_as(d.watch("cottage"), "not_seen_at_home")
    expect is_refused_as(c.watch("hotel"), "not_seen_at_home")

    skip_to(noon(18))
    expect is_at_second_place(c.watch("cottage"))
    skip_to(noon(19))
    expect is_refused_as(c.watch("cottage"), "needs_member")
  })
}

test "a member's ninth network of the day does nothing for the device that's kept there" {
  with_server(() => {
    ann = settled_without_b("ann")
    skip_to(noon(1))
    expect is_refused_as(ann.b.watch("cottage"), "not_seen_at_home")
    expect ann.set_place(1, "cottage", ann.b.id).status() == 204
    for train in 0..8 {
      expect is_allowed_as(ann.a.watch("train {train}"), "short_trip")
    }

    expect is_at_second_place(ann.a.watch("cottage"))
    expect is_refused_as(ann.b.watch("cottage"), "needs_member")

    skip_to(noon(2))
    expect is_at_second_place(ann.a.watch("cottage")) and is_at_second_place(ann.b.watch("cottage"))
  })
}

test "a kept device stops when the member that visited is removed" {
  with_server(() => {
    ann = with_dorm_named()
    c = ann.add_device("C")
    expect ann.set_place(1, "dorm", c.id).status() == 204
    expect ann.page().int_at("place_changes.left") == 2
    expect ann.page().text_at("places.0.device") == c.id

    skip_to(noon(2))
    expect is_at_second_place(c.watch("dorm"))
    expect ann.log_in().delete("/devices/{ann.a.id}").status() == 204
    expect is_refused_as(c.check(), "needs_member")
    expect ann.log_in().delete("/devices/{c.id}").status() == 204
    expect ann.page().json_at("places.0.device") == "null"
  })
}

test "watching at a second place earns no short trip and no new pass" {
  with_server(() => {
    ann = with_dorm_named()
    watch_at_noon([ann.a], "dorm", 10)
    expect is_allowed_as(ann.a.watch("train"), "travel_pass")
    expect ann.page().int_at("passes.left") == 9

    for day in [11, 32] {
      skip_to(noon(day))
      expect is_at_second_place(ann.a.watch("dorm"))
    }

    expect is_refused_as(ann.a.watch("train"), "pass_expired")
  })
}

test "deleting a place doesn't interrupt a live event there, but stops anything else" {
  with_server(() => {
    ann = with_dorm_named()
    skip_to(noon(70))
    final = put_on_air(new_support_agent("sam"))
    expect is_at_second_place(ann.a.watch_live("dorm", final))
      and is_at_second_place(ann.b.watch("dorm"))
    expect ann.delete_place(1).status() == 204

    answer = ann.a.check()
    expect is_protected_as(answer, "not_seen_at_home") and answer.text_at("status") == "outside"
    expect is_refused_as(ann.b.check(), "not_seen_at_home")
  })
}

test "a place and a membership outlast a move, and the place can be made the home" {
  with_server(() => {
    ann = with_dorm_named()
    for day in 1..=21 { watch_at_noon([ann.tv, ann.b], "flat", day) }
    expect ann.page().text_at("home.network") == "flat" and is_noon(ann.page(), "home.since", 21)

    skip_to(noon(100))
    expect is_at_second_place(ann.a.watch("dorm"))
    expect ann.member_until(ann.a) == 120 and ann.member_until(ann.b) == 141

    expect ann.log_in().put("/household/home", `{"network":"dorm"}`).status() == 204
    expect ann.page().json_at("places") == "[]" and ann.page().int_at("place_changes.left") == 2
    expect ann.member_until(ann.a) == 220
  })
}

test "naming the old home confirms the move, and the TV that stayed there watches on" {
  with_server(() => {
    ann = settled_family("ann")
    for day in [1, 22, 23, 24, 25, 26, 27] { watch_at_noon([ann.a, ann.b], "cottage", day) }
    expect ann.page().text_at("home.previous.network") == "house"
    expect ann.set_place(1, "house").status() == 204
    expect ann.page().json_at("home.previous") == "null"

    skip_to(noon(28))
    expect is_at_second_place(ann.tv.watch("house"))
    expect ann.page().text_at("home.network") == "cottage"
  })
}

test "when the old home is named as the TV takes it back, it's the home or a place, and not both" {
  with_server(() => {
    ann = settled_family("ann")
    for day in [1, 22, 23, 24, 25, 26, 27] { watch_at_noon([ann.a, ann.b], "cottage", day) }
    owner = ann.log_in()
    (named, started) = simulate(
      only: [],
      () => tasks.all(
        () => owner.put("/household/places/1", place_body("house")),
        () => ann.tv.watch("house"),
      ),
    )

    page = ann.page()
    if named.status() == 204 {
      expect is_at_second_place(started) and page.text_at("home.network") == "cottage"
    } else {
      expect is_conflict(named, "is_home") and is_allowed_as(started, "on_home_network")
      expect page.json_at("places") == "[]"
    }
  })
}
