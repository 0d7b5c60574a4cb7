// A subscriber has a day in which to take back a pass.
import tasks
import server/scenarios { Reply, kill, start }
import ./days { noon }
import ./scenes {
  Family, Player, device_field, is_allowed_as, is_conflict, is_noon, is_not_watching, is_refused_as,
  log_in, new_support_agent, pass_path, put_on_air, settled_family, sign_up, skip_to, with_server,
}

with scenarios

// Also returns a new device, which hasn't watched anywhere.
fn on_day_1() -> (Family, Player) {
  ann = settled_family("ann")
  skip_to(noon(1))
  (ann, ann.add_device("C"))
}

fn Family.pass_ends_on(self, player: Player, day: Int) -> Bool {
  page = @page()
  is_noon(page, device_field(page, player, "pass_ends_at"), day)
}

test "a pass that's taken back is returned once, and lets the device watch no more" {
  with_server(() => {
    (ann, c) = on_day_1()
    ann.give_pass(c)
    expect ann.passes_left() == 9
    expect ann.take_back_pass(c).status() == 204
    page = ann.page()
    expect ann.passes_left() == 10 and page.json_at(device_field(page, c, "pass_ends_at")) == "null"

    kill()
    start([])
    expect is_refused_as(c.watch("hotel"), "not_seen_at_home")
    expect is_conflict(ann.take_back_pass(c), "no_pass") and ann.passes_left() == 10
  })
}

test "after 24 hours it's too late" {
  with_server(() => {
    (ann, c) = on_day_1()
    d = ann.add_device("D")
    for player in [c, d] { ann.give_pass(player) }
    skip_to(noon(2) - 1s)
    expect ann.take_back_pass(c).status() == 204 and ann.passes_left() == 9

    skip_to(noon(2) + 1s)  // src/household.tests tries the very moment.
    before = ann.page().body
    expect is_conflict(ann.take_back_pass(d), "too_late") and ann.page().body == before
    expect ann.passes_left() == 9 and ann.pass_ends_on(d, 22)
  })
}

test "a device that watched at home on its pass goes on, and gets another when it travels" {
  with_server(() => {
    (ann, _) = on_day_1()
    ann.give_pass(ann.a)
    _ = ann.a.watch("house")
    expect ann.take_back_pass(ann.a).status() == 204 and ann.passes_left() == 10
    expect is_allowed_as(ann.a.check(), "on_home_network")

    skip_to(noon(10))
    expect is_allowed_as(ann.a.watch("hotel"), "travel_pass")
    expect ann.pass_ends_on(ann.a, 31) and ann.passes_left() == 9
  })
}

test "a device goes back to its earlier pass" {
  with_server(() => {
    (ann, _) = on_day_1()
    skip_to(noon(5))
    expect is_allowed_as(ann.a.watch("hotel"), "travel_pass")
    skip_to(noon(26) + 1s)
    expect is_conflict(ann.take_back_pass(ann.a), "no_pass")
    ann.give_pass(ann.a)
    expect ann.passes_left() == 8

    kill()
    start([])
    expect ann.take_back_pass(ann.a).status() == 204
      and ann.passes_left() == 9
      and ann.pass_ends_on(ann.a, 26)
    expect is_refused_as(ann.a.watch("hotel"), "pass_expired")
  })
}

test "a household that had no passes left has one again, and the others' passes stay" {
  with_server(() => {
    (ann, c) = on_day_1()
    d = ann.add_device("D")
    for moment in [noon(1), noon(22) + 500ms] {
      skip_to(moment)
      for player in [ann.tv, ann.a, ann.b, c, d] { ann.give_pass(player) }
    }

    expect ann.passes_left() == 0 and is_noon(ann.page(), "passes.next_at", 366)
    expect ann.take_back_pass(d).status() == 204
    expect ann.page().json_at("passes") == `{"left":1,"next_at":null}`
    expect ann.pass_ends_on(d, 22)
    for player in [ann.tv, ann.a, ann.b, c] { expect ann.pass_ends_on(player, 43) }
  })
}

test "only the subscriber can take back a pass" {
  with_server(() => {
    (ann, c) = on_day_1()
    ann.give_pass(c)
    sam = new_support_agent("sam")
    expect c.client.delete(pass_path(c)).status() == 401
    expect sign_up("bo").delete(pass_path(c)).status() == 404
    expect sam.delete(pass_path(c)).status() == 404
    expect sam.delete("/support/ann{pass_path(c)}").status() == 404
    expect ann.log_in().delete("/devices/nothing/pass").status() == 404
    expect ann.passes_left() == 9 and ann.pass_ends_on(c, 22)
  })
}

test "a pass that's been watched on stays, whether it was given or a start spent it" {
  with_server(() => {
    (ann, c) = on_day_1()
    skip_to(noon(5))
    ann.give_pass(c)
    for player in [ann.a, c] {
      expect is_allowed_as(player.watch("hotel"), "travel_pass")
      expect player.client.delete("/playback").status() == 204
    }

    kill()
    start([])
    for (day, code) in [(5, "pass_used"), (6, "too_late"), (26, "no_pass")] {
      skip_to(noon(day) + 1h)
      before = ann.page().body
      for player in [ann.a, c] { expect is_conflict(ann.take_back_pass(player), code) }
      expect ann.page().body == before
    }
  })
}

// C has watched at the flat, on a pass that ends on day 22.
fn after_a_used_pass() -> (Family, Player) {
  (ann, c) = on_day_1()
  ann.give_pass(c)
  _ = c.watch("flat")
  (ann, c)
}

test "a device can't watch for ever on passes that are taken back every day" {
  with_server(() => {
    (ann, c) = after_a_used_pass()
    for day in 23..53 {
      skip_to(noon(day))
      _ = ann.log_in().post(pass_path(c), "")
      _ = c.watch("flat")
      expect is_allowed_as(c.check(), "travel_pass")
      skip_to(noon(day) + 23h)
      _ = ann.take_back_pass(c)
    }

    expect ann.passes_left() == 7
  })
}

test "a pass that's given after each day's refused start lets nothing go on, and costs nothing" {
  with_server(() => {
    (ann, c) = after_a_used_pass()
    for day in 23..53 {
      skip_to(noon(day))
      expect is_refused_as(c.watch("flat"), "not_seen_at_home")
      ann.give_pass(c)
      expect is_not_watching(c.check())
      skip_to(noon(day) + 23h)
      expect ann.take_back_pass(c).status() == 204
    }

    expect ann.passes_left() == 9
  })
}

// C's first pass has just ended, in the middle of something that it started an hour before.
fn renewed_while_watching(is_live: Bool) -> (Family, Player) {
  (ann, c) = on_day_1()
  ann.give_pass(c)
  skip_to(noon(22) - 1h)
  final = put_on_air(log_in("admin"))
  _ = if is_live { c.watch_live("flat", final) } else { c.watch("flat") }
  skip_to(noon(22) + 1s)
  ann.give_pass(c)
  (ann, c)
}

test "a device that went on with its pass can't hide that by stopping or coming home" {
  comes_home = each(true, false)
  with_server(() => {
    (ann, c) = renewed_while_watching(is_live: false)
    expect is_allowed_as(c.check(), "travel_pass")
    _ = if comes_home { c.watch("house") } else { c.client.delete("/playback") }
    expect is_conflict(ann.take_back_pass(c), "pass_used") and ann.passes_left() == 8
  })
}

test "taking back a pass doesn't interrupt a live event" {
  with_server(() => {
    (ann, c) = renewed_while_watching(is_live: true)
    expect ann.take_back_pass(c).status() == 204
    expect is_allowed_as(c.check(), "not_seen_at_home")
  })
}

test "a repeated request returns only one pass" {
  with_server(() => {
    (ann, c) = on_day_1()
    for player in [c, ann.b] { ann.give_pass(player) }
    owner = ann.log_in()
    statuses =
      simulate(only: [], () => tasks.map_index(2, _ => owner.delete(pass_path(c)).status()))
    expect statuses.sorted() == [204, 409] and ann.passes_left() == 9
  })
}

test "when a device starts as its pass is taken back, it's watched on or returned, and not both" {
  with_server(() => {
    (ann, c) = on_day_1()
    ann.give_pass(c)
    owner = ann.log_in()
    (taken, started) =
      simulate(only: [], () => tasks.all(() => owner.delete(pass_path(c)), () => c.watch("hotel")))
    if taken.status() == 204 {
      expect is_refused_as(started, "not_seen_at_home") and ann.passes_left() == 10
    } else {
      expect is_conflict(taken, "pass_used")
      expect is_allowed_as(started, "travel_pass") and ann.passes_left() == 9
    }
  })
}

test "taking back a pass counts toward the subscriber's changes a minute" {
  with_server(() => {
    (ann, c) = on_day_1()
    owner = ann.log_in()
    statuses = List.filled_by(100, _ => {
      _ = owner.post(pass_path(c), "")
      owner.delete(pass_path(c)).status()
    })

    expect statuses[..50].all(status => status == 204) and statuses.has(429)
  })
}
