// A subscriber has a day in which to take back a pass.
import tasks
import server/scenarios { Reply, kill, start }
import ./scenes {
  Player, Players, anns_page, device_field, give, is_allowed_as, is_conflict, is_noon,
  is_not_watching, is_refused_as, log_in, new_player, new_support_agent, noon, pass_path,
  passes_left, put_on_air, settled_by_day_0, sign_up, skip_to, take_back, with_server,
}

with scenarios

// C and D haven't watched anywhere.
data Devices { tv: Player, a: Player, b: Player, c: Player, d: Player }

fn on_day_1() -> Devices {
  Players { tv, a, b } = settled_by_day_0()
  ann = log_in("ann")
  (c, d) = (new_player(ann, "C"), new_player(ann, "D"))
  skip_to(noon(1))
  Devices { tv, a, b, c, d }
}

fn pass_ends_on(player: Player, day: Int) -> Bool {
  page = anns_page()
  is_noon(page, device_field(page, player, "pass_ends_at"), day)
}

test "a pass that's taken back is returned once, and lets the device watch no more" {
  with_server(() => {
    c = on_day_1().c
    give(c)
    expect passes_left() == 9
    expect take_back(c).status() == 204
    page = anns_page()
    expect passes_left() == 10 and page.json_at(device_field(page, c, "pass_ends_at")) == "null"

    kill()
    start([])
    expect is_refused_as(c.watch("hotel"), "not_seen_at_home")
    expect is_conflict(take_back(c), "no_pass") and passes_left() == 10
  })
}

test "after 24 hours it's too late" {
  with_server(() => {
    Devices { c, d, .. } = on_day_1()
    for player in [c, d] { give(player) }
    skip_to(noon(2) - 1s)
    expect take_back(c).status() == 204 and passes_left() == 9

    skip_to(noon(2) + 1s)  // src/household.tests tries the very moment.
    before = anns_page().body
    expect is_conflict(take_back(d), "too_late") and anns_page().body == before
    expect passes_left() == 9 and pass_ends_on(d, 22)
  })
}

test "a device that watched at home on its pass goes on, and gets another when it travels" {
  with_server(() => {
    a = on_day_1().a
    give(a)
    _ = a.watch("house")
    expect take_back(a).status() == 204 and passes_left() == 10
    expect is_allowed_as(a.check(), "on_home_network")

    skip_to(noon(10))
    expect is_allowed_as(a.watch("hotel"), "travel_pass")
    expect pass_ends_on(a, 31) and passes_left() == 9
  })
}

test "a device goes back to its earlier pass" {
  with_server(() => {
    a = on_day_1().a
    skip_to(noon(5))
    expect is_allowed_as(a.watch("hotel"), "travel_pass")
    skip_to(noon(26) + 1s)
    expect is_conflict(take_back(a), "no_pass")
    give(a)
    expect passes_left() == 8

    kill()
    start([])
    expect take_back(a).status() == 204 and passes_left() == 9 and pass_ends_on(a, 26)
    expect is_refused_as(a.watch("hotel"), "pass_expired")
  })
}

test "a household that had no passes left has one again, and the others' passes stay" {
  with_server(() => {
    Devices { tv, a, b, c, d } = on_day_1()
    for moment in [noon(1), noon(22) + 500ms] {
      skip_to(moment)
      for player in [tv, a, b, c, d] { give(player) }
    }

    expect passes_left() == 0 and is_noon(anns_page(), "passes.next_at", 366)
    expect take_back(d).status() == 204
    expect anns_page().json_at("passes") == `{"left":1,"next_at":null}`
    expect pass_ends_on(d, 22)
    for player in [tv, a, b, c] { expect pass_ends_on(player, 43) }
  })
}

test "only the subscriber can take back a pass" {
  with_server(() => {
    c = on_day_1().c
    give(c)
    sam = new_support_agent("sam")
    expect c.client.delete(pass_path(c)).status() == 401
    expect sign_up("bo").delete(pass_path(c)).status() == 404
    expect sam.delete(pass_path(c)).status() == 404
    expect sam.delete("/support/ann{pass_path(c)}").status() == 404
    expect log_in("ann").delete("/devices/nothing/pass").status() == 404
    expect passes_left() == 9 and pass_ends_on(c, 22)
  })
}

test "a pass that's been watched on stays, whether it was given or a start spent it" {
  with_server(() => {
    Devices { a, c, .. } = on_day_1()
    skip_to(noon(5))
    give(c)
    for player in [a, c] {
      expect is_allowed_as(player.watch("hotel"), "travel_pass")
      expect player.client.delete("/playback").status() == 204
    }

    kill()
    start([])
    for (day, code) in [(5, "pass_used"), (6, "too_late"), (26, "no_pass")] {
      skip_to(noon(day) + 1h)
      before = anns_page().body
      for player in [a, c] { expect is_conflict(take_back(player), code) }
      expect anns_page().body == before
    }
  })
}

test "a device can't watch for ever on passes that are taken back every day" {
  only_goes_on = each(true, false)
  with_server(() => {
    c = on_day_1().c
    give(c)
    _ = c.watch("flat")

    // To go on, it reports just before it's given the pass, and never starts on it. That report is
    // refused, which leaves it nothing to go on with.
    for day in 23..53 {
      skip_to(noon(day))
      ann = log_in("ann")
      if only_goes_on { _ = c.watch("flat") }
      _ = ann.post(pass_path(c), "")
      if not only_goes_on { _ = c.watch("flat") }
      told = c.check()
      expect if only_goes_on { is_not_watching(told) } else { is_allowed_as(told, "travel_pass") }
      skip_to(noon(day) + 23h)
      _ = ann.delete(pass_path(c))
    }

    expect passes_left() == if only_goes_on { 9 } else { 7 }
  })
}

// C's first pass has just ended, in the middle of something that it started an hour before.
fn renewed_while_watching(is_live: Bool) -> Player {
  c = on_day_1().c
  give(c)
  skip_to(noon(22) - 1h)
  final = put_on_air(log_in("admin"))
  _ = if is_live { c.watch_live("flat", final) } else { c.watch("flat") }
  skip_to(noon(22) + 1s)
  give(c)
  c
}

test "a device that went on with its pass can't hide that by stopping or coming home" {
  comes_home = each(true, false)
  with_server(() => {
    c = renewed_while_watching(is_live: false)
    expect is_allowed_as(c.check(), "travel_pass")
    _ = if comes_home { c.watch("house") } else { c.client.delete("/playback") }
    expect is_conflict(take_back(c), "pass_used") and passes_left() == 8
  })
}

test "taking back a pass doesn't interrupt a live event" {
  with_server(() => {
    c = renewed_while_watching(is_live: true)
    expect take_back(c).status() == 204
    expect is_allowed_as(c.check(), "not_seen_at_home")
  })
}

test "a repeated request returns only one pass" {
  with_server(() => {
    Devices { c, d, .. } = on_day_1()
    for player in [c, d] { give(player) }
    ann = log_in("ann")
    statuses = simulate(only: [], () => tasks.map_index(2, _ => ann.delete(pass_path(c)).status()))
    expect statuses.sorted() == [204, 409] and passes_left() == 9
  })
}

test "when a device starts as its pass is taken back, it's watched on or returned, and not both" {
  with_server(() => {
    c = on_day_1().c
    give(c)
    ann = log_in("ann")
    (taken, started) =
      simulate(only: [], () => tasks.all(() => ann.delete(pass_path(c)), () => c.watch("hotel")))
    if taken.status() == 204 {
      expect is_refused_as(started, "not_seen_at_home") and passes_left() == 10
    } else {
      expect is_conflict(taken, "pass_used")
      expect is_allowed_as(started, "travel_pass") and passes_left() == 9
    }
  })
}

test "taking back a pass counts toward the subscriber's changes a minute" {
  with_server(() => {
    (c, ann) = (on_day_1().c, log_in("ann"))
    statuses = List.filled_by(100, _ => {
      _ = ann.post(pass_path(c), "")
      ann.delete(pass_path(c)).status()
    })

    expect statuses[..50].all(status => status == 204) and statuses.has(429)
  })
}
