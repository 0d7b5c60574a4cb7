// A refused start ends what the device was watching, unless that's a live event which is on air.
import server/scenarios { Reply, kill, start }
import ./scenes {
  Player, give, is_allowed_as, is_conflict, is_not_watching, is_protected_as, is_refused_as, log_in,
  new_player, noon, passes_left, put_on_air, settled_by_day_0, skip_days, skip_to, take_back,
  with_server,
}

with scenarios

test "a phone that was refused for want of a pass has to spend one, once there's one to spend" {
  with_server(() => {
    a = settled_by_day_0().a
    skip_to(noon(3))
    ann = log_in("ann")
    spares = List.filled_by(10, i => new_player(ann, "Spare {i}"))
    for spare in spares { give(spare) }
    expect is_refused_as(a.watch("flat"), "no_passes_left")
    for spare in spares { expect take_back(spare).status() == 204 }

    kill()
    start([])
    expect is_not_watching(a.check())
    expect is_allowed_as(a.watch("flat"), "travel_pass") and passes_left() == 9
    skip_days(21)
    expect is_refused_as(a.watch("flat"), "pass_expired")
  })
}

test "a pass can be taken back from a phone that was refused, and hasn't started since" {
  with_server(() => {
    a = settled_by_day_0().a
    skip_to(noon(70))
    expect is_refused_as(a.watch("hotel"), "not_seen_at_home")
    skip_to(noon(70) + 5h)
    give(a)
    answer = a.check()
    expect take_back(a).status() == 204 and passes_left() == 10
    expect is_not_watching(answer)
  })
}

// It's 11:00 on day 26, and the pass that phone A spent at the hotel has an hour left.
fn in_last_hour_of_pass() -> Player {
  a = settled_by_day_0().a
  skip_to(noon(5))
  expect is_allowed_as(a.watch("hotel"), "travel_pass")
  skip_to(noon(26) - 1h)
  a
}

test "a refused start ends a live event only once it's off air" {
  with_server(() => {
    (a, admin) = (in_last_hour_of_pass(), log_in("admin"))
    final = put_on_air(admin)
    expect is_protected_as(a.watch_live("hotel", final), "travel_pass")

    skip_to(noon(26) + 1h)
    expect is_refused_as(a.watch("hotel"), "pass_expired")
    expect is_protected_as(a.check(), "pass_expired")

    expect admin.delete("/events/{final}").status() == 204
    expect is_refused_as(a.check(), "pass_expired")
    expect is_refused_as(a.watch("hotel"), "pass_expired")
    expect is_not_watching(a.check())
  })
}

test "a phone that's only told to stop keeps its playback, and uses a pass by going on" {
  with_server(() => {
    a = in_last_hour_of_pass()
    expect is_allowed_as(a.watch("hotel"), "travel_pass")

    skip_to(noon(26) + 1h)
    expect is_refused_as(a.check(), "pass_expired")
    give(a)
    expect is_allowed_as(a.check(), "travel_pass")
    expect is_conflict(take_back(a), "pass_used") and passes_left() == 8
  })
}
