// A refused start ends what the device was watching, unless that's a live event which is on air.
import server/scenarios { Reply, kill, start }
import ./days { noon }
import ./scenes {
  Family, is_allowed_as, is_conflict, is_not_watching, is_protected_as, is_refused_as, log_in,
  put_on_air, settled_family, skip_to, with_server,
}

with scenarios

test "a phone that was refused for want of a pass has to spend one, once there's one to spend" {
  with_server(() => {
    ann = settled_family("ann")
    skip_to(noon(3))
    spares = List.filled_by(10, i => ann.add_device("Spare {i}"))
    for spare in spares { ann.give_pass(spare) }
    expect is_refused_as(ann.a.watch("flat"), "no_passes_left")
    for spare in spares { expect ann.take_back_pass(spare).status() == 204 }

    kill()
    start([])
    expect is_not_watching(ann.a.check())
    expect is_allowed_as(ann.a.watch("flat"), "travel_pass") and ann.passes_left() == 9
    skip_to(noon(24) + 1s)
    expect is_refused_as(ann.a.watch("flat"), "pass_expired")
  })
}

test "a pass can be taken back from a phone that was refused, and hasn't started since" {
  with_server(() => {
    ann = settled_family("ann")
    skip_to(noon(70))
    expect is_refused_as(ann.a.watch("hotel"), "not_seen_at_home")
    skip_to(noon(70) + 5h)
    ann.give_pass(ann.a)
    answer = ann.a.check()
    expect ann.take_back_pass(ann.a).status() == 204 and ann.passes_left() == 10
    expect is_not_watching(answer)
  })
}

// It's 11:00 on day 26, and the pass that phone A spent at the hotel has an hour left.
fn in_last_hour_of_pass() -> Family {
  ann = settled_family("ann")
  skip_to(noon(5))
  expect is_allowed_as(ann.a.watch("hotel"), "travel_pass")
  skip_to(noon(26) - 1h)
  ann
}

test "a refused start ends a live event only once it's off air" {
  with_server(() => {
    (ann, admin) = (in_last_hour_of_pass(), log_in("admin"))
    final = put_on_air(admin)
    expect is_protected_as(ann.a.watch_live("hotel", final), "travel_pass")

    skip_to(noon(26) + 1h)
    expect is_refused_as(ann.a.watch("hotel"), "pass_expired")
    expect is_protected_as(ann.a.check(), "pass_expired")

    expect admin.delete("/events/{final}").status() == 204
    expect is_refused_as(ann.a.check(), "pass_expired")
    expect is_refused_as(ann.a.watch("hotel"), "pass_expired")
    expect is_not_watching(ann.a.check())
  })
}

test "a phone that's only told to stop keeps its playback, and uses a pass by going on" {
  with_server(() => {
    ann = in_last_hour_of_pass()
    expect is_allowed_as(ann.a.watch("hotel"), "travel_pass")

    skip_to(noon(26) + 1h)
    expect is_refused_as(ann.a.check(), "pass_expired")
    ann.give_pass(ann.a)
    expect is_allowed_as(ann.a.check(), "travel_pass")
    expect is_conflict(ann.take_back_pass(ann.a), "pass_used") and ann.passes_left() == 8
  })
}
