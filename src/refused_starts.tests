// A refused start ends what the device was watching, unless that's a live event which is on air.
import server/scenarios { Reply, kill, start }
import ./scenes {
  give, is_allowed_as, is_refused_as, log_in, new_player, noon, passes_left, settled_by_day_0,
  skip_days, skip_to, take_back, with_server,
}

with scenarios

fn is_not_watching(reply: Reply) -> Bool {
  reply.status() == 404 and reply.text_at("error") == "not_watching"
}

test "a phone that was refused for want of a pass has to spend one, once there's one to spend" {
  with_server(() => {
    a = settled_by_day_0().a
    skip_to(noon(3))
    ann = log_in("ann")
    spares = List.filled_by(10, i => new_player(ann, "Spare {i}"))
    for spare in spares { give(spare) }
    expect is_refused_as(a.watch("flat"), "no_passes_left")
    for spare in spares { expect take_back(spare).status() == 204 }

    kill()
    start([])
    expect is_not_watching(a.check())
    expect is_allowed_as(a.watch("flat"), "travel_pass") and passes_left() == 9
    skip_days(21)
    expect is_refused_as(a.watch("flat"), "pass_expired")
  })
}

test "a pass can be taken back from a phone that was refused, and hasn't started since" {
  with_server(() => {
    a = settled_by_day_0().a
    skip_to(noon(70))
    expect is_refused_as(a.watch("hotel"), "not_seen_at_home")
    skip_to(noon(70) + 5h)
    give(a)
    answer = a.check()
    expect take_back(a).status() == 204 and passes_left() == 10
    expect is_not_watching(answer)
  })
}
