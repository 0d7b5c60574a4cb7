// A player has to say where it is every day.
import server/scenarios { Reply, set_disk_fault }
import ./scenes {
  Players, anns_page, is_allowed_as, is_conflict, is_protected_as, log_in, new_support_agent, noon,
  put_on_air, settled_by_day_0, skip_to, watch_at_noon, with_server,
}

with scenarios

fn is_asked_to_report(reply: Reply) -> Bool { is_conflict(reply, "report_again") }

test "a phone that plays on at a hotel is asked where it is, and spends a pass" {
  with_server(() => {
    Players { a, .. } = settled_by_day_0()
    skip_to(noon(1))
    expect is_allowed_as(a.watch("hotel"), "short_trip")
    skip_to(noon(2) - 1s)
    expect is_allowed_as(a.check(), "short_trip")

    // src/household.tests tries the very moment.
    for moment in [noon(2) + 1s, noon(3)] {
      skip_to(moment)
      expect is_asked_to_report(a.check())
    }

    expect is_allowed_as(a.watch("hotel"), "travel_pass")
    expect anns_page().int_at("passes.left") == 9
    expect is_allowed_as(a.check(), "travel_pass")
  })
}

test "a TV that plays on at home keeps the home there" {
  with_server(() => {
    Players { tv, a, .. } = settled_by_day_0()
    for day in 1..=25 {
      watch_at_noon([a], "campus", day)
      var answer = tv.check()
      if is_asked_to_report(answer) { answer = tv.watch("house") }
      expect is_allowed_as(answer, "on_home_network")
    }

    expect anns_page().text_at("home.source") == "learned"
  })
}

test "a live event needs no report until it ends" {
  with_server(() => {
    Players { tv, .. } = settled_by_day_0()
    skip_to(noon(1))
    sam = new_support_agent("sam")
    final = put_on_air(sam)
    _ = tv.watch_live("house", final)

    skip_to(noon(4))
    expect is_protected_as(tv.check(), "on_home_network")
    expect sam.delete("/events/{final}").status() == 204
    expect is_asked_to_report(tv.check())
    expect is_allowed_as(tv.watch("house"), "on_home_network")
  })
}

test "asking saves nothing, and a removed device isn't asked to report" {
  with_server(() => {
    Players { tv, a, .. } = settled_by_day_0()
    skip_to(noon(5))
    expect log_in("ann").delete("/devices/{a.id}").status() == 204
    set_disk_fault(:full)
    expect is_asked_to_report(tv.check()) and a.check().status() == 401
    expect tv.watch("house").status() == 507
    expect is_asked_to_report(tv.check())
  })
}
