// A player has to say where it is every day.
import server/scenarios { Reply, set_disk_fault }
import ./days { noon }
import ./scenes {
  is_allowed_as, is_conflict, is_protected_as, new_support_agent, put_on_air, settled_family,
  skip_to, watch_at_noon, with_server,
}

with scenarios

fn is_asked_to_report(reply: Reply) -> Bool { is_conflict(reply, "report_again") }

test "a phone that plays on at a hotel is asked where it is, and spends a pass" {
  with_server(() => {
    ann = settled_family("ann")
    skip_to(noon(1))
    expect is_allowed_as(ann.a.watch("hotel"), "short_trip")
    skip_to(noon(2) - 1s)
    expect is_allowed_as(ann.a.check(), "short_trip")

    // src/household.tests tries the very moment.
    for moment in [noon(2) + 1s, noon(3)] {
      skip_to(moment)
      expect is_asked_to_report(ann.a.check())
    }

    expect is_allowed_as(ann.a.watch("hotel"), "travel_pass")
    expect ann.page().int_at("passes.left") == 9
    expect is_allowed_as(ann.a.check(), "travel_pass")
  })
}

test "a TV that plays on at home keeps the home there" {
  with_server(() => {
    ann = settled_family("ann")
    for day in 1..=25 {
      watch_at_noon([ann.a], "campus", day)
      var answer = ann.tv.check()
      if is_asked_to_report(answer) { answer = ann.tv.watch("house") }
      expect is_allowed_as(answer, "on_home_network")
    }

    expect ann.page().text_at("home.source") == "learned"
  })
}

test "a live event needs no report until it ends" {
  with_server(() => {
    ann = settled_family("ann")
    skip_to(noon(1))
    sam = new_support_agent("sam")
    final = put_on_air(sam)
    _ = ann.tv.watch_live("house", final)

    skip_to(noon(4))
    expect is_protected_as(ann.tv.check(), "on_home_network")
    expect sam.delete("/events/{final}").status() == 204
    expect is_asked_to_report(ann.tv.check())
    expect is_allowed_as(ann.tv.watch("house"), "on_home_network")
  })
}

test "asking saves nothing, and a removed device isn't asked to report" {
  with_server(() => {
    ann = settled_family("ann")
    skip_to(noon(5))
    expect ann.log_in().delete("/devices/{ann.a.id}").status() == 204
    set_disk_fault(:full)
    expect is_asked_to_report(ann.tv.check()) and ann.a.check().status() == 401
    expect ann.tv.watch("house").status() == 507
    expect is_asked_to_report(ann.tv.check())
  })
}
