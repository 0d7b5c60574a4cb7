// Rejoining the live event that a device is already watching costs nothing.
import server/scenarios
import ./scenes {
  Player, anns_page, give, is_protected_as, log_in, noon, passes_left, put_on_air, settled_by_day_0,
  skip_to, take_back, with_server,
}

with scenarios

// Phone A started this event at a hotel on the last evening of a short trip, and it's now 00:05.
fn watching_past_midnight() -> (Player, Text) {
  (a, final) = (settled_by_day_0().a, put_on_air(log_in("admin")))
  skip_to(noon(2) + 11h)
  expect is_protected_as(a.watch_live("hotel", final), "short_trip")
  skip_to(noon(2) + 12h + 5m)
  (a, final)
}

test "rejoining the final spends no pass, but starting another event does" {
  with_server(() => {
    (a, final) = watching_past_midnight()
    rejoined = a.watch_live("hotel", final)
    expect passes_left() == 10 and anns_page().json_at("devices.1.pass_ends_at") == "null"
    expect is_protected_as(rejoined, "pass_available") and rejoined.text_at("status") == "traveling"
    expect is_protected_as(a.watch_live("hotel", put_on_air(log_in("admin"))), "travel_pass")
      and passes_left() == 9
  })
}

test "rejoining the final doesn't use a pass that the phone was given" {
  with_server(() => {
    (a, final) = watching_past_midnight()
    give(a)
    expect is_protected_as(a.watch_live("hotel", final), "travel_pass")
    expect take_back(a).status() == 204 and passes_left() == 10
    expect is_protected_as(a.check(), "pass_available")
  })
}
