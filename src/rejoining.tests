// Rejoining the live event that a device is already watching costs nothing.
import server/scenarios
import ./days { noon }
import ./scenes {
  Family, is_protected_as, log_in, put_on_air, settled_family, skip_to, with_server,
}

with scenarios

// Phone A started this event at a hotel on the last evening of a short trip, and it's now 00:05.
fn watching_past_midnight() -> (Family, Text) {
  (ann, final) = (settled_family("ann"), put_on_air(log_in("admin")))
  skip_to(noon(2) + 11h)
  expect is_protected_as(ann.a.watch_live("hotel", final), "short_trip")
  skip_to(noon(2) + 12h + 5m)
  (ann, final)
}

test "rejoining the final spends no pass, but starting another event does" {
  with_server(() => {
    (ann, final) = watching_past_midnight()
    rejoined = ann.a.watch_live("hotel", final)
    expect ann.passes_left() == 10 and ann.page().json_at("devices.1.pass_ends_at") == "null"
    expect is_protected_as(rejoined, "pass_available") and rejoined.text_at("status") == "traveling"
    expect is_protected_as(ann.a.watch_live("hotel", put_on_air(log_in("admin"))), "travel_pass")
      and ann.passes_left() == 9
  })
}

test "rejoining the final doesn't use a pass that the phone was given" {
  with_server(() => {
    (ann, final) = watching_past_midnight()
    ann.give_pass(ann.a)
    expect is_protected_as(ann.a.watch_live("hotel", final), "travel_pass")
    expect ann.take_back_pass(ann.a).status() == 204 and ann.passes_left() == 10
    expect is_protected_as(ann.a.check(), "pass_available")
  })
}
