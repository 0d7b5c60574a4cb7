import server/scenarios
import ./days { noon }
import ./scenes {
  device_field, is_allowed_as, is_protected_as, is_refused_as, log_in, new_player,
  new_support_agent, put_on_air, settled_family, settled_without_b, skip_to, with_server,
}

with scenarios

const for_a_week = `{"days":7,"note":"In hospital"}`

test "an exception lets an outside device watch until it ends, and spends no pass" {
  with_server(() => {
    (ann, sam) = (settled_family("ann"), new_support_agent("sam"))
    tablet = ann.add_device("Tablet")
    path = "/support/ann/devices/{tablet.id}/exception"
    expect ann.log_in().put(path, for_a_week).status() == 403
    expect sam.put(path, `{"days":366,"note":"Too long"}`).status() == 400
    expect sam.put(path, for_a_week).status() == 204

    skip_to(noon(6))
    expect is_allowed_as(tablet.watch("hospital"), "support_exception")
    page = ann.page()
    expect page.text_at(device_field(page, tablet, "exception.note")) == "In hospital"
    expect sam.get("/support/ann").int_at("passes.left") == 10

    skip_to(noon(7) - 1s)
    expect is_allowed_as(tablet.watch("hospital"), "support_exception")
    skip_to(noon(7) + 1s)
    expect is_refused_as(tablet.check(), "not_seen_at_home")
    expect sam.delete(path).text_at("error") == "no_exception"
  })
}

test "support can't interrupt a live event, by revoking an exception or by moving the home" {
  with_server(() => {
    (ann, sam) = (settled_family("ann"), new_support_agent("sam"))
    tablet = ann.add_device("Tablet")
    path = "/support/ann/devices/{tablet.id}/exception"
    expect sam.put(path, for_a_week).status() == 204
    final = put_on_air(sam)
    _ = (
      ann.tv.watch_live("house", final),
      tablet.watch_live("hospital", final),
      ann.a.watch("flat"),
    )

    expect sam.delete(path).status() == 204
    expect sam.put("/support/ann/home", `{"network":"flat"}`).status() == 204
    for player in [ann.tv, tablet] {
      expect player.check().text_at("status") == "outside"
      expect is_protected_as(player.check(), "not_seen_at_home")
    }

    expect ann.page().int_at("corrections.left") == 2
  })
}

test "staff can't make exceptions for themselves, or for nobody" {
  with_server(() => {
    sam = new_support_agent("sam")
    tv = new_player(sam, "TV")
    expect sam.put("/support/SAM/devices/{tv.id}/exception", for_a_week).status() == 403
    expect sam.get("/support/nobody").status() == 404
    expect sam.put("/support/admin/devices/{tv.id}/exception", for_a_week).status() == 404
  })
}

test "a device that belongs to a member of staff isn't staff" {
  with_server(() => {
    (ann, sam) = (settled_family("ann"), new_support_agent("sam"))
    tv = new_player(sam, "TV").client
    expect tv.get("/support/ann").status() == 401
    expect tv.put("/support/ann/devices/{ann.tv.id}/exception", for_a_week).status() == 401
    expect tv.post("/events", `{"title":"My film night"}`).status() == 401
  })
}

test "an exception outlasts the dismissal of whoever granted it, and its note outlasts it" {
  with_server(() => {
    ann = settled_without_b("ann")
    skip_to(noon(1))
    (sam, path) = (new_support_agent("sam"), "/support/ann/devices/{ann.b.id}/exception")
    expect sam.put(path, for_a_week).status() == 204
    expect log_in("admin").delete("/staff/sam").status() == 204
    expect sam.delete(path).status() == 403

    skip_to(noon(7))
    expect is_allowed_as(ann.b.watch("ward"), "support_exception")
    skip_to(noon(9))
    expect is_refused_as(ann.b.watch("ward"), "not_seen_at_home")
    page = ann.page()
    expect page.text_at(device_field(page, ann.b, "exception.note")) == "In hospital"
  })
}
