import server/scenarios { anonymous }
import ./scenes { log_in, new_support_agent, put_on_air, sign_up, with_server }

with scenarios

test "staff put an event on air and end it, and anyone can list it" {
  with_server(() => {
    (sam, ann) = (new_support_agent("sam"), sign_up("ann"))
    expect ann.post("/events", `{"title":"My film night"}`).status() == 403
    id = sam.post("/events", `{"title":"The final"}`).text_at("id")
    expect anonymous().get("/events").text_at("events.0.title") == "The final"

    expect ann.delete("/events/{id}").status() == 403
    expect sam.delete("/events/{id}").status() == 204
    expect sam.delete("/events/{id}").status() == 404
    expect anonymous().get("/events").int_at("events.size") == 0
  })
}

test "only the admin appoints and dismisses support staff" {
  with_server(() => {
    (admin, sam, _) = (log_in("admin"), new_support_agent("sam"), sign_up("ann"))
    expect sam.put("/staff/ann", "").status() == 403
    expect admin.put("/staff/nobody", "").status() == 404
    expect admin.delete("/staff/admin").status() == 403

    expect admin.delete("/staff/sam").status() == 204
    expect sam.post("/events", `{"title":"The final"}`).status() == 403
  })
}

test "events are listed 100 at a time" {
  with_server(() => {
    sam = new_support_agent("sam")
    ids = List.filled_by(101, _ => put_on_air(sam))
    first = anonymous().get("/events")
    rest = anonymous().get("/events?from={first.text_at("next")}")
    expect first.int_at("events.size") == 100
    expect rest.int_at("events.size") == 1 and rest.json_at("next") == "null"

    listed =
      List.filled_by(100, i => first.text_at("events.{i}.id")) + [rest.text_at("events.0.id")]
    expect listed.sorted() == ids.sorted()
  })
}
