import tasks
import server/scenarios { day, kill, start, wait }
import ./scenes {
  is_allowed_as, new_player, settled_family, settled_without_b, sign_up, with_server,
}

with scenarios

test "a household has at most 20 devices" {
  with_server(() => {
    ann = sign_up("ann")
    for i in 0..20 { _ = new_player(ann, "TV {i}") }
    expect ann.post("/devices", `{"name":"One more"}`).text_at("error") == "too_many_devices"
  })
}

test "an old session needs the password to add a device" {
  with_server(() => {
    ann = sign_up("ann")
    expect ann.post("/devices", `{"name":"TV"}`).status() == 201
    expect ann.post("/devices", `{"name":" "}`).status() == 400
    wait(day)
    expect ann.post("/devices", `{"name":"Phone"}`).status() == 403
    expect ann.post("/devices", `{"name":"Phone","password":"ann password"}`).status() == 201
  })
}

test "devices survive a crash, and only their subscriber can remove them" {
  with_server(() => {
    (ann, bo) = (sign_up("ann"), sign_up("bo"))
    (tv, phone) = (new_player(ann, "TV"), new_player(ann, "Phone"))
    expect bo.delete("/devices/{tv.id}").status() == 404
    expect phone.client.delete("/devices/{tv.id}").status() == 401
    expect ann.delete("/devices/{phone.id}").status() == 204

    kill()
    start([])
    expect ann.get("/household").int_at("devices.size") == 1
    expect ann.get("/household").text_at("devices.0.id") == tv.id
  })
}

test "when two requests remove the same device, only one succeeds" {
  with_server(() => {
    ann = sign_up("ann")
    tv = new_player(ann, "TV")
    statuses =
      simulate(only: [], () => tasks.map_index(2, _ => ann.delete("/devices/{tv.id}").status()))
    expect statuses.has(204) and statuses.has(404)
  })
}

test "after a new router, the subscriber corrects the home" {
  with_server(() => {
    ann = settled_family("ann")
    owner = ann.log_in()
    expect owner.put("/household/home", `{"network":"new router"}`).text_at("error")
      == "unused_network"
    expect ann.tv.watch("new router").text_at("status") == "traveling"
    expect owner.put("/household/home", `{"network":"new router"}`).status() == 204

    shown = ann.page()
    expect shown.text_at("home.source") == "subscriber" and shown.int_at("corrections.left") == 1
    expect shown.text_at("devices.0.status") == "home"
  })
}

test "a repeated request for a pass spends only one" {
  with_server(() => {
    ann = settled_without_b("ann")
    owner = ann.log_in()
    statuses = simulate(
      only: [],
      () => tasks.map_index(2, _ => owner.post("/devices/{ann.b.id}/pass", "").status()),
    )
    expect statuses.sorted() == [204, 409]
    expect is_allowed_as(ann.b.watch("hotel"), "travel_pass")
    expect owner.get("/household").int_at("passes.left") == 9
  })
}
