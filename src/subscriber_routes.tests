import server/scenarios { day, wait }
import ./scenes { new_player, sign_up, with_server }

with scenarios

test "a household has at most 20 devices" {
  with_server(() => {
    ann = sign_up("ann")
    for i in 0..20 { _ = new_player(ann, "TV {i}") }
    expect ann.post("/devices", `{"name":"One more"}`).text_at("error") == "too_many_devices"
  })
}

test "an old session needs the password to add a device" {
  with_server(() => {
    ann = sign_up("ann")
    expect ann.post("/devices", `{"name":"TV"}`).status() == 201
    expect ann.post("/devices", `{"name":" "}`).status() == 400
    wait(day)
    expect ann.post("/devices", `{"name":"Phone"}`).status() == 403
    expect ann.post("/devices", `{"name":"Phone","password":"ann password"}`).status() == 201
  })
}
