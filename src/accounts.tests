import server/scenarios { anonymous }
import ./scenes {
  Players, give, is_allowed_as, is_protected_as, new_support_agent, put_on_air, settled_without_b,
  sign_up, with_server,
}

with scenarios

test "a new password replaces the old one, and leaves the devices watching" {
  with_server(() => {
    Players { tv, a, .. } = settled_without_b()
    final = put_on_air(new_support_agent("sam"))
    _ = tv.watch_live("house", final)
    change = `{"password":"ann password","new_password":"a better one"}`
    expect scenes.log_in("ann").post("/password", change).status() == 200

    expect is_protected_as(tv.check(), "on_home_network")
    expect is_allowed_as(a.watch("house"), "on_home_network")
    expect anonymous().post("/login", `{"name":"ann","password":"ann password"}`).status() == 401
    expect anonymous().post("/login", `{"name":"ann","password":"a better one"}`).status() == 200
  })
}

test "deleting the account ends a live event, and joining again makes a new household" {
  with_server(() => {
    Players { tv, b, .. } = settled_without_b()
    give(b)
    final = put_on_air(new_support_agent("sam"))
    expect is_protected_as(tv.watch_live("house", final), "on_home_network")
    expect scenes.log_in("ann").delete("/me").status() == 204
    expect tv.check().status() == 401

    page = sign_up("ann").get("/household")
    expect page.json_at("home") == "null" and page.json_at("devices") == "[]"
    expect page.int_at("passes.left") == 10
    expect tv.check().status() == 401
  })
}
