import server/scenarios { anonymous }
import ./scenes {
  is_allowed_as, is_protected_as, new_support_agent, put_on_air, settled_without_b, sign_up,
  with_server,
}

with scenarios

test "a new password replaces the old one, and leaves the devices watching" {
  with_server(() => {
    ann = settled_without_b("ann")
    final = put_on_air(new_support_agent("sam"))
    _ = ann.tv.watch_live("house", final)
    change = `{"password":"ann password","new_password":"a better one"}`
    expect ann.log_in().post("/password", change).status() == 200

    expect is_protected_as(ann.tv.check(), "on_home_network")
    expect is_allowed_as(ann.a.watch("house"), "on_home_network")
    expect anonymous().post("/login", `{"name":"ann","password":"ann password"}`).status() == 401
    expect anonymous().post("/login", `{"name":"ann","password":"a better one"}`).status() == 200
  })
}

test "deleting the account ends a live event, and joining again makes a new household" {
  with_server(() => {
    ann = settled_without_b("ann")
    ann.give_pass(ann.b)
    final = put_on_air(new_support_agent("sam"))
    expect is_protected_as(ann.tv.watch_live("house", final), "on_home_network")
    expect ann.log_in().delete("/me").status() == 204
    expect ann.tv.check().status() == 401

    page = sign_up("ann").get("/household")
    expect page.json_at("home") == "null" and page.json_at("devices") == "[]"
    expect page.int_at("passes.left") == 10
    expect ann.tv.check().status() == 401
  })
}
