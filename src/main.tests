// Tests of the whole server, which find each route by themselves.
import json
import server/access_test { Customer }
import server/request_search
import server/scenarios { anonymous, day, wait }
import server/two_worlds
import ./scenes { new_player, new_support_agent, log_in, sign_up, with_server }

with scenarios

fn set_up_customer(name: Str) -> Customer {
  changed = sign_up(name)
    .post("/password", "\{\"password\":\"{name} password\",\"new_password\":\"{name} password\"}")
  expect changed.status() == 200
  (owner, spare) = (log_in(name), log_in(name))
  (tv, old_phone) = (new_player(owner, "{name} TV"), new_player(owner, "{name} phone"))
  _ = tv.watch("{name} house")
  (admin, agent) = (log_in("admin"), new_support_agent("{name}-agent"))
  _ = tv.watch_live("{name} house", agent.post("/events", `{"title":"The final"}`).text_at("id"))
  expect owner.put("/household/home", json.object().put("network", "{name} house").finish())
      .status()
    == 204
  expect agent.put("/support/{name}/devices/{tv.id}/exception", `{"days":1,"note":"Abroad"}`)
      .status()
    == 204
  Customer {
    staff: [admin, agent],
    staff_only: ["POST /events", "DELETE /events/:id", "/staff/*", "/support/*"],
    people: [owner, tv.client],
    refused: [(tv.client, "/* except /playback /events /healthz /join /login")],
    leavers: [
      (spare, spare.new_request("POST", "/logout", "")),
      (old_phone.client, owner.new_request("DELETE", "/devices/{old_phone.id}", "")),
    ],
  }
}

test "each route keeps customers apart" {
  set_time_limit(5m)

  // Live events are the same for everyone.
  access_test.run(with_server, set_up_customer, [
    :shared_reply("GET /events"),
    :shared_input("POST /playback", "live_event"),
  ])
}

// This fails if a generated request breaks a rule in state.stet, causes a panic or gets a 500.
test "no sequence of requests breaks a rule" (seed: request_search.Seed) {
  request_search.run(with_server, seed, set_up_customer)
}

test "nobody else can tell that Ann has added a device" {
  two_worlds.run(with_server, worlds => {
    (ann, bo) = (set_up_customer("ann").people[0], set_up_customer("bo").people[0])
    _ = worlds.secretly(
      owner: ann,
      outsiders: [bo, anonymous()],
      () => ann.post("/devices", `{"name":"Tablet"}`),
    )
  })
}

test "a new password ends the old sessions" {
  with_server(() => {
    (ann, stranger) = (sign_up("ann"), log_in("ann"))
    changed = ann.post("/password", `{"password":"ann password","new_password":"a better one"}`)
    expect ann.with_login(changed).get("/household").status() == 200
    expect stranger.get("/household").status() == 401
  })
}

test "an old session needs the password to delete the account" {
  with_server(() => {
    ann = sign_up("ann")
    wait(day)
    expect ann.delete("/me").status() == 403
    expect ann.call("DELETE", "/me", `{"password":"ann password"}`).status() == 204
  })
}
