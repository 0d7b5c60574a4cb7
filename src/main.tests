// Tests of the whole server, which find each route by themselves.
import server/access_test { Customer }
import server/request_search
import server/scenarios { TestClient, anonymous, day, wait }
import server/two_worlds
import ./scenes {
  home_body, log_in, new_player, new_support_agent, place_body, put_on_air, sign_up, with_server,
}

with scenarios

// The generated requests copy this change of password, which they couldn't make up.
fn log_in_after_new_password(name: Str) -> TestClient {
  changed = sign_up(name)
    .post("/password", "\{\"password\":\"{name} password\",\"new_password\":\"{name} password\"}")
  expect changed.status() == 200
  log_in(name)
}

fn set_up_customer(name: Str) -> Customer {
  (owner, spare) = (log_in_after_new_password(name), log_in(name))
  (tv, old_phone) = (new_player(owner, "{name} TV"), new_player(owner, "{name} phone"))
  _ = tv.watch("{name} house")
  (admin, agent) = (log_in("admin"), new_support_agent("{name}-agent"))
  _ = tv.watch_live("{name} house", put_on_air(agent))
  expect owner.put("/household/home", home_body("{name} house")).status() == 204
  expect agent.put("/support/{name}/devices/{tv.id}/exception", `{"days":1,"note":"Abroad"}`)
      .status()
    == 204

  _ = old_phone.watch("{name} dorm")
  dorm = place_body("{name} dorm", tv.id)
  for (caller, path) in [(owner, "/household/places"), (agent, "/support/{name}/places")] {
    expect caller.put("{path}/1", dorm).status() == 204
    expect caller.delete("{path}/1").status() == 204
  }

  expect owner.put("/household/places/1", dorm).status() == 204
  expect owner.post("/devices/{tv.id}/pass", "").status() == 204
  expect owner.delete("/devices/{tv.id}/pass").status() == 204
  Customer {
    staff: [admin, agent],
    staff_only: ["POST /events", "DELETE /events/:id", "/staff/*", "/support/*"],
    people: [owner, tv.client],
    refused: [(tv.client, "/* except /playback /events /healthz /join /login")],
    leavers: [
      (spare, spare.new_request("POST", "/logout", "")),
      (old_phone.client, owner.new_request("DELETE", "/devices/{old_phone.id}", "")),
    ],
  }
}

test "each route keeps customers apart" {
  set_time_limit(5m)

  // Live events are the same for everyone.
  access_test.run(with_server, set_up_customer, [
    :shared_reply("GET /events"),
    :shared_input("POST /playback", "live_event"),
  ])
}

// This fails if a generated request breaks a rule in state.stet, causes a panic or gets a 500.
test "no sequence of requests breaks a rule" (seed: request_search.Seed) {
  request_search.run(with_server, seed, set_up_customer)
}

test "nobody else can tell that Ann has added a device" {
  two_worlds.run(with_server, worlds => {
    (ann, bo) = (set_up_customer("ann").people[0], set_up_customer("bo").people[0])
    _ = worlds.secretly(
      owner: ann,
      outsiders: [bo, anonymous()],
      () => ann.post("/devices", `{"name":"Tablet"}`),
    )
  })
}

// What a household could give away. `whole_household` is whether Cy has one at all.
type Secret =
  | whole_household
  | removal
  | network_label
  | live_event
  | corrected_home
  | home_from_support
  | travel_pass
  | support_note
  | second_place

test "nobody else can tell what happens in a household" {
  set_time_limit(5m)
  secret = each(Secret.all)
  two_worlds.run(with_server, worlds => {
    (ann, cy, sam) = (sign_up("ann"), sign_up("cy"), new_support_agent("sam"))
    final = put_on_air(sam)
    tv = new_player(ann, "TV")
    _ = tv.watch("house")

    // Bo has watched at Ann's house, and has a home of his own.
    bo = log_in_after_new_password("bo")
    bos_tv = new_player(bo, "Bo's TV")
    _ = (bos_tv.watch("flat"), bos_tv.watch("house"))
    expect bo.put("/household/home", `{"network":"flat"}`).status() == 204
    expect bo.post("/devices/{bos_tv.id}/pass", "").status() == 204
    expect bo.delete("/devices/{bos_tv.id}/pass").status() == 204

    if secret is :second_place {
      expect ann.put("/household/home", `{"network":"house"}`).status() == 204
      _ = tv.watch("clinic")
    }

    made = worlds.secretly(
      owner: if secret is :whole_household { cy } else { ann },
      outsiders: [bo, bos_tv.client, anonymous()],
      () => match secret {
        :whole_household => cy.post("/devices", `{"name":"Tablet"}`)
        :removal => ann.delete("/devices/{tv.id}")
        :network_label => tv.watch("clinic")
        :live_event => tv.watch_live("house", final)
        :corrected_home => ann.put("/household/home", `{"network":"house"}`)
        :home_from_support => sam.put("/support/ann/home", `{"network":"house"}`)
        :travel_pass => ann.post("/devices/{tv.id}/pass", "")
        :support_note =>
          sam.put("/support/ann/devices/{tv.id}/exception", `{"days":7,"note":"In hospital"}`)
        :second_place => ann.put("/household/places/1", `{"network":"clinic"}`)
      },
    )
    expect made.status() < 300

    // These would tell if labels or devices were looked up across households.
    _ = (
      bo.put("/household/home", `{"network":"clinic"}`),
      bo.put("/household/places/1", `{"network":"clinic"}`),
      bo.put("/household/places/2", place_body("house", tv.id)),
      bo.post("/devices/{tv.id}/pass", ""),
      bo.delete("/devices/{tv.id}/pass"),
      bo.delete("/devices/{tv.id}"),
      bos_tv.watch("clinic"),
      bos_tv.watch_live("house", final),
    )
  })
}

test "a new password ends the old sessions" {
  with_server(() => {
    (ann, stranger) = (sign_up("ann"), log_in("ann"))
    changed = ann.post("/password", `{"password":"ann password","new_password":"a better one"}`)
    expect ann.with_login(changed).get("/household").status() == 200
    expect stranger.get("/household").status() == 401
  })
}

test "an old session needs the password to delete the account" {
  with_server(() => {
    ann = sign_up("ann")
    wait(day)
    expect ann.delete("/me").status() == 403
    expect ann.call("DELETE", "/me", `{"password":"ann password"}`).status() == 204
  })
}
