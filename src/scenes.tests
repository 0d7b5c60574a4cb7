// Helpers for tests that run the real server on a simulated network, disk and clock.
import json
import time
import server/scenarios { Reply, TestClient, anonymous, as_user, move_clock }
import ./days { noon }
import ./main

pub fn with_server(scene: fn()) {
  scenarios.run(main.main, settings: ["ADMIN_NAME=admin", "ADMIN_PASSWORD=admin password"], scene)
}

// ## People

pub fn sign_up(name: Str) -> TestClient {
  as_user(name).with_login(anonymous().post("/join", "name={name}&password={name}+password", :form))
}

pub fn log_in(name: Str) -> TestClient {
  as_user(name)
    .with_login(anonymous().post("/login", "name={name}&password={name}+password", :form))
}

pub fn new_support_agent(name: Str) -> TestClient {
  agent = sign_up(name)
  expect log_in("admin").put("/staff/{name}", "").status() == 204
  agent
}

// Returns the new event's id.
pub fn put_on_air(staff: TestClient) -> Text {
  staff.post("/events", `{"title":"The final"}`).text_at("id")
}

pub fn home_body(network: Str) -> Text { json.object().put("network", network).finish() }

pub fn place_body(network: Str, device: Text? = none) -> Text {
  json.object().put("network", network).put("device", device).finish()
}

// ## Devices

pub data Player { id: Text, client: TestClient }

pub fn new_player(owner: TestClient, name: Str) -> Player {
  body = json.object().put("name", name).put("password", "{owner.name} password").finish()
  added = owner.post("/devices", body)
  expect added.status() == 201
  Player { id: added.text_at("id"), client: as_user(name).with_login(added, token_at: "key") }
}

pub fn Player.watch(self, network: Str) -> Reply {
  @client.post("/playback", json.object().put("network", network).finish())
}

pub fn Player.watch_live(self, network: Str, event: Str) -> Reply {
  @client.post("/playback", json.object().put("network", network).put("live_event", event).finish())
}

pub fn Player.check(self) -> Reply { @client.get("/playback") }

pub fn pass_path(player: Player) -> Text { "/devices/{player.id}/pass" }

// ## The clock

// Moves the clock on, without running the background work of the time between.
pub fn skip_to(moment: Moment) { move_clock(moment - Clock.now()) }

pub fn watch_at_noon(players: [Player], network: Str, day_number: Int) {
  skip_to(noon(day_number))
  for player in players { expect player.watch(network).status() == 200 }
}

// ## A family

// A subscriber, their TV and their two phones.
pub data Family { name: Text, tv: Player, a: Player, b: Player }

pub fn new_family(name: Str) -> Family {
  owner = sign_up(name)
  Family {
    name,
    tv: new_player(owner, "TV"),
    a: new_player(owner, "Phone A"),
    b: new_player(owner, "Phone B"),
  }
}

// They watch at "house" at noon on days -2, -1 and 0, which makes it their home.
pub fn settle(players: [Player]) {
  for day_number in -2..=0 { watch_at_noon(players, "house", day_number) }
}

pub fn settled_family(name: Str) -> Family {
  family = new_family(name)
  settle([family.tv, family.a, family.b])
  family
}

// Phone B hasn't watched anywhere.
pub fn settled_without_b(name: Str) -> Family {
  family = new_family(name)
  settle([family.tv, family.a])
  family
}

// The methods below each log in afresh, since a session lasts only 30 days.
pub fn Family.log_in(self) -> TestClient { log_in(@name) }

pub fn Family.page(self) -> Reply { @log_in().get("/household") }

pub fn Family.passes_left(self) -> Int { @page().int_at("passes.left") }

pub fn Family.add_device(self, name: Str) -> Player { new_player(@log_in(), name) }

pub fn Family.give_pass(self, player: Player) {
  expect @log_in().post(pass_path(player), "").status() == 204
}

pub fn Family.take_back_pass(self, player: Player) -> Reply { @log_in().delete(pass_path(player)) }

// ## Replies

pub fn is_allowed_as(reply: Reply, reason: Str) -> Bool {
  reply.json_at("allowed") == "true" and reply.text_at("reason") == reason
}

pub fn is_protected_as(reply: Reply, reason: Str) -> Bool {
  is_allowed_as(reply, reason) and reply.json_at("protected") == "true"
}

pub fn is_refused_as(reply: Reply, reason: Str) -> Bool {
  reply.json_at("allowed") == "false" and reply.text_at("reason") == reason
}

pub fn is_not_watching(reply: Reply) -> Bool {
  reply.status() == 404 and reply.text_at("error") == "not_watching"
}

pub fn is_conflict(reply: Reply, code: Str) -> Bool {
  reply.status() == 409 and reply.text_at("error") == code
}

// The path of one of this device's fields on its household's page.
pub fn device_field(page: Reply, player: Player, field: Str) -> Text {
  for at in 0..page.int_at("devices.size") {
    if page.text_at("devices.{at}.id") == player.id { return "devices.{at}.{field}" }
  }

  panic("the device isn't on the page")
}

// The server's clock is a few milliseconds from the scene's, either way.
pub fn is_noon(page: Reply, path: Str, day_number: Int) -> Bool {
  time.parse(page.text_at(path)) is some(moment)
    and noon(day_number) - 1s < moment < noon(day_number) + 1s
}
