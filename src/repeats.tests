// A device's idempotency keys are ignored, and a person's are kept.
import server/scenarios { TestClient, fill_in_path, served_routes, stored_rows }
import ./scenes {
  Player, is_conflict, is_not_watching, pass_path, settled_family, settled_without_b, with_server,
}

with scenarios

fn with_key(client: TestClient, key: Str) -> TestClient {
  client.with_header("idempotency-key", key)
}

test "a device's keys add nothing to the store, on any route" {
  with_server(() => {
    tv = settled_family("ann").tv
    rows = stored_rows().size
    for at, (method, pattern) in served_routes() {
      _ = with_key(tv.client, "key-{at}")
        .call(method, fill_in_path(pattern, ["1"])[0], `{"network":"house"}`)
      expect stored_rows().size == rows
    }
  })
}

test "a device's repeat is just another start or stop" {
  with_server(() => {
    phone = settled_family("ann").a
    keyed = Player { ..phone, client: with_key(phone.client, "same") }
    for network in ["house", "house", "hotel"] {
      expect keyed.watch(network).body == phone.check().body
      expect keyed.client.delete("/playback").status() == 204 and is_not_watching(phone.check())
    }
  })
}

test "a person's repeat gets the first answer, and isn't done again" {
  with_server(() => {
    ann = settled_family("ann")
    keyed = with_key(ann.log_in(), "same")
    for _ in 0..2 { expect keyed.post(pass_path(ann.a), "").status() == 204 }
    expect is_conflict(keyed.post(pass_path(ann.tv), ""), "key_reused")
    expect ann.passes_left() == 9
  })
}

test "a repeat of a new device doesn't add another, or show its key again" {
  with_server(() => {
    ann = settled_without_b("ann")
    keyed = with_key(ann.log_in(), "same")
    expect keyed.post("/devices", `{"name":"D"}`).status() == 201
    expect is_conflict(keyed.post("/devices", `{"name":"D"}`), "already_done")
    expect ann.page().int_at("devices.size") == 4
  })
}
