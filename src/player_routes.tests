import tasks
import server/scenarios { power_loss, set_disk_fault, start }
import ./days { noon }
import ./scenes {
  device_field, is_allowed_as, is_not_watching, is_protected_as, is_refused_as, log_in, new_family,
  new_player, new_support_agent, put_on_air, settled_family, settled_without_b, sign_up, skip_to,
  watch_at_noon, with_server,
}

with scenarios

test "many reports from one device on one day are one day's evidence" {
  with_server(() => {
    ann = sign_up("ann")
    (tv, phone) = (new_player(ann, "TV"), new_player(ann, "Phone"))
    for _ in 0..10 { _ = tv.watch("house") }
    expect ann.get("/household").json_at("networks")
      == `[{"network":"house","days":1,"shared_days":0}]`

    skip_to(noon(-1))
    for _ in 0..10 { _ = (tv.watch("house"), phone.watch("house")) }
    expect ann.get("/household").json_at("networks")
      == `[{"network":"house","days":2,"shared_days":1}]`
  })
}

test "devices that report at the same time are all counted, once each" {
  with_server(() => {
    ann = sign_up("ann")
    players = [new_player(ann, "TV"), new_player(ann, "Phone")]
    _ = simulate(only: [], () => tasks.map_index(4, i => players[i % 2].watch("house").status()))
    expect ann.get("/household").json_at("networks")
      == `[{"network":"house","days":1,"shared_days":1}]`
  })
}

test "evidence counts for 60 days" {
  with_server(() => {
    ann = new_family("ann")
    watch_at_noon([ann.tv], "house", 0)
    skip_to(noon(59))
    expect ann.page().int_at("networks.size") == 1
    skip_to(noon(60))
    expect ann.page().int_at("networks.size") == 0
  })
}

test "a label has 1 to 64 bytes" {
  with_server(() => {
    tv = new_player(sign_up("ann"), "TV")
    expect tv.watch("").status() == 400 and tv.watch("a".repeat(65)).status() == 400
  })
}

test "a device's key ends with the account" {
  with_server(() => {
    ann = sign_up("ann")
    tv = new_player(ann, "TV")
    expect ann.delete("/me").status() == 204
    expect tv.watch("house").status() == 401
  })
}

test "once home is known, a device that has never been there is refused, and told why" {
  with_server(() => {
    ann = settled_family("ann")
    friend = ann.add_device("Friend's TV")
    refused = friend.watch("elsewhere")
    expect is_refused_as(refused, "not_seen_at_home") and refused.text_at("status") == "outside"
    expect is_not_watching(friend.check())

    shown = ann.page()
    expect shown.text_at("home.network") == "house"
    expect shown.text_at("devices.0.status") == "home"
    expect shown.text_at(device_field(shown, friend, "reason")) == "not_seen_at_home"
    expect shown.text_at(device_field(shown, friend, "explanation"))
      == refused.text_at("explanation")
  })
}

test "a playback goes on until the device stops it" {
  with_server(() => {
    tv = new_player(sign_up("ann"), "TV")
    expect is_allowed_as(tv.watch("house"), "learning")
    expect is_allowed_as(tv.check(), "learning")
    expect tv.client.delete("/playback").status() == 204
    expect is_not_watching(tv.check())
  })
}

test "two devices that race for the last pass don't both get it" {
  with_server(() => {
    ann = settled_family("ann")
    owner = ann.log_in()
    tablets = List.filled_by(8, i => new_player(owner, "Tablet {i}"))
    for tablet in tablets { _ = tablet.watch("house") }
    skip_to(noon(3))
    for player in tablets + [ann.tv] { expect is_allowed_as(player.watch("hotel"), "travel_pass") }

    reasons = simulate(
      only: [],
      () => tasks.map([ann.a, ann.b], player => player.watch("hotel").text_at("reason")),
    )
    expect reasons.sorted() == ["no_passes_left", "travel_pass"]
    expect owner.get("/household").int_at("passes.left") == 0
  })
}

// This runs many times, with a crash, a power loss, a full disk or a failed sync at each write.
test "whatever fails, a pass that was granted is kept, and a retry doesn't spend another" {
  with_server(() => {
    ann = settled_family("ann")
    skip_to(noon(3))
    owner = ann.log_in()
    replies = simulate(() => tasks.map([ann.tv, ann.a], player => player.watch("hotel")))

    shown = owner.get("/household")
    for i, reply in replies {
      if reply.end is :status(200) { expect shown.text_at("devices.{i}.reason") == "travel_pass" }
    }

    for player in [ann.tv, ann.a] { expect is_allowed_as(player.watch("hotel"), "travel_pass") }

    expect ann.passes_left() == 8
  })
}

test "a pass that ends during the final doesn't cut it off, whatever else happens" {
  with_server(() => {
    (ann, sam) = (settled_family("ann"), new_support_agent("sam"))
    skip_to(noon(3))
    expect is_allowed_as(ann.a.watch("hotel"), "travel_pass")

    skip_to(noon(24) - 1h)
    final = put_on_air(sam)
    other = put_on_air(sam)
    expect is_protected_as(ann.a.watch_live("hotel", final), "travel_pass")

    skip_to(noon(24) + 1h)
    expect is_protected_as(ann.a.check(), "pass_expired")

    // It can rejoin from another network, but can't start anything else.
    expect is_protected_as(ann.a.watch_live("mobile", final), "pass_expired")
    expect is_refused_as(ann.a.watch("hotel"), "pass_expired")
    expect is_refused_as(ann.a.watch_live("hotel", other), "pass_expired")

    power_loss()
    start([])
    set_disk_fault(:full)
    expect ann.tv.watch("house").status() == 507
    expect is_protected_as(ann.a.check(), "pass_expired")
    set_disk_fault(:ok)

    expect sam.delete("/events/{final}").status() == 204
    expect is_refused_as(ann.a.check(), "pass_expired")
    expect ann.a.watch_live("hotel", final).text_at("error") == "not_on_air"
  })
}

test "the owner's removal ends a live event, even as the device rejoins it" {
  with_server(() => {
    ann = settled_without_b("ann")
    final = put_on_air(log_in("admin"))
    expect is_protected_as(ann.tv.watch_live("house", final), "on_home_network")

    owner = ann.log_in()
    (removed, _) = simulate(
      only: [],
      () => tasks.all(
        () => owner.delete("/devices/{ann.tv.id}"),
        () => ann.tv.watch_live("house", final),
      ),
    )
    expect removed.status() == 204
    expect ann.tv.check().status() == 401 and ann.tv.watch_live("house", final).status() == 401
    expect owner.get("/household").int_at("devices.size") == 2
  })
}

test "a device that floods us is slowed down, but its playback and the other devices go on" {
  with_server(() => {
    ann = sign_up("ann")
    (tv, phone) = (new_player(ann, "TV"), new_player(ann, "Phone"))
    for _ in 0..60 { expect tv.watch("house").status() == 200 }
    expect tv.watch("house").status() == 429
    expect tv.check().status() == 200 and phone.watch("house").status() == 200
  })
}

test "the busiest networks are chosen by the days that still count" {
  with_server(() => {
    ann = sign_up("ann")
    players = List.filled_by(7, i => new_player(ann, "Phone {i}"))
    for day in [0, 1] {
      skip_to(noon(day))
      for i in 0..50 { _ = players[i % 7].watch("train {i}") }
    }

    watch_at_noon(players[..1], "house", 2)
    expect ann.get("/household").int_at("networks.size") == 50
    skip_to(noon(61))
    expect log_in("ann").get("/household").json_at("networks")
      == `[{"network":"house","days":1,"shared_days":0}]`
  })
}
