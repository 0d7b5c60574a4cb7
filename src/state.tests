// These tests break each rule in `State.rules` on purpose. The routes never do, so nothing else
// would notice if a rule were weakened or removed.

import ./device
import ./places { SecondPlace }

// Ann has a TV and a phone.
fn starting_state() -> State {
  var state = State {}
  change_anns(edit state, household => {
    household.add_device("tv", "TV")
    household.add_device("phone", "Phone")
  })

  state
}

fn change_anns<E>(edit state: State, make_edit: fn(edit Household) fails E) {
  var household =
    state.households.get("ann")?.read(private_rows.read_as("ann")) else Household.new()
  make_edit(edit household) catch _ { panic("the household refused the edit") }
  state.households.put("ann", Private("ann", household))
}

fn may_change_anns<E>(user_id: Str, make_edit: fn(edit Household) fails E) -> Bool {
  is_allowed(user_id, state => change_anns(edit state, make_edit))
}

// Returns whether the rules let `user_id` make this edit. Sam is on the support staff.
fn is_allowed(user_id: Str, make_edit: fn(edit State)) -> Bool {
  is_allowed_from(starting_state(), user_id, make_edit)
}

fn is_allowed_from(before: State, user_id: Str, make_edit: fn(edit State)) -> Bool {
  role = if user_id == "sam" { roles.support } else { roles.subscriber }
  var after = copy before, tx = saved_state.fake_tx(user_id, Moment.epoch(), role)
  make_edit(edit after)
  saved_state.run_rules(before, after, edit tx)
  tx.broken_rule is none
}

test "only its subscriber, its devices and staff can change a household" {
  now = Moment.epoch()
  expect may_change_anns("key:tv", household => {
    _ = household.start_watching("tv", "house", :on_demand, Schedule(), now)
  })

  expect not may_change_anns(each("bo", "key:other", ""), household => {
    _ = household.start_watching("tv", "house", :on_demand, Schedule(), now)
  })
}

test "only its subscriber can add or remove a device" {
  user = each("ann", "bo", "key:phone", "sam")
  expect may_change_anns(user, household => household.remove_device("tv")) == (user == "ann")
  expect may_change_anns(user, household => household.add_device("new", "New")) == (user == "ann")
  expect is_allowed(user, state => state.households.remove("ann")) == (user == "ann")
}

test "a household belongs to its subscriber" {
  expect is_allowed("bo", state => state.households.put("bo", Private("bo", Household.new())))
  expect not is_allowed("bo", state => state.households.put("bo", Private("ann", Household.new())))
}

test "a removed member's household is deleted, and nobody else's is" {
  var state = starting_state(), tx = saved_state.fake_tx("ann", Moment.epoch())
  state.households.put("bo", Private("bo", Household.new()))
  state.remove_member(edit tx, "ann")
  expect state.households.all().keys() == ["bo"]
}

test "each pass is counted, and none is forgotten" {
  var before = starting_state()
  change_anns(edit before, household => {
    for day in 0..7 {
      _ = household.start_watching(
        "phone",
        "house",
        :on_demand,
        Schedule(),
        Moment.epoch() + 24h * day,
      )
    }

    expect household.start_watching(
      "phone",
      "hotel",
      :on_demand,
      Schedule(),
      Moment.epoch() + 240h,
    ).reason == :travel_pass
  })

  expect is_allowed_from(
    before,
    "ann",
    state => change_anns(edit state, household => household.remove_device("phone")),
  )
  expect not is_allowed_from(
    before,
    "ann",
    state => state.households.put("ann", Private("ann", Household.new())),
  )
}

test "only its subscriber can take back a pass, one at a time, and not once it's used" {
  (user, now) = (each("ann", "bo", "key:phone", "sam"), Moment.epoch())
  var one = settled()
  change_anns(edit one, household => household.issue_pass("phone", now))
  var two = copy one, used = copy one
  change_anns(edit two, household => household.issue_pass("tv", now))
  change_anns(edit used, household => {
    _ = household.start_watching("phone", "hotel", :on_demand, Schedule(), now)
  })

  expect is_allowed_from(one, user, state => restore_anns(edit state, settled())) == (user == "ann")
  expect is_allowed_from(two, user, state => restore_anns(edit state, one)) == (user == "ann")
  expect not is_allowed_from(two, user, state => restore_anns(edit state, settled()))
  expect not is_allowed_from(used, user, state => restore_anns(edit state, settled()))
}

test "only staff can start or end a live event" {
  user = each("sam", "ann", "key:tv")
  final = schedule.LiveEvent { title: "The final", started_at: Moment.epoch() }
  expect is_allowed(user, state => state.on_air.put("final", final)) == (user == "sam")

  var before = starting_state()
  before.on_air.put("final", final)
  expect is_allowed_from(before, user, state => state.on_air.remove("final")) == (user == "sam")
}

test "only a device can change what it's watching" {
  var before = starting_state()
  change_anns(edit before, household => {
    _ = household.start_watching("tv", "house", :live("final"), Schedule(), Moment.epoch())
  })

  user = each("key:tv", "key:phone", "ann", "sam")
  may_stop = is_allowed_from(
    before,
    user,
    state => change_anns(edit state, household => household.stop_watching("tv")),
  )
  expect may_stop == (user == "key:tv")
}

test "only staff can change an exception, and not their own" {
  exception = device.Exception { ends: Moment.epoch() + 24h, note: "Abroad", granted_by: "sam" }
  user = each("sam", "ann", "key:tv")
  expect may_change_anns(user, household => household.grant_exception("tv", exception))
    == (user == "sam")

  var sams = Household.new()
  sams.add_device("tv", "TV")
  sams.grant_exception("tv", exception)
  expect not is_allowed("sam", state => state.households.put("sam", Private("sam", sams)))
}

// Ann's TV has watched at the house on six days, and her phone has watched at the flat.
fn nearly_settled() -> State {
  var state = starting_state()
  change_anns(edit state, household => {
    _ = household.start_watching("phone", "flat", :on_demand, Schedule(), Moment.epoch())
    for day in 0..6 {
      _ = household.start_watching(
        "tv",
        "house",
        :on_demand,
        Schedule(),
        Moment.epoch() + 24h * day,
      )
    }
  })

  state
}

fn may_change_nearly_settled<E>(user_id: Str, make_edit: fn(edit Household) fails E) -> Bool {
  is_allowed_from(nearly_settled(), user_id, state => change_anns(edit state, make_edit))
}

test "only a report, a correction or support can change the home" {
  (user, now) = (each("key:tv", "key:phone", "ann", "sam"), Moment.epoch() + 24h * 6)
  may_report = may_change_nearly_settled(user, household => {
    expect household.start_watching("tv", "house", :on_demand, Schedule(), now).reason
      == :on_home_network
  })

  expect may_report == (user == "key:tv")
  expect may_change_nearly_settled(user, household => household.correct_home("flat", now))
    == (user == "ann")
  expect may_change_nearly_settled(user, household => household.set_home_by_support("flat", now))
    == (user == "sam")
}

test "only the subscriber or staff can confirm a move" {
  (user, now) = (each("key:tv", "key:phone", "ann", "sam"), Moment.epoch() + 24h * 27)
  var moved = nearly_settled()
  change_anns(edit moved, household => {
    for day in 6..=27 {
      network = if day == 6 { "house" } else { "flat" }
      _ = household.start_watching(
        "tv",
        network,
        :on_demand,
        Schedule(),
        Moment.epoch() + 24h * day,
      )
    }

    expect household.home?.previous == "house"
  })

  may_confirm = is_allowed_from(
    moved,
    user,
    state => change_anns(edit state, household => household.correct_home("flat", now)),
  )
  expect may_confirm == (user == "ann" or user == "sam")
}

test "staff can't set their own home for free" {
  var sams = Household.new()
  sams.add_device("tv", "TV")
  _ = sams.start_watching("tv", "house", :on_demand, Schedule(), Moment.epoch())
  sams.stop_watching("tv")
  expect is_allowed("sam", state => state.households.put("sam", Private("sam", sams)))
  sams.set_home_by_support("house", Moment.epoch())
  expect not is_allowed("sam", state => state.households.put("sam", Private("sam", sams)))
}

test "a home isn't forgotten, and a correction isn't given back" {
  var corrected = nearly_settled(), by_support = nearly_settled()
  change_anns(edit corrected, household => household.correct_home("flat", Moment.epoch()))
  change_anns(edit by_support, household => household.set_home_by_support("flat", Moment.epoch()))
  expect not is_allowed_from(
    by_support,
    each("ann", "sam"),
    state => restore_anns(edit state, nearly_settled()),
  )
  expect not is_allowed_from(corrected, "sam", state => restore_anns(edit state, by_support))
  expect is_allowed_from(corrected, "ann", state => state.households.remove("ann"))
}

// The house is the home, and the flat could be named.
fn settled() -> State {
  var state = nearly_settled()
  change_anns(edit state, household => household.correct_home("house", Moment.epoch()))
  state
}

const flat = SecondPlace { network: "flat" }

test "only its subscriber and staff can change a place, and only staff for free" {
  (user, now) = (each("key:tv", "ann", "sam"), Moment.epoch())
  var paid = settled(), free = settled()
  change_anns(edit paid, household => household.set_place(1, flat, now))
  change_anns(edit free, household => household.set_place_by_support(2, flat, now))
  expect is_allowed_from(settled(), user, state => restore_anns(edit state, paid))
    == (user == "ann")
  expect is_allowed_from(settled(), user, state => restore_anns(edit state, free))
    == (user == "sam")
  expect is_allowed_from(free, user, state => restore_anns(edit state, settled()))
    == (user != "key:tv")
}

test "a place change isn't given back" {
  var paid = settled()
  change_anns(edit paid, household => household.set_place(1, flat, Moment.epoch()))
  expect not is_allowed_from(paid, each("ann", "sam"), state => restore_anns(edit state, settled()))
  expect is_allowed_from(paid, "ann", state => state.households.remove("ann"))
}

fn restore_anns(edit state: State, from: State) {
  state.households.put("ann", from.households.get("ann") else panic("Ann has no household"))
}
