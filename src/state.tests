// These tests break each rule in `State.rules` on purpose. The routes never do, so nothing else
// would notice if a rule were weakened or removed.

import ./days { noon }
import ./device { Playback }
import ./places { SecondPlace }
import ./standing { Reason }

// Ann has a TV and a phone.
fn starting_state() -> State {
  var state = State {}
  change_anns(edit state, household => {
    household.add_device("tv", "TV")
    household.add_device("phone", "Phone")
  })

  state
}

fn State.anns(self) -> Household {
  @households.get("ann")?.read(private_rows.read_as("ann")) else Household.new()
}

fn change_anns<E>(edit state: State, make_edit: fn(edit Household) fails E) {
  var household = state.anns()
  make_edit(edit household) catch _ { panic("the household refused the edit") }
  state.households.put("ann", Private("ann", household))
}

// One of Ann's devices asks to start, at noon.
fn State.watch(
  edit self,
  id: Str,
  network: Str,
  day: Int,
  wanted: Playback = :on_demand,
) -> Reason {
  var household = @anns()
  decision = household.start_watching(id, network, wanted, Schedule(), noon(day))
  @households.put("ann", Private("ann", household))
  decision.reason
}

fn may_change_anns<E>(user_id: Str, make_edit: fn(edit Household) fails E) -> Bool {
  is_allowed(user_id, state => change_anns(edit state, make_edit))
}

// Returns whether the rules let `user_id` make this edit. Sam is on the support staff.
fn is_allowed(user_id: Str, make_edit: fn(edit State)) -> Bool {
  is_allowed_from(starting_state(), user_id, make_edit)
}

fn is_allowed_from(before: State, user_id: Str, make_edit: fn(edit State)) -> Bool {
  role = if user_id == "sam" { roles.support } else { roles.subscriber }
  var after = copy before, tx = saved_state.fake_tx(user_id, noon(0), role)
  make_edit(edit after)
  saved_state.run_rules(before, after, edit tx)
  tx.broken_rule is none
}

// Whether `user_id` may replace Ann's household in one state with hers from another.
fn may_go(user_id: Str, from: State, to: State) -> Bool {
  anns = to.households.get("ann") else panic("Ann has no household")
  is_allowed_from(from, user_id, state => state.households.put("ann", anns))
}

test "only its subscriber, its devices and staff can change a household" {
  user = each("key:tv", "bo", "key:other", "")
  expect is_allowed(user, state => { _ = state.watch("tv", "house", 0) }) == (user == "key:tv")
}

test "only its subscriber can add or remove a device" {
  user = each("ann", "bo", "key:phone", "sam")
  expect may_change_anns(user, household => household.remove_device("tv")) == (user == "ann")
  expect may_change_anns(user, household => household.add_device("new", "New")) == (user == "ann")
  expect is_allowed(user, state => state.households.remove("ann")) == (user == "ann")
}

test "a household belongs to its subscriber" {
  expect is_allowed("bo", state => state.households.put("bo", Private("bo", Household.new())))
  expect not is_allowed("bo", state => state.households.put("bo", Private("ann", Household.new())))
}

test "a removed member's household is deleted, and nobody else's is" {
  var state = starting_state(), tx = saved_state.fake_tx("ann", noon(0))
  state.households.put("bo", Private("bo", Household.new()))
  state.remove_member(edit tx, "ann")
  expect state.households.all().keys() == ["bo"]
}

test "each pass is counted, and none is forgotten" {
  var before = starting_state()
  for day in 0..7 { _ = before.watch("phone", "house", day) }
  expect before.watch("phone", "hotel", 10) == :travel_pass

  expect is_allowed_from(
    before,
    "ann",
    state => change_anns(edit state, household => household.remove_device("phone")),
  )
  expect not is_allowed_from(
    before,
    "ann",
    state => state.households.put("ann", Private("ann", Household.new())),
  )
}

test "only its subscriber can take back a pass, one at a time, and not once it's used" {
  (user, now) = (each("ann", "bo", "key:phone", "sam"), noon(0))
  var one = settled()
  change_anns(edit one, household => household.issue_pass("phone", now))
  var two = copy one, used = copy one
  change_anns(edit two, household => household.issue_pass("tv", now))
  _ = used.watch("phone", "hotel", 0)

  expect may_go(user, from: one, to: settled()) == (user == "ann")
  expect may_go(user, from: two, to: one) == (user == "ann")
  expect not may_go(user, from: two, to: settled())
  expect not may_go(user, from: used, to: settled())
}

test "only staff can start or end a live event" {
  user = each("sam", "ann", "key:tv")
  final = schedule.LiveEvent { title: "The final", started_at: noon(0) }
  expect is_allowed(user, state => state.on_air.put("final", final)) == (user == "sam")

  var before = starting_state()
  before.on_air.put("final", final)
  expect is_allowed_from(before, user, state => state.on_air.remove("final")) == (user == "sam")
}

test "only a device can change what it's watching" {
  var before = starting_state()
  _ = before.watch("tv", "house", 0, :live("final"))

  user = each("key:tv", "key:phone", "ann", "sam")
  may_stop = is_allowed_from(
    before,
    user,
    state => change_anns(edit state, household => household.stop_watching("tv")),
  )
  expect may_stop == (user == "key:tv")
}

test "only staff can change an exception, and not their own" {
  exception = device.Exception { ends: noon(1), note: "Abroad", granted_by: "sam" }
  user = each("sam", "ann", "key:tv")
  expect may_change_anns(user, household => household.grant_exception("tv", exception))
    == (user == "sam")

  var sams = Household.new()
  sams.add_device("tv", "TV")
  sams.grant_exception("tv", exception)
  expect not is_allowed("sam", state => state.households.put("sam", Private("sam", sams)))
}

// Ann's TV has watched at the house on six days, and her phone has watched at the flat.
fn nearly_settled() -> State {
  var state = starting_state()
  _ = state.watch("phone", "flat", 0)
  for day in 0..6 { _ = state.watch("tv", "house", day) }
  state
}

fn may_change_nearly_settled<E>(user_id: Str, make_edit: fn(edit Household) fails E) -> Bool {
  is_allowed_from(nearly_settled(), user_id, state => change_anns(edit state, make_edit))
}

test "only a report, a correction or support can change the home" {
  (user, now) = (each("key:tv", "key:phone", "ann", "sam"), noon(6))
  may_report = is_allowed_from(nearly_settled(), user, state => {
    expect state.watch("tv", "house", 6) == :on_home_network
  })

  expect may_report == (user == "key:tv")
  expect may_change_nearly_settled(user, household => household.correct_home("flat", now))
    == (user == "ann")
  expect may_change_nearly_settled(user, household => household.set_home_by_support("flat", now))
    == (user == "sam")
}

test "only the subscriber or staff can confirm a move" {
  (user, now) = (each("key:tv", "key:phone", "ann", "sam"), noon(27))
  var moved = nearly_settled()
  _ = moved.watch("tv", "house", 6)
  for day in 7..=27 { _ = moved.watch("tv", "flat", day) }
  expect moved.anns().home?.previous == "house"

  may_confirm = is_allowed_from(
    moved,
    user,
    state => change_anns(edit state, household => household.correct_home("flat", now)),
  )
  expect may_confirm == (user == "ann" or user == "sam")
}

test "staff can't set their own home for free" {
  var sams = Household.new()
  sams.add_device("tv", "TV")
  _ = sams.start_watching("tv", "house", :on_demand, Schedule(), noon(0))
  sams.stop_watching("tv")
  expect is_allowed("sam", state => state.households.put("sam", Private("sam", sams)))
  sams.set_home_by_support("house", noon(0))
  expect not is_allowed("sam", state => state.households.put("sam", Private("sam", sams)))
}

test "a home isn't forgotten, and a correction isn't given back" {
  var corrected = nearly_settled(), by_support = nearly_settled()
  change_anns(edit corrected, household => household.correct_home("flat", noon(0)))
  change_anns(edit by_support, household => household.set_home_by_support("flat", noon(0)))
  expect not may_go(each("ann", "sam"), from: by_support, to: nearly_settled())
  expect not may_go("sam", from: corrected, to: by_support)
  expect is_allowed_from(corrected, "ann", state => state.households.remove("ann"))
}

// The house is the home, and the flat could be named.
fn settled() -> State {
  var state = nearly_settled()
  change_anns(edit state, household => household.correct_home("house", noon(0)))
  state
}

const flat = SecondPlace { network: "flat" }

test "only its subscriber and staff can change a place, and only staff for free" {
  (user, now) = (each("key:tv", "ann", "sam"), noon(0))
  var paid = settled(), free = settled()
  change_anns(edit paid, household => household.set_place(1, flat, now))
  change_anns(edit free, household => household.set_place_by_support(2, flat, now))
  expect may_go(user, from: settled(), to: paid) == (user == "ann")
  expect may_go(user, from: settled(), to: free) == (user == "sam")
  expect may_go(user, from: free, to: settled()) == (user != "key:tv")
}

test "a place change isn't given back" {
  var paid = settled()
  change_anns(edit paid, household => household.set_place(1, flat, noon(0)))
  expect not may_go(each("ann", "sam"), from: paid, to: settled())
  expect is_allowed_from(paid, "ann", state => state.households.remove("ann"))
}
