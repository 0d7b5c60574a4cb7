import ./days { noon }

fn with_devices(ids: [Str]) -> Household {
  var household = Household.new()
  for id in ids { household.add_device(id, "Device") }
  household
}

fn Household.watch(edit self, id: Str, network: Str, day: Int) -> Reason {
  @start_watching(id, network, :on_demand, Schedule(), noon(day)).reason
}

// Each of `ids` watches on every day from `first` through `last`.
fn Household.stay(edit self, ids: [Str], network: Str, first: Int, last: Int) {
  for day in first..=last {
    for id in ids { _ = @watch(id, network, day) }
  }
}

// The TV and the phone were last at the house on day 0. The friend's device has never watched.
fn settled() -> Household {
  var household = with_devices(["tv", "phone", "friend"])
  household.stay(["tv", "phone"], "house", -2, 0)
  household
}

// ## The first home

test "three days of shared use make a home" {
  var household = with_devices(["tv", "phone"])
  household.stay(["tv", "phone"], "house", 0, 1)
  expect household.watch("tv", "house", 9) == :learning
  expect household.watch("phone", "house", 9) == :on_home_network
}

test "one device takes seven days, however often it reports" {
  var household = with_devices(["tv"])
  for _ in 0..20 { household.stay(["tv"], "house", 0, 5) }
  expect household.home is none
  expect household.watch("tv", "house", 6) == :on_home_network
}

test "a day ends at midnight UTC" {
  midnight = noon(0) + 12h
  expect evidence.day_of(midnight - 1ms) == evidence.day_of(noon(0) - 12h)
  expect evidence.day_of(midnight) == evidence.day_of(noon(0)) + 1
}

test "two devices on different days aren't shared use" {
  var household = with_devices(["tv", "phone"])
  household.stay(["tv"], "house", 0, 2)
  household.stay(["phone"], "house", 3, 5)
  expect household.home is none
}

test "of two networks that are level, the first to report again is home" {
  var household = with_devices(["tv", "friend"])
  for day in 0..7 {
    _ = (household.watch("tv", "house", day), household.watch("friend", "flat", day))
  }

  expect household.home?.network == "house"
  expect household.watch("friend", "flat", 7) == :not_seen_at_home
}

test "evidence that's over 60 days old doesn't make a home" {
  last_day = each(59, 60)
  var household = with_devices(["tv", "phone"])
  household.stay(["tv", "phone"], "house", 0, 1)
  household.stay(["tv", "phone"], "house", last_day, last_day)
  expect (household.home is none) == (last_day == 60)
}

test "a removed device's evidence goes with it" {
  var household = with_devices(["tv", "friend"])
  household.stay(["tv", "friend"], "flat", 0, 1)
  household.remove_device("friend")
  household.add_device("phone", "Phone")
  household.stay(["tv", "phone"], "flat", 2, 2)
  expect household.home is none
}

test "the home counts as evidence after any number of other networks" {
  var household = settled()
  for i in 0..30 { _ = household.watch("phone", "train {i}", 1) }
  expect household.watch("phone", "house", 1) == :on_home_network
  trail = household.device("phone").trail
  expect trail.day_counts(evidence.day_of(noon(1))).size == 9
    and trail.has("house", evidence.day_of(noon(1)))
}

test "the report that moves the home is evidence, after any number of other networks" {
  var household = settled()
  household.stay(["tv"], "flat", 1, 20)
  for i in 0..8 { _ = household.watch("phone", "train {i}", 21) }
  expect household.watch("phone", "flat", 21) == :on_home_network

  // The train cost it a pass. It gets another only because it has been at the new home.
  expect household.watch("phone", "hotel", 43) == :travel_pass
  expect household.passes_left(noon(43)) == 7
}

test "a device's evidence doesn't grow without end" {
  var household = with_devices(["phone"])
  for day in 0..90 {
    for i in 0..10 { _ = household.watch("phone", "train {day} {i}", day) }
  }

  expect household.device("phone").trail.day_counts(evidence.day_of(noon(89))).size == 60 * 8
}

// ## Travel

test "a weekend away needs no pass" {
  var household = settled()
  expect household.watch("phone", "hotel", each(0, 1, 2)) == :short_trip
}

test "a longer trip gets one pass, which lasts 21 days" {
  var household = settled()
  household.stay(["phone"], "hotel", 3, 10)
  expect household.watch("phone", "beach", 11) == :travel_pass
  expect household.passes_left(noon(11)) == 9
  _ = household.start_watching("phone", "beach", :on_demand, Schedule(), noon(24) - 1h)
  expect household.check_playback("phone", Schedule(), noon(24) - 1ms).is_allowed
  expect household.check_playback("phone", Schedule(), noon(24)).reason == :pass_expired
  expect household.watch("phone", "beach", 24) == :pass_expired
}

test "a device that has come home can get another pass" {
  var household = settled()
  expect household.watch("phone", "hotel", 3) == :travel_pass
  expect household.watch("phone", "house", 10) == :on_home_network
  expect household.watch("phone", "hotel", 20) == :travel_pass
  expect household.passes_left(noon(20)) == 9
  expect household.watch("phone", "hotel", 30) == :travel_pass
  expect household.passes_left(noon(30)) == 8
}

test "a device gets no pass unless it was at home in the last 60 days" {
  day = each(59, 60)
  var household = settled()
  expect household.watch("phone", "hotel", day)
    == if day == 59 { :travel_pass } else { :not_seen_at_home }
  expect household.watch("friend", "hotel", day) == :not_seen_at_home
}

// Takes ten trips, each with a new device, on days 3, 6 and so on.
fn Household.use_every_pass(edit self) {
  for trip in 0..10 {
    @add_device("spare", "Spare")
    _ = @watch("spare", "house", trip * 3)
    expect @watch("spare", "hotel", trip * 3 + 3) == :travel_pass
    @remove_device("spare")
  }
}

test "a household has ten passes a year, whichever devices it removes" {
  var household = settled()
  household.use_every_pass()
  _ = household.watch("phone", "house", 360)
  expect household.watch("phone", "hotel", 367) == :no_passes_left
  expect household.watch("phone", "hotel", 368) == :travel_pass
}

test "setting the clock back gives no passes back" {
  var household = settled()
  household.use_every_pass()
  expect household.passes_left(noon(-1000)) == 0
}

// ## Using a pass

fn Household.is_pass_used(self, id: Str) -> Bool { @devices[id].pass_use is :used }

test "a pass that a start spends is used at once" {
  var household = settled()
  expect household.watch("phone", "hotel", 3) == :travel_pass and household.is_pass_used("phone")
}

test "a start uses a pass only if the device needs one" {
  (id, network, day, is_used) = each(
    ("friend", "hotel", 1, true),
    ("friend", "house", 1, false),
    ("phone", "hotel", 2, false),
    ("phone", "hotel", 3, true),
  )
  var household = settled()
  household.issue_pass(id, noon(day))
  _ = household.watch(id, network, day)
  expect household.is_pass_used(id) == is_used

  // Coming home doesn't undo it.
  _ = household.watch(id, "house", day)
  expect household.is_pass_used(id) == is_used
}

test "a start under an exception, or at a second place, doesn't use a pass" {
  var household = settled()
  household.grant_exception("friend", Exception {
    ends: noon(9),
    note: "Abroad",
    granted_by: "sam",
  })

  _ = household.watch("phone", "dorm", 1)
  household.set_place(1, SecondPlace { network: "dorm" }, noon(1))
  id = each("friend", "phone")
  household.issue_pass(id, noon(5))
  expect household.watch(id, "dorm", 5).status == :traveling and not household.is_pass_used(id)
}

test "an outside device doesn't use a pass by rejoining its live event" {
  var household = settled()
  household.issue_pass("friend", noon(0))
  _ = household.start_final("friend", "flat", noon(21) - 1h)
  household.issue_pass("friend", noon(21))
  event = each("final", "derby")
  expect household.start_watching(
    "friend",
    "flat",
    :live(event),
    final_on_air(),
    noon(21),
  ).is_allowed
  expect household.is_pass_used("friend") == (event == "derby")
}

// The friend's first pass ends at noon on day 21, and another is given then.
fn renewed_while_watching(wanted: Playback, started_at: Moment) -> Household {
  var household = settled()
  household.issue_pass("friend", noon(0))
  expect household.start_watching("friend", "flat", wanted, final_on_air(), started_at).is_allowed
  household.issue_pass("friend", noon(21))
  household
}

test "going on uses a pass, though the report has run out by the next change" {
  (started_at, is_used) = each((noon(20) + 1us, true), (noon(20), false))
  var household = renewed_while_watching(:on_demand, started_at)
  household.mark_passes_in_use(Schedule(), noon(21) + each(0s, 23h))
  expect household.is_pass_used("friend") == is_used
}

test "a device that has stopped, or whose live event is on air, doesn't use its pass" {
  (has_stopped, is_on_air) = (each(true, false), each(true, false))
  var household = renewed_while_watching(:live("final"), noon(21) - 1h)
  if has_stopped { household.stop_watching("friend") }
  household.mark_passes_in_use(if is_on_air { final_on_air() } else { Schedule() }, noon(21) + 1h)
  expect household.is_pass_used("friend") == not (has_stopped or is_on_air)
}

test "going on uses a pass from the moment that the device's other reason runs out" {
  var household = settled()
  ends = noon(1) + 5h
  household.grant_exception("friend", Exception { ends, note: "Abroad", granted_by: "sam" })
  household.issue_pass("friend", noon(1))
  _ = household.watch("friend", "flat", 1)
  for now in [ends - 1us, ends] {
    household.mark_passes_in_use(Schedule(), now)
    expect household.is_pass_used("friend") == (now == ends)
  }
}

test "a device that's due a pass may go on without one, so that doesn't use it" {
  var household = settled()
  household.issue_pass("phone", noon(2))
  _ = household.watch("phone", "hotel", 2)
  household.mark_passes_in_use(Schedule(), noon(3) - 1h)
  expect not household.is_pass_used("phone")
}

test "a pass from before we kept track is used if its device may have started away on it" {
  (earlier_that_day, networks, is_used) = each(
    ("flat", "", false),
    ("flat", "house", true),
    ("house", "house", false),
    ("house", "flat", true),
    ("house", "flat house", true),
  )
  var household = settled()
  _ = household.start_watching("friend", earlier_that_day, :on_demand, Schedule(), noon(1) - 1h)
  household.issue_pass("friend", noon(1))
  for network in networks.words() { _ = household.watch("friend", network, 1) }
  household.stop_watching("friend")
  household.devices["friend"].pass_use = :unknown
  household.mark_passes_in_use(Schedule(), noon(1) + 1h)
  expect household.is_pass_used("friend") == is_used
}

// ## Taking back a pass

test "a pass can be taken back for less than 24 hours, and one from the same moment stays spent" {
  var household = settled()
  for id in ["phone", "friend"] { household.issue_pass(id, noon(1)) }
  expect household.take_back_pass("friend", noon(22)) fails :no_pass
  expect household.take_back_pass("friend", each(noon(2), noon(22) - 1us)) fails :too_late
  household.take_back_pass("friend", noon(2) - 1us)
  expect household.passes.uses == [noon(1)]
}

test "it's the device's own use that's given back, and not the latest" {
  var household = settled()
  household.issue_pass("friend", noon(1))
  household.issue_pass("phone", noon(1) + 1h)
  household.take_back_pass("friend", noon(1) + 2h)
  expect household.passes.uses == [noon(1) + 1h]
}

test "the earlier pass comes back each time, and setting the clock back doesn't return that too" {
  var household = settled()
  household.issue_pass("friend", noon(1))
  for day in [22, 23] {
    household.issue_pass("friend", noon(day))
    household.take_back_pass("friend", noon(day))
    expect household.devices["friend"].last_pass?.ends == noon(22)
  }

  household.mark_passes_in_use(Schedule(), noon(1))
  expect household.take_back_pass("friend", noon(1)) fails :pass_used
}

// ## Moving

test "a family that moves is never refused, and its new home counts on the 21st day" {
  var household = settled()
  for day in 1..=20 {
    for id in ["tv", "phone"] { expect household.watch(id, "flat", day).status == :traveling }
  }

  expect household.watch("tv", "flat", 21) == :on_home_network
  expect household.home
    == Home { network: "flat", since: noon(21), source: :moved, previous: "house" }
}

test "the old home stops being home" {
  var household = settled()
  _ = household.watch("friend", "house", 0)
  household.stay(["tv", "phone"], "flat", 1, 21)
  _ = household.watch("friend", "hotel", 22)  // Otherwise it could take the home back.
  expect household.watch("friend", "house", 22) == :not_seen_at_home
}

test "a move takes 7 shared days, or 14 days of any use" {
  (ids, days) = each((["tv", "phone"][..], 7), (["tv"][..], 14))
  var household = settled()
  household.stay(ids, "flat", 1, days - 2)
  household.stay(ids, "flat", 30, 30)
  expect household.home?.network == "house"
  household.stay(ids, "flat", 31, 31)
  expect household.home?.network == "flat"
}

test "a two-week holiday isn't a move, even after weeks without watching" {
  var household = settled()
  household.stay(["tv", "phone"], "hotel", 30, 44)
  expect household.home?.network == "house"
}

test "the home stays while anyone still watches there" {
  var household = settled()
  for day in 1..200 {
    if day % 20 == 0 { _ = household.watch("tv", "house", day) }
    household.stay(["phone", "friend"], "campus", day, day)
    expect household.home?.network == "house"
  }
}

test "replacing the only device at home doesn't hand the home to one that's away" {
  var household = settled()
  for day in 1..=30 {
    _ = (household.watch("tv", "house", day), household.watch("phone", "campus", day))
  }

  household.remove_device("tv")
  household.stay(["phone"], "campus", 30, 50)
  expect household.home?.network == "house"
  household.stay(["phone"], "campus", 51, 51)
  expect household.home?.network == "campus"
}

test "a friend's device can't take the home while the family is away" {
  var household = settled()
  household.stay(["friend"], "flat", 1, 59)
  expect household.home?.network == "house"
}

test "an evening at a friend's isn't a move, however much their own device has watched there" {
  visit = each(1, 10, 21)
  var household = settled()
  for day in 1..=30 {
    _ = household.watch("friend", "flat", day)
    if day == visit { _ = household.watch("phone", "flat", day) }
  }

  expect household.home?.network == "house"
  expect household.watch("tv", "house", 31) == :on_home_network
}

test "a 20-day stay at a friend's isn't a move, though their own device watches on" {
  var household = settled()
  household.stay(["tv", "phone", "friend"], "flat", 1, 20)
  household.stay(["friend"], "flat", 21, 59)
  expect household.home?.network == "house"
}

test "a new device doesn't hasten a move, or prevent one" {
  var household = settled()
  household.stay(["phone", "friend"], "flat", 1, 12)
  household.stay(["phone", "friend"], "flat", 21, 21)
  expect household.home?.network == "house"
  household.stay(["phone"], "flat", 22, 22)
  expect household.home?.network == "flat"
}

test "a move with all new devices is recognized, from reports that were refused" {
  var household = settled()
  for id in ["tv", "phone"] { household.remove_device(id) }
  household.add_device("new tv", "New TV")
  for day in 1..=20 {
    expect household.watch("new tv", "flat", day) == :not_seen_at_home
  }

  expect household.watch("new tv", "flat", 21) == :on_home_network
}

// ## Taking a move back

// The home moved to the flat on day 21, and the TV stayed at the house.
fn wrongly_moved() -> Household {
  var household = settled()
  household.stay(["phone"], "flat", 1, 21)
  expect household.home?.network == "flat"
  household
}

test "a move can be taken back for less than 90 times 24 hours" {
  now = each(noon(21), noon(111) - 1ms, noon(111))
  var household = wrongly_moved()
  expect household.start_watching("tv", "house", :on_demand, Schedule(), now).is_allowed
    == (now < noon(111))
  expect household.home
    == if now < noon(111) {
      Home { network: "house", since: now, source: :returned }
    } else {
      wrongly_moved().home
    }
}

test "a device that first reports the old home at the moment of the move hasn't stayed behind" {
  var household = wrongly_moved()
  for _ in 0..2 {
    expect household.watch("friend", "house", 21) == :not_seen_at_home
  }
}

test "after a real move, a device that was left behind takes the home back, unless it's removed" {
  is_removed = each(false, true)
  var household = settled()
  _ = household.watch("friend", "house", 0)
  household.stay(["tv", "phone"], "flat", 1, 21)
  if is_removed {
    household.remove_device("friend")
    household.add_device("friend", "Device")
  }

  expect household.watch("friend", "house", 22)
    == if is_removed { :not_seen_at_home } else { :on_home_network }
}

test "a return can't be taken back" {
  var household = wrongly_moved()
  expect household.watch("friend", "flat", 21) == :on_home_network
  expect household.watch("tv", "house", 22) == :on_home_network
  expect household.watch("friend", "flat", 22) == :not_seen_at_home
}

test "a move can't be taken back once the home has been set, even back to where it moved" {
  var household = wrongly_moved()
  _ = household.watch("phone", "hotel", 22)
  household.correct_home("hotel", noon(22))
  household.set_home_by_support("flat", noon(22))
  expect household.watch("tv", "house", 23) == :not_seen_at_home
}

test "evidence from before a return doesn't move the home again" {
  var household = wrongly_moved()
  _ = household.watch("tv", "house", 22)
  household.stay(["phone"], "flat", 22, 42)
  expect household.home?.network == "house"
}

// ## Corrections

test "the subscriber can correct the home twice a year" {
  var household = settled()
  _ = household.watch("friend", "flat", 1)
  household.correct_home("flat", noon(1))
  household.correct_home("flat", noon(1))
  expect household.watch("friend", "flat", 1) == :on_home_network
  expect household.watch("tv", "house", 1) == :not_seen_at_home

  household.correct_home("house", noon(2))
  expect household.correct_home("flat", noon(365)) fails :no_corrections_left
  household.correct_home("flat", noon(366))
}

test "a correction has to name a network that's in use" {
  var household = settled()
  expect household.correct_home("huose", noon(1)) fails :unused_network
  expect household == settled()
}

test "evidence from before a correction doesn't undo it" {
  var household = settled()
  household.stay(["tv", "phone"], "cottage", 1, 25)
  expect household.home?.network == "cottage"
  household.correct_home("house", noon(25))
  household.stay(["tv", "phone"], "cottage", 25, 45)
  expect household.home?.network == "house"
}

test "the subscriber can give an outside device a pass, one at a time" {
  var household = settled()
  household.issue_pass("friend", noon(0))
  expect household.watch("friend", "flat", 20) == :travel_pass
  expect household.issue_pass("friend", noon(20)) fails :has_pass
  expect household.watch("friend", "flat", 21).status == :outside

  for trip in 1..10 { household.issue_pass("friend", noon(trip * 21)) }
  expect household.issue_pass("friend", noon(210)) fails :no_passes_left
}

// ## Membership

// The day on which the device's membership ends, as of `day`.
fn Household.membership_end(self, id: Str, day: Int) -> Int? {
  @device(id).member_until(evidence.day_of(noon(day))).map(end => end - evidence.day_of(noon(0)))
}

test "a device is a member for 120 days, including its last at home" {
  var household = settled()
  _ = (household.watch("phone", "hotel", 100), household.watch("friend", "hotel", 100))
  expect household.membership_end("phone", 119) == 120
  expect household.membership_end("phone", 120) is none
  expect household.membership_end("friend", 100) is none
}

test "nobody is a member until there's a home, whose earlier evidence then counts" {
  var household = with_devices(["tv", "phone"])
  _ = household.watch("phone", "house", 0)
  household.stay(["tv"], "house", 1, 5)
  expect household.membership_end("phone", 5) is none
  _ = household.watch("tv", "house", 6)
  expect household.membership_end("phone", 6) == 120 and household.membership_end("tv", 6) == 126
}

test "only a new home's last 60 days count, even if older evidence hasn't been forgotten" {
  (day, is_by_support) = (each(60, 61), each(false, true))
  var household = settled()
  _ = household.watch("friend", "flat", 1)
  if is_by_support {
    household.set_home_by_support("flat", noon(day))
  } else {
    household.correct_home("flat", noon(day))
  }

  expect household.membership_end("friend", day) == if day == 60 { some(121) } else { none }
}

test "a new home where a device was longer ago doesn't shorten its membership" {
  var household = settled()
  _ = (household.watch("phone", "flat", 1), household.watch("phone", "house", 9))
  household.correct_home("flat", noon(10))
  expect household.membership_end("phone", 10) == 129 and household.membership_end("tv", 10) == 120
}

test "taking a move back counts the days at the old home in between" {
  var household = wrongly_moved()
  _ = household.watch("friend", "house", 22)
  expect household.membership_end("friend", 22) is none
  _ = household.watch("tv", "house", 30)
  expect household.membership_end("friend", 30) == 142
  expect household.membership_end("phone", 30) == 141
}

// ## Naming a second place

// The phone was at the dorm on day 1, and it's place 1.
fn with_dorm(kept: Text? = none) -> Household {
  var household = settled()
  _ = household.watch("phone", "dorm", 1)
  household.set_place(1, SecondPlace { network: "dorm", device: kept }, noon(1))
  household
}

test "a place's device can be changed with no changes left, and long after it was last used" {
  var household = with_dorm()
  for network in ["p", "q"] {
    _ = household.watch("phone", network, 1)
    household.set_place(2, SecondPlace { network }, noon(1))
  }

  for kept in [some("tv"), some("friend"), some("friend"), none] {
    household.set_place(1, SecondPlace { network: "dorm", device: kept }, noon(200))
    expect household.places.first?.device == kept and household.place_changes.uses.size == 3
  }
}

test "a place change comes back after exactly 365 days" {
  var household = with_dorm()
  for _ in 0..2 {
    household.remove_place(1)
    household.set_place(1, SecondPlace { network: "dorm" }, noon(2))
  }

  _ = household.watch("phone", "flat", 2)
  flat = SecondPlace { network: "flat" }
  expect household.set_place(2, flat, noon(366) - 1ms) fails :no_place_changes_left
  household.set_place(2, flat, noon(366))
}

test "removing a kept device leaves each of its places with none" {
  var household = with_dorm("friend")
  _ = household.watch("friend", "cottage", 1)
  household.set_place(2, SecondPlace { network: "cottage", device: "friend" }, noon(1))
  household.remove_device("tv")
  expect household.places.first?.device == "friend"
  household.remove_device("friend")
  expect household.places
    == Places { first: SecondPlace { network: "dorm" }, second: SecondPlace { network: "cottage" } }
}

test "no report moves the home to a second place, until it's deleted" {
  var household = with_dorm()
  household.stay(["tv", "phone"], "dorm", 2, 100)
  expect household.home?.network == "house"
  household.remove_place(1)
  expect household.watch("phone", "dorm", 100) == :on_home_network
}

test "a second place that's made the home stops being a place" {
  var household = with_dorm()
  if each(false, true) {
    household.set_home_by_support("dorm", noon(2))
  } else {
    household.correct_home("dorm", noon(2))
  }

  expect household.places == Places {} and household.place_changes.uses.size == 1
}

test "only naming the old home confirms a move, and deleting that place doesn't undo it" {
  network = each("house", "hotel")
  var household = wrongly_moved()
  _ = household.watch("phone", "hotel", 22)
  household.set_place(1, SecondPlace { network }, noon(22))
  household.remove_place(1)
  _ = household.watch("tv", "house", 23)
  expect household.home?.network == if network == "house" { "flat" } else { "house" }
}

// ## Watching at a second place

test "a kept device needs a visitor that's still a member" {
  var household = with_dorm("friend")
  _ = household.watch("phone", "dorm", 118)
  expect household.watch("friend", "dorm", 119) == :second_place
  expect household.watch("friend", "dorm", 120) == :needs_member

  // The phone's visit counts again once it has been home.
  _ = household.watch("phone", "house", 121)
  expect household.watch("friend", "dorm", 121) == :second_place
}

test "a device that's kept at one place is a stranger at the other" {
  var household = with_dorm("friend")
  _ = household.watch("tv", "cottage", 1)
  household.set_place(2, SecondPlace { network: "cottage" }, noon(1))
  expect household.watch("friend", "cottage", 1) == :not_seen_at_home
}

test "a second place comes before a pass, which a kept device can use when no member has visited" {
  var household = with_dorm("friend")
  household.issue_pass("friend", noon(10))
  expect household.watch("friend", "dorm", 14) == :second_place
  expect household.watch("friend", "dorm", 15) == :travel_pass
  expect household.watch("friend", "dorm", 31) == :needs_member
}

test "watching at a second place doesn't hold the home in place" {
  var household = with_dorm()
  for day in 1..=21 {
    _ = (household.watch("phone", "dorm", day), household.watch("tv", "flat", day))
  }

  expect household.home?.network == "flat" and household.places.has("dorm")
}

// ## Reporting daily

test "a report lasts less than 24 hours, whatever the device's status" {
  (id, network) = each(("tv", "house"), ("phone", "hotel"), ("friend", "hotel"))
  var household = settled()
  started_at = noon(if id == "friend" { -70 } else { 0 })
  _ = household.start_final(id, "house", started_at)

  // The final outlasts the friend's refusal, and then ends.
  is_allowed = household.start_watching(id, network, :on_demand, final_on_air(), noon(1)).is_allowed
  expect is_allowed == (id != "friend")
  expect household.check_playback(id, Schedule(), noon(2) - 1ms).is_allowed == is_allowed
  expect household.check_playback(id, Schedule(), noon(2)) fails :report_again
}

test "a device that isn't watching, or has been removed, isn't asked to report" {
  var household = settled()
  household.stop_watching("tv")
  household.remove_device("phone")
  expect household.check_playback("tv", Schedule(), noon(5)) fails :not_watching
  expect household.check_playback("phone", Schedule(), noon(5)) fails :no_such_device
}

// ## Live events

fn final_on_air() -> Schedule {
  var on_air = Schedule()
  on_air.put("final", schedule.LiveEvent { title: "The final", started_at: noon(0) })
  on_air
}

fn Household.start_final(edit self, id: Str, network: Str, now: Moment) -> Decision {
  @start_watching(id, network, :live("final"), final_on_air(), now)
}

test "a move doesn't interrupt a live event at the old home, but anything else has to report" {
  wanted = each(Playback.on_demand, Playback.live("final"))
  var household = settled()
  expect household.start_watching("friend", "house", wanted, final_on_air(), noon(0)).is_allowed
  household.stay(["tv", "phone"], "flat", 1, 21)

  if wanted is :on_demand {
    expect household.check_playback("friend", final_on_air(), noon(21)) fails :report_again
  } else {
    decision = household.check_playback("friend", final_on_air(), noon(21))
    expect decision.reason.status == :outside and decision.is_allowed
  }

  expect household.check_playback("friend", Schedule(), noon(21)) fails :report_again
}

test "a live event is no way in for a device that's outside" {
  var household = settled()
  for _ in 0..2 {
    expect not household.start_final("friend", "flat", noon(0)).is_allowed
  }

  expect household.check_playback("friend", final_on_air(), noon(0)) fails :not_watching
}

test "stopping a live event gives up its protection" {
  var household = settled()
  expect household.start_final("friend", "house", noon(0)).is_protected
  household.stop_watching("friend")
  expect not household.start_final("friend", "flat", noon(60)).is_allowed
}
