import ./days { noon }
import ./household { Household }
import ./schedule

// Saves a household whose one device has this evidence, and reads it as it is today.
fn reopened(home: Home?, seen: [(Str, Int)]) -> Household {
  var tv = Device { name: "TV" }
  for (network, day) in seen { tv.trail.add(network, evidence.day_of(noon(day))) }
  household.upgraded(HouseholdV1 { home, devices: Map.of_pairs([("tv", tv)]) })
}

fn last_day_at_home(saved: Household) -> Int? {
  saved.devices["tv"].last_day_at_home.map(day => day - evidence.day_of(noon(0)))
}

fn house() -> Home { Home { network: "house", since: noon(0), source: :learned } }

test "an existing device goes by its evidence from the home" {
  expect last_day_at_home(reopened(house(), [("house", 9), ("house", 3), ("hotel", 20)])) == 9
  expect last_day_at_home(reopened(house(), [("hotel", 20)])) is none
  expect last_day_at_home(reopened(none, [("house", 9)])) is none
}

test "an existing device stays a member once that evidence is forgotten" {
  var saved = reopened(house(), [("house", 9)])
  _ = saved.start_watching("tv", "hotel", :on_demand, schedule.Schedule(), noon(100))
  expect last_day_at_home(saved) == 9
}

test "evidence from over 60 days before it became the home doesn't count" {
  expect last_day_at_home(reopened(house(), [("house", -59)])) == -59
  expect last_day_at_home(reopened(house(), [("house", -60)])) is none
}

test "evidence from the old home counts up to the move" {
  moved = Home { network: "flat", since: noon(30), source: :moved, previous: "house" }
  expect last_day_at_home(reopened(moved, [("house", 9), ("house", 30), ("house", 31)])) == 9
  expect last_day_at_home(reopened(moved, [("house", 9), ("flat", 20)])) == 20
  expect last_day_at_home(reopened(moved, [("flat", 2), ("house", 9)])) == 9
}
