// Works out from a household's evidence which network is its home.
import ./device { Device }
import ./evidence { Day, Network }
import ./policy

pub data Home { network: Network, since: Moment }

// On how many days the household used a network, and on how many of those two or more of its
// devices did.
pub data Tally { days: Int, shared_days: Int }

fn users_on(devices: Map<Text, Device>, network: Str, day: Int) -> Int {
  devices.count((_, device) => device.trail.has(network, day))
}

// Counts the days from `first_day` through `today`.
pub fn tally(devices: Map<Text, Device>, network: Str, first_day: Int, today: Day) -> Tally {
  var days = 0, shared_days = 0
  for day in first_day..today + 1 {
    users = users_on(devices, network, day)
    if users >= 1 { days += 1 }
    if users >= 2 { shared_days += 1 }
  }

  Tally { days, shared_days }
}

pub fn is_first_home(devices: Map<Text, Device>, network: Str, today: Day) -> Bool {
  use = tally(devices, network, evidence.first_counted_day(today), today)
  use.shared_days >= policy.shared_days_for_first_home or use.days >= policy.days_for_first_home
}
