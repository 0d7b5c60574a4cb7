// Weighs a household's evidence about a network.
import ./device { Device }
import ./evidence { Day }

// On how many days the household used a network, and on how many of those two or more of its
// devices did.
pub data Tally { days: Int, shared_days: Int }

fn users_on(devices: Map<Text, Device>, network: Str, day: Int) -> Int {
  devices.count((_, device) => device.trail.has(network, day))
}

// Counts the days from `first_day` through `today`.
pub fn tally(devices: Map<Text, Device>, network: Str, first_day: Int, today: Day) -> Tally {
  var days = 0, shared_days = 0
  for day in first_day..today + 1 {
    users = users_on(devices, network, day)
    if users >= 1 { days += 1 }
    if users >= 2 { shared_days += 1 }
  }

  Tally { days, shared_days }
}
