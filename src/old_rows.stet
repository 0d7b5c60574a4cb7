// Works out what older versions didn't save.
import server/store
import ./allowance { Allowance }
import ./device { Device }
import ./evidence { Day }
import ./home { Home }

// A household as it was saved before memberships were kept.
pub data HouseholdV1 {
  home: Home? = none,
  devices: Map<Text, Device> = Map(),
  passes: Allowance = Allowance.new(),
  corrections: Allowance = Allowance.new(),
  removed_device_home_day: Day? = none,
}

pub HouseholdV1 is store.Row

// Gives each device the membership that its evidence shows.
pub fn HouseholdV1.infer_memberships(edit self) {
  Home { network, since, previous, .. } = @home else return
  for _, edit device in @devices {
    // Evidence that was already too old when this became the home may not have been forgotten yet.
    if device.trail.last_stored_day_on(network) is some(day)
        and day >= evidence.first_counted_day(evidence.day_of(since)) {
      device.count_day_at_home(day)
    }

    // The old home was the home until the move, and had gone unused on the day of it.
    if previous is some(old_home)
        and device.trail.last_counted_day_on(old_home, evidence.day_of(since - 24h)) is some(day) {
      device.count_day_at_home(day)
    }
  }
}

// A pass that was saved before passes were marked has a `pass_use` of `unknown`. This says whether
// a start may have used it. Evidence has no time of day, so all of the first day's counts.
pub fn may_have_started_away(home: Home?, device: Device, since: Moment) -> Bool {
  home is some(current)
    and device.last_report is some(report)
    and report.at >= since
    and device.trail.has_other_network(current.network, evidence.day_of(since))
}
