// One of a household's devices.
import ./evidence { Day, Network, Trail }
import ./policy
import ./schedule { Schedule }

pub type DeviceName = Text where not it.is_blank() and it.size <= 100

// Where and when a device asked to start watching.
pub data Report { network: Network, at: Moment }

// What a device is watching. We aren't told the title of anything that isn't live.
pub type Playback = on_demand | live(event: Text)

pub data Pass { starts: Moment, ends: Moment }

// Whether a device has needed its pass in order to watch. It's unknown if the pass is from before
// we kept track.
pub type PassUse = unknown | unused(as_of: Moment) | used

pub type Note = Text where not it.is_blank() and it.size <= 500

// Lets a device watch anywhere. `granted_by` is the id of a member of staff.
pub data Exception { ends: Moment, note: Note, granted_by: Text }

pub data Device {
  name: DeviceName,
  trail: Trail = Trail.new(),
  last_report: Report? = none,
  playback: Playback? = none,
  last_pass: Pass? = none,
  exception: Exception? = none,

  // Its last report was from the old home when the home last moved, and it hasn't reported since.
  has_stayed_behind: Bool = false,

  // Its latest day at any of the household's homes. Membership outlasts both evidence and homes.
  last_day_at_home: Day? = none,

  // The pass that `last_pass` replaced, and the use that's been made of `last_pass`.
  earlier_pass: Pass? = none,
  pass_use: PassUse = :unknown,
}

pub fn Device.has_pass(self, now: Moment) -> Bool { @last_pass is some(pass) and now < pass.ends }

pub fn Device.has_exception(self, now: Moment) -> Bool {
  @exception is some(exception) and now < exception.ends
}

pub fn Device.has_fresh_report(self, now: Moment) -> Bool {
  @last_report is some(report) and now - report.at < policy.report_length
}

// It's watching a live event that's still on air, which its status can't interrupt.
pub fn Device.is_protected(self, on_air: Schedule) -> Bool {
  @playback is some(:live(event)) and on_air.has(event)
}

// A player that has crashed or lost its connection starts its live event again.
pub fn Device.is_rejoining(self, wanted: Playback) -> Bool {
  wanted is :live(_) and @playback == wanted
}

// The first day on which it's no longer a member, or none if it isn't one today.
pub fn Device.member_until(self, today: Day) -> Int? {
  end = (try @last_day_at_home) + policy.membership_days
  if today < end { end } else { none }
}

pub fn Device.is_member(self, today: Day) -> Bool { @member_until(today) is not none }

// This never shortens a membership.
pub fn Device.count_day_at_home(edit self, day: Day) {
  @last_day_at_home = max(day, @last_day_at_home else day)
}
