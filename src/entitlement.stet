// Who may watch, as README.md says it. Only claims use this. It repeats the policy's numbers and
// calls none of the code that decides, so that one slip can't change both.
import ./device { Device, Playback }
import ./evidence
import ./home { was_there }
import ./household { Household }
import ./schedule { Schedule }
import ./standing { Reason }

// The device may watch there without a new pass.
pub spec fn is_covered(
  household: Household,
  id: Str,
  device: Device,
  network: Str?,
  now: Moment,
) -> Bool {
  home = household.home else return true
  network == home.network
    or (network is some(label) and is_welcome(household, id, device, label, now))
    or has_exception(device, now)
    or has_pass(device, now)
    or was_there_within(device, home.network, 3, now)
}

// The device needs a pass to watch there, and gets one without the subscriber's asking.
pub spec fn is_due_a_pass(
  household: Household,
  id: Str,
  device: Device,
  network: Str?,
  now: Moment,
) -> Bool {
  home = household.home else return false
  not is_covered(household, id, device, network, now)
    and is_back_from_last_trip(device, home.network, now)
    and household.passes.used_lately(now) < 10
}

pub spec fn is_outside(
  household: Household,
  id: Str,
  device: Device,
  network: Str?,
  now: Moment,
) -> Bool {
  not is_covered(household, id, device, network, now)
    and not is_due_a_pass(household, id, device, network, now)
}

// The device would be covered where it last reported, even with no pass.
pub spec fn needs_no_pass(household: Household, id: Str, device: Device, now: Moment) -> Bool {
  is_covered(household, id, Device { ..device, last_pass: none }, device.last_report?.network, now)
}

// If it had never had its last pass, it would be neither covered nor due one.
pub spec fn is_outside_without_pass(
  household: Household,
  id: Str,
  device: Device,
  now: Moment,
) -> Bool {
  home = household.home else return false
  not needs_no_pass(household, id, device, now)
    and not is_back_from_last_trip(
      Device { ..device, last_pass: device.earlier_pass },
      home.network,
      now,
    )
}

// What's playing is a live event that's still on air.
pub spec fn is_protected(playing: Playback?, on_air: Schedule) -> Bool {
  playing is some(:live(event)) and on_air.has(event)
}

// What's wanted is the live event that's already playing.
pub spec fn is_rejoining(playing: Playback?, wanted: Playback) -> Bool {
  wanted is :live(_) and playing == wanted
}

// The device's report from there takes back the move that it stayed behind in.
pub spec fn takes_home_back(household: Household, id: Str, network: Str, now: Moment) -> Bool {
  household.home is some(home)
    and home.previous == network
    and now - home.since < 24h * 90
    and household.has_stayed_behind(id)
}

// The table of reasons, row by row.
pub spec fn reason_for(household: Household, id: Str, device: Device, now: Moment) -> Reason {
  home = household.home else return :learning
  if device.last_report?.network == home.network { return :on_home_network }
  if device.last_report is some(report) and is_welcome(household, id, device, report.network, now) {
    return :second_place
  }

  if has_exception(device, now) { return :support_exception }
  if has_pass(device, now) { return :travel_pass }
  if was_there_within(device, home.network, 3, now) { return :short_trip }
  if not was_there_within(device, home.network, 60, now) {
    is_at_own_place =
      device.last_report is some(report) and is_kept_at(household, id, report.network)
    return if is_at_own_place { :needs_member } else { :not_seen_at_home }
  }

  if not is_back_from_last_trip(device, home.network, now) { return :pass_expired }
  if household.passes.used_lately(now) >= 10 { return :no_passes_left }
  :pass_available
}

// That network is a second place, and it lets the device watch.
pub spec fn is_welcome(
  household: Household,
  id: Str,
  device: Device,
  network: Str,
  now: Moment,
) -> Bool {
  (is_place(household, network) and is_member(device, now))
    or (is_kept_at(household, id, network) and member_was_there(household, network, now))
}

pub spec fn is_place(household: Household, network: Str) -> Bool {
  (household.places.first is some(first) and first.network == network)
    or (household.places.second is some(second) and second.network == network)
}

pub spec fn is_kept_at(household: Household, id: Str, network: Str) -> Bool {
  (household.places.first is some(first) and first.network == network and first.device == id)
    or (household.places.second is some(second)
      and second.network == network
      and second.device == id)
}

pub spec fn is_member(device: Device, now: Moment) -> Bool {
  device.last_day_at_home is some(day) and day >= evidence.day_of(now) - 119
}

pub spec fn member_was_there(household: Household, network: Str, now: Moment) -> Bool {
  any _, device in household.devices {
    is_member(device, now) and was_there_within(device, network, 14, now)
  }
}

pub spec fn has_pass(device: Device, now: Moment) -> Bool {
  device.last_pass is some(pass) and now < pass.ends
}

spec fn has_exception(device: Device, now: Moment) -> Bool {
  device.exception is some(exception) and now < exception.ends
}

// It watched there on one of the last `days` days, of which today is one.
pub spec fn was_there_within(device: Device, network: Str, days: Int, now: Moment) -> Bool {
  today = evidence.day_of(now)
  any day in today - days + 1..today + 1 { device.trail.shows(network, day) }
}

// It watched at home in the last 60 days, and not only before the day that its last pass began.
spec fn is_back_from_last_trip(device: Device, home: Str, now: Moment) -> Bool {
  today = evidence.day_of(now)
  any day in today - 59..today + 1 {
    device.trail.shows(home, day)
      and not (device.last_pass is some(pass) and day < evidence.day_of(pass.starts))
  }
}

// A device's own evidence from a second place doesn't let it in. It's a member, or it takes one.
pub proof fn own_report_earns_no_welcome(
  a: Household,
  b: Household,
  id: Str,
  network: Str,
  now: Moment,
) {
  spec today = evidence.day_of(now)
  claim if a.places == b.places
      and b.has_same_memberships(a)
      and a.devices.get(id) is some(one)
      and b.devices.get(id) is some(other)
      and every visitor: Text, day: Int {
        if visitor != id and day >= today - 59 {
          was_there(a.devices, visitor, network, day) == was_there(b.devices, visitor, network, day)
        }
      } {
    is_welcome(a, id, one, network, now) == is_welcome(b, id, other, network, now)
  }
}

// Second places aside, evidence from other networks, and evidence that no longer counts, entitle a
// device to nothing.
pub proof fn depends_on_days_at_home(
  a: Household,
  b: Household,
  id: Str,
  network: Str,
  now: Moment,
) {
  spec today = evidence.day_of(now)
  claim if a.home == b.home
      and a.passes.uses == b.passes.uses
      and a.devices.get(id) is some(one)
      and b.devices.get(id) is some(other)
      and one.last_pass == other.last_pass
      and one.exception == other.exception
      and is_welcome(a, id, one, network, now) == is_welcome(b, id, other, network, now)
      and (if a.home is some(home) {
        every day in today - 59..today + 1 {
          one.trail.shows(home.network, day) == other.trail.shows(home.network, day)
        }
      }) {
    is_covered(a, id, one, network, now) == is_covered(b, id, other, network, now)
      and is_due_a_pass(a, id, one, network, now) == is_due_a_pass(b, id, other, network, now)
  }
}

pub proof fn waiting_lets_nobody_in(
  household: Household,
  id: Str,
  device: Device,
  earlier: Moment,
  later: Moment,
) {
  require earlier <= later and identical(household.devices.get(id), some(device))
  require household.has_no_evidence_after(evidence.day_of(earlier))
  require is_outside_without_pass(household, id, device, earlier)
  claim is_outside_without_pass(household, id, device, later)

  prove evidence.day_of(earlier) <= evidence.day_of(later)
  prove if device.last_report is some(report)
      and member_was_there(household, report.network, later) {
    member_was_there(household, report.network, earlier)
  }
}
