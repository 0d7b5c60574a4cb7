// Works out from a household's evidence which network is its home.
import ./device { Device }
import ./evidence { Day, Network }
import ./policy

pub type Source = learned | moved | subscriber | support | returned

// `previous` is the network that it moved from by itself. Any other new home has none, so only the
// latest change can be taken back, and only if it was a move.
pub data Home { network: Network, since: Moment, source: Source, previous: Network? = none }

// The old home, which can be the home again before `until`.
pub data WayBack { network: Network, until: Moment }

pub fn Home.way_back(self, now: Moment) -> WayBack? {
  if now - @since >= policy.time_to_take_back_move { return none }
  WayBack { network: try @previous, until: @since + policy.time_to_take_back_move }
}

// The home that's learned or moved to when a report makes `network` the home in place of `was`.
pub spec fn inferred(was: Home?, network: Network, now: Moment) -> Home {
  source: Source = if was is none { :learned } else { :moved }
  Home { network, since: now, source, previous: was?.network }
}

// It's the same home, from the same time and source, with no move left to take back.
pub spec fn is_confirmed(before: Home?, after: Home?) -> Bool {
  before is some(was) and after == Home { ..was, previous: none }
}

// On how many days the household used a network, and on how many of those two or more of its
// devices did.
pub data Tally { days: Int, shared_days: Int }

// Whether the evidence shows the device with this id watching on the network that day.
pub spec fn was_there(devices: Map<Text, Device>, id: Str, network: Str, day: Int) -> Bool {
  devices.get(id) is some(device) and device.trail.shows(network, day)
}

spec fn devices_there(devices: Map<Text, Device>, network: Str, day: Int) -> Int {
  devices.count((_, device) => device.trail.shows(network, day))
}

// Counts the days from `first_day` through `last_day`.
pub fn tally(devices: Map<Text, Device>, network: Str, first_day: Int, last_day: Int) -> Tally {
  // A day counts once, and it's shared only if two different devices were there.
  spec period = range_list(first_day, last_day + 1)
  claim result.days == period.count(day => devices_there(devices, network, day) >= 1)
  claim result.shared_days == period.count(day => devices_there(devices, network, day) >= 2)

  var days = 0, shared_days = 0
  for day in first_day..last_day + 1 {
    users = devices.count((_, device) => device.trail.has(network, day))
    if users >= 1 { days += 1 }
    if users >= 2 { shared_days += 1 }
  }

  Tally { days, shared_days }
}

pub fn is_first_home(devices: Map<Text, Device>, network: Str, today: Day) -> Bool {
  spec period = range_list(today - 59, today + 1)
  claim result
    == (period.count(day => devices_there(devices, network, day) >= 2) >= 3
      or period.count(day => devices_there(devices, network, day) >= 1) >= 7)

  use = tally(devices, network, evidence.first_counted_day(today), today)
  use.shared_days >= policy.shared_days_for_first_home or use.days >= policy.days_for_first_home
}

// Nobody has watched there in the last three weeks.
pub spec fn Home.is_abandoned(self, devices: Map<Text, Device>, today: Day) -> Bool {
  every id: Text, day: Int {
    if today - 20 <= day <= today { not was_there(devices, id, @network, day) }
  }
}

// The device has watched at this home in the last 60 days, or else none has.
pub spec fn Home.is_resident(self, devices: Map<Text, Device>, id: Str, today: Day) -> Bool {
  (any day in today - 59..today + 1 { was_there(devices, id, @network, day) })
    or every other: Text, day: Int {
      if today - 59 <= day <= today { not was_there(devices, other, @network, day) }
    }
}

// A resident was on that network 20 or more days ago, in the days that still count.
pub spec fn Home.was_left_weeks_ago(
  self,
  devices: Map<Text, Device>,
  network: Str,
  today: Day,
) -> Bool {
  any id: Text, day: Int {
    today - 59 <= day <= today - 20
      and was_there(devices, id, network, day)
      and @is_resident(devices, id, today)
  }
}

// Whether the report of `network` by the device `reporter` shows a lasting move. `removed_day` is
// the last day on which a removed device watched at home.
pub fn Home.has_moved_to(
  self,
  devices: Map<Text, Device>,
  removed_day: Day?,
  reporter: Str,
  network: Str,
  today: Day,
) -> Bool {
  claim if result { @is_abandoned(devices, today) }
  claim if result and removed_day is some(day) { day <= today - 21 }
  claim if result { evidence.day_of(@since) <= today - 21 }
  claim if result { @is_resident(devices, reporter, today) }
  claim if result { @was_left_weeks_ago(devices, network, today) }

  first_day = @first_unused_day(devices, removed_day, today)
  settled_by = today - policy.days_to_settle + 1
  if first_day > settled_by { return false }

  residents = @residents(devices, today)
  use = tally(residents, network, first_day, today)
  is_well_used = use.shared_days >= policy.shared_days_for_move or use.days >= policy.days_for_move
  is_lasting = tally(residents, network, first_day, settled_by).days > 0
  prove if is_lasting {
    any day in today - 59..today - 19 { devices_there(residents, network, day) >= 1 }
  }

  prove every day: Int {
    if devices_there(residents, network, day) >= 1 {
      any id: Text { was_there(residents, id, network, day) }
    }
  } by {
    prove any id, device in residents { device.trail.shows(network, day) }
  }

  is_well_used and is_lasting and residents.has(reporter)
}

// Evidence for a move starts the day after the home was last used, or was chosen.
fn Home.first_unused_day(self, devices: Map<Text, Device>, removed_day: Day?, today: Day) -> Int {
  claim result >= today - 59 and result > evidence.day_of(@since)
  claim if removed_day is some(day) { result > day }
  claim every _, device in devices {
    every day in result..today + 1 { not device.trail.shows(@network, day) }
  }

  var first_day = max(evidence.first_counted_day(today), evidence.day_of(@since) + 1)
  if removed_day is some(day) { first_day = max(first_day, day + 1) }
  for _, device in devices {
    if device.trail.last_counted_day_on(@network, today) is some(day) {
      first_day = max(first_day, day + 1)
    }
  }

  first_day
}

// The devices that count toward a move. They're those from this home, or a friend's could take the
// home while the family visits or is away. If none is known to be from here, as when they've all
// been replaced, any will do.
fn Home.residents(self, devices: Map<Text, Device>, today: Day) -> Map<Text, Device> {
  claim every id: Text {
    if result.has(id) {
      @is_resident(devices, id, today) and identical(result.get(id), devices.get(id))
    }
  }

  seen_here =
    devices.filter((_, device) => device.trail.last_counted_day_on(@network, today) is not none)
  if seen_here.is_empty() { devices } else { seen_here }
}
