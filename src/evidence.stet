// Which networks a device has watched on, and on which days.
import time
import server/store
import ./policy

// A label is only ever compared with another, byte for byte.
pub type Network = Text where 1 <= it.size <= 64

// A day in UTC, counted from 1970.
pub type Day = time.DayNumber

pub fn day_of(moment: Moment) -> Day {
  // Other claims name this function, so it has its own. The calendar has the years 0 to 9999.
  claim result == moment.seconds().floor_div(86_400).clamp(-719_528, 2_932_896)

  time.date(moment).day_number()
}

pub fn start_of(day: Int) -> Moment { Moment.epoch() + 24h * day }

// The oldest day whose evidence still counts.
pub fn first_counted_day(today: Day) -> Int { today - policy.evidence_days + 1 }

// One device's evidence. It holds days and not reports, so there's nowhere to count a repeat.
pub type Trail { days: Map<Network, Set<Day>> = Map() }
pub Trail is store.Row, Equal

pub fn Trail.new() -> Trail { Trail {} }

pub spec fn Trail.shows(self, network: Str, day: Int) -> Bool {
  opaque

  @days.get(network) is some(days) and any known in days { known == day }
}

pub fn Trail.has(self, network: Str, day: Int) -> Bool {
  claim result == @shows(network, day)

  @days.get(network) is some(days) and Day.of(day) is some(known) and days.has(known)
}

// The latest day that still counts on which the device used `network`.
pub fn Trail.last_counted_day_on(self, network: Str, today: Day) -> Int? {
  claim if result is some(day) { today - 59 <= day <= today and @shows(network, day) }
  claim every day in today - 59..today + 1 {
    if @shows(network, day) { result is some(last_day) and day <= last_day }
  }

  for day in reverse first_counted_day(today)..today + 1 {
    if @has(network, day) { return day }
  }

  none
}

// The latest day in the trail on which the device used `network`, whether or not it still counts.
pub fn Trail.last_stored_day_on(self, network: Str) -> Day? {
  claim if result is some(day) { @shows(network, day) }
  claim every day: Int {
    if @shows(network, day) { result is some(latest) and day <= latest }
  }

  (try @days.get(network)).keys().max()
}

pub spec fn Trail.networks_on(self, day: Day) -> Int { @days.count((_, days) => days.has(day)) }

pub fn Trail.has_room_on(self, day: Day) -> Bool {
  claim result == (@networks_on(day) < 8)

  @days.count((_, days) => days.has(day)) < policy.max_networks_per_day
}

// Each network in the trail, with the number of its days that still count. Older days are
// forgotten only at the household's next report.
pub fn Trail.day_counts(self, today: Day) -> List<(Network, Int)> {
  @days.map(
    (network, days) => (network, days.count(day => first_counted_day(today) <= day <= today))
  )
}

pub fn Trail.add(edit self, network: Network, day: Day) {
  claim every other: Text, other_day: Int {
    @shows(other, other_day)
      == ((other == network and other_day == day) or (old self).shows(other, other_day))
  }

  @days.get_or_insert(network, Set<Day>()).add(day)
}

pub fn Trail.forget_before(edit self, first_day: Int) {
  claim every network: Text, day: Int {
    @shows(network, day) == (day >= first_day and (old self).shows(network, day))
  }

  for _, edit days in @days { days.retain(day => day >= first_day) }
  @days.retain((_, days) => not days.is_empty())
}

// ## Only for passes that an older version saved (src/old_rows.stet)

// Whether the device used any network but this one, on or after `first_day`.
pub fn Trail.has_other_network(self, network: Str, first_day: Day) -> Bool {
  @days.any((other, days) => other != network and days.any(day => day >= first_day))
}
