// What clients are sent. These are types of their own, so that a field which is added to a stored
// row isn't sent by accident.
import json { Json }
import ./allowance { Allowance }
import ./device { Device }
import ./evidence { Day, Network }
import ./home { Home }
import ./household { Decision, Household }
import ./places { PlaceNumber, Places }
import ./policy
import ./standing { Reason, Status }

pub data DecisionView is Json {
  allowed: Bool,
  protected: Bool,
  status: Status,
  reason: Reason,
  explanation: Text,
}

pub fn of_decision(decision: Decision) -> DecisionView {
  Decision { is_allowed, is_protected, reason } = decision
  DecisionView {
    allowed: is_allowed,
    protected: is_protected,
    status: reason.status,
    reason,
    explanation: reason.explanation,
  }
}

pub data ExceptionView { ends_at: Moment, note: Text }

pub data DeviceView {
  id: Text,
  name: Text,
  status: Status,
  reason: Reason,
  explanation: Text,
  last_network: Text?,
  last_reported_at: Moment?,
  pass_ends_at: Moment?,
  exception: ExceptionView?,
  live_event: Text?,  // the one that it started last, unless it has stopped
  member_until: Moment?,
}

pub DeviceView is Json { writes_null = true }

fn of_device(household: Household, id: Str, device: Device, now: Moment) -> DeviceView {
  reason = household.standing(id, device, now)
  DeviceView {
    id,
    name: device.name,
    status: reason.status,
    reason,
    explanation: reason.explanation,
    last_network: device.last_report?.network,
    last_reported_at: device.last_report?.at,
    pass_ends_at: device.last_pass?.ends,
    exception: device.exception.map(it => ExceptionView { ends_at: it.ends, note: it.note }),
    live_event: if device.playback is some(:live(event)) { event } else { none },
    member_until: device.member_until(evidence.day_of(now)).map(day => evidence.start_of(day)),
  }
}

pub data AllowanceView { left: Int, next_at: Moment? }
pub AllowanceView is Json { writes_null = true }

fn of_allowance(allowance: Allowance, limit: Int, now: Moment) -> AllowanceView {
  AllowanceView { left: allowance.left(limit, now), next_at: allowance.next_at(limit, now) }
}

pub data PreviousView { network: Text, until: Moment }
pub data HomeView { network: Text, since: Moment, source: home.Source, previous: PreviousView? }
pub HomeView is Json { writes_null = true }

fn of_home(current: Home, now: Moment) -> HomeView {
  HomeView {
    network: current.network,
    since: current.since,
    source: current.source,
    previous: current.way_back(now)
      .map(it => PreviousView { network: it.network, until: it.until }),
  }
}

pub data PlaceView { number: Int, network: Text, device: Text? }
pub PlaceView is Json { writes_null = true }

fn of_places(named: Places) -> List<PlaceView> {
  numbers: [PlaceNumber; 2] = [1, 2]
  numbers.filter_map(number => {
    place = try named.get(number)
    PlaceView { number, network: place.network, device: place.device }
  })
}

pub data NetworkView { network: Text, days: Int, shared_days: Int }

pub data HouseholdView {
  home: HomeView?,
  devices: List<DeviceView>,
  networks: List<NetworkView>,
  passes: AllowanceView,
  corrections: AllowanceView,
  places: List<PlaceView>,
  place_changes: AllowanceView,
}

pub HouseholdView is Json { writes_null = true }

pub fn of_household(household: Household, now: Moment) -> HouseholdView {
  HouseholdView {
    home: household.home.map(it => of_home(it, now)),
    devices: household.devices.map((id, device) => of_device(household, id, device, now)),
    networks: busiest_networks(household, evidence.day_of(now)),
    passes: of_allowance(household.passes, policy.passes_per_year, now),
    corrections: of_allowance(household.corrections, policy.corrections_per_year, now),
    places: of_places(household.places),
    place_changes: of_allowance(household.place_changes, policy.place_changes_per_year, now),
  }
}

const max_networks_shown = 50

// A tally looks at every day, so a cheaper count chooses the networks to show.
fn busiest_networks(household: Household, today: Day) -> List<NetworkView> {
  var uses = Map<Network, Int>()
  for _, device in household.devices {
    for (network, days) in device.trail.day_counts(today) { uses.get_or_insert(network, 0) += days }
  }

  busiest = uses.entry_list().sorted_by(entry => -entry.value)
  busiest.first_items(max_networks_shown).filter_map(entry => {
    tally = home.tally(household.devices, entry.key, evidence.first_counted_day(today), today)
    if tally.days == 0 { return none }
    NetworkView { network: entry.key, days: tally.days, shared_days: tally.shared_days }
  })
}
