// What clients are sent. These are types of their own, so that a field which is added to a stored
// row isn't sent by accident.
import json { Json }
import ./evidence { Day, Network }
import ./home
import ./household { Household }

pub data DeviceView { id: Text, name: Text, last_network: Text?, last_reported_at: Moment? }
pub data NetworkView is Json { network: Text, days: Int, shared_days: Int }
pub data HouseholdView { devices: List<DeviceView>, networks: List<NetworkView> }

pub DeviceView is Json { writes_null = true }
pub HouseholdView is Json { writes_null = true }

const max_networks_shown = 50

pub fn of_household(household: Household, now: Moment) -> HouseholdView {
  HouseholdView {
    devices: household.devices.map((id, device) => DeviceView {
      id,
      name: device.name,
      last_network: device.last_report?.network,
      last_reported_at: device.last_report?.at,
    }),
    networks: busiest_networks(household, evidence.day_of(now)),
  }
}

// A tally looks at every day, so a cheaper count chooses the networks to show.
fn busiest_networks(household: Household, today: Day) -> List<NetworkView> {
  var uses = Map<Network, Int>()
  for _, device in household.devices {
    for (network, days) in device.trail.day_counts() { uses.get_or_insert(network, 0) += days }
  }

  busiest = uses.entry_list().sorted_by(entry => -entry.value)
  busiest.first_items(max_networks_shown).filter_map(entry => {
    tally = home.tally(household.devices, entry.key, evidence.first_counted_day(today), today)
    if tally.days == 0 { return none }
    NetworkView { network: entry.key, days: tally.days, shared_days: tally.shared_days }
  })
}
