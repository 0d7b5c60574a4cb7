// What clients are sent. These are types of their own, so that a field which is added to a stored
// row isn't sent by accident.
import json { Json }
import ./household { Household }

pub data DeviceView is Json { id: Text, name: Text }
pub data HouseholdView is Json { devices: List<DeviceView> }

pub fn of_household(household: Household) -> HouseholdView {
  HouseholdView {
    devices: household.devices.map((id, device) => DeviceView { id, name: device.name }),
  }
}
