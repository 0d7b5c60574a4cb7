// One subscription's household. Nothing here knows about HTTP, the store or the clock.
import server/store
import ./policy

pub type DeviceName = Text where not it.is_blank() and it.size <= 100

pub data Device { name: DeviceName }

pub type Household {
  pub readonly devices: Map<Text, Device> = Map(),  // by id
}

pub Household is store.Row, Equal

pub type Refusal = no_such_device | too_many_devices

pub fn Household.new() -> Household { Household {} }

pub fn Household.add_device(edit self, id: Str, take name: DeviceName) {
  require not @devices.has(id)

  if @devices.size >= policy.max_devices { fail Refusal.too_many_devices }
  @devices[id] = Device { name }
}

pub fn Household.remove_device(edit self, id: Str) {
  claim not @devices.has(id)

  if @devices.swap_remove(id) is none { fail Refusal.no_such_device }
}
