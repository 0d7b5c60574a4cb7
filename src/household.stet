// One subscription's household. Nothing here knows about HTTP, the store or the clock.
import server/store
import ./device { Device, DeviceName, Report }
import ./evidence { Network }
import ./policy

pub type Household {
  pub readonly devices: Map<Text, Device> = Map(),  // by id
}

pub Household is store.Row, Equal

pub type Refusal = no_such_device | too_many_devices

pub fn Household.new() -> Household { Household {} }

pub fn Household.add_device(edit self, id: Str, take name: DeviceName) {
  require not @devices.has(id)

  if @devices.size >= policy.max_devices { fail Refusal.too_many_devices }
  @devices[id] = Device { name }
}

pub fn Household.remove_device(edit self, id: Str) {
  claim not @devices.has(id)

  if @devices.swap_remove(id) is none { fail Refusal.no_such_device }
}

pub fn Household.start_watching(edit self, id: Str, network: Network, now: Moment) {
  if not @devices.has(id) { fail Refusal.no_such_device }
  @record(id, network, now)
}

fn Household.record(edit self, id: Str, network: Network, now: Moment) {
  today = evidence.day_of(now)
  for _, edit device in @devices {
    device.trail.forget_before(evidence.first_counted_day(today))
  }

  edit device = @devices.get(id) else panic("the caller has found the device")
  device.last_report = Report { network, at: now }
  if device.trail.has_room_on(today) { device.trail.add(network, today) }
}
