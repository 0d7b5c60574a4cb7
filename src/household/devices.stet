// Adding and removing devices.
part of household

pub fn Household.add_device(edit self, id: Str, take name: DeviceName) {
  require not @devices.has(id)

  if @devices.size >= policy.max_devices { fail Refusal.too_many_devices }
  @devices[id] = Device { name }
}

pub fn Household.remove_device(edit self, id: Str) {
  claim succeeds == (old @devices).has(id)
  claim not @devices.has(id)
  claim every other: Text {
    other == id or identical(@devices.get(other), (old @devices).get(other))
  }

  // The places stay, and so does any other device that's kept at one.
  claim if succeeds { @places.is_without_device(old @places, id) } else { @places == old @places }

  // Every day that a removed device spent at home still holds the home in place.
  claim every day: Int {
    if (old @removed_device_home_day) == day
        or (@home is some(current) and (old self).has_evidence(id, current.network, day)) {
      @removed_device_home_day is some(last_day) and day <= last_day
    }
  }

  removed = @devices.swap_remove(id) else fail Refusal.no_such_device
  @places.forget_device(id)
  if @home is some(current) and removed.trail.last_stored_day_on(current.network) is some(day) {
    @removed_device_home_day = max(day, @removed_device_home_day else day)
  }
}

fn Household.device(self, id: Str) -> read Device {
  @devices.get(id) else fail Refusal.no_such_device
}
