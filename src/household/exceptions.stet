// Support's exceptions.
part of household

// This replaces any exception that the device has.
pub fn Household.grant_exception(edit self, id: Str, take exception: Exception) {
  claim if (old @devices).has(id) { succeeds and @exception_of(id) == old exception }
  claim @has_same_playback(old self)  // The type says so too, but the store's proofs need it here.

  edit device = @devices.get(id) else fail Refusal.no_such_device
  device.exception = exception
}

pub fn Household.revoke_exception(edit self, id: Str, now: Moment) {
  claim if (old self).exception_of(id) is some(exception) and now < exception.ends {
    succeeds and @exception_of(id) is none
  }

  claim every other: Text {
    other == id or @exception_of(other) == (old self).exception_of(other)
  }

  edit device = @devices.get(id) else fail Refusal.no_such_device
  if not device.has_exception(now) { fail Refusal.no_exception }
  device.exception = none
}
