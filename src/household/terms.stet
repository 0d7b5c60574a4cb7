// The terms that the household's claims share. The comparisons of two households are opaque, so
// that the proofs of the store's rules can use them whole.
part of household

// ## Devices, playback and exceptions

pub spec fn Household.playback_of(self, id: Str) -> Playback? { @devices.get(id)?.playback }

pub spec fn Household.exception_of(self, id: Str) -> Exception? { @devices.get(id)?.exception }

pub spec fn Household.has_same_devices(self, earlier: Household) -> Bool {
  opaque

  @devices.size == earlier.devices.size
    and every id: Text { @devices.has(id) == earlier.devices.has(id) }
}

pub spec fn Household.has_same_playback(self, earlier: Household) -> Bool {
  opaque

  every id: Text { @playback_of(id) == earlier.playback_of(id) }
}

pub spec fn Household.has_same_exceptions(self, earlier: Household) -> Bool {
  opaque

  every id: Text { @exception_of(id) == earlier.exception_of(id) }
}

// The device is still here, or still isn't, and has the same playback, pass, use of that pass and
// exception.
spec fn Household.keeps_device(self, earlier: Household, id: Str) -> Bool {
  @devices.has(id) == earlier.devices.has(id)
    and @playback_of(id) == earlier.playback_of(id)
    and @devices.get(id)?.last_pass == earlier.devices.get(id)?.last_pass
    and @devices.get(id)?.pass_use == earlier.devices.get(id)?.pass_use
    and @exception_of(id) == earlier.exception_of(id)
}

// ## Reports and evidence

spec fn Household.report_of(self, id: Str) -> Report? { @devices.get(id)?.last_report }

pub spec fn Household.has_stayed_behind(self, id: Str) -> Bool {
  @devices.get(id) is some(device) and device.has_stayed_behind
}

spec fn Household.has_evidence(self, id: Str, network: Str, day: Int) -> Bool {
  home.was_there(@devices, id, network, day)
}

pub spec fn Household.has_no_evidence_after(self, today: Day) -> Bool {
  every id: Text, network: Text, day: Int {
    if @has_evidence(id, network, day) { day <= today }
  }
}

pub spec fn Household.has_same_reports(self, earlier: Household) -> Bool {
  opaque

  every id: Text { @report_of(id) == earlier.report_of(id) }
}

pub spec fn Household.has_same_stayed_behind(self, earlier: Household) -> Bool {
  opaque

  every id: Text { @has_stayed_behind(id) == earlier.has_stayed_behind(id) }
}

spec fn Household.has_same_evidence(self, earlier: Household) -> Bool {
  opaque

  every id: Text, network: Text, day: Int {
    @has_evidence(id, network, day) == earlier.has_evidence(id, network, day)
  }
}

// ## Memberships

pub spec fn Household.last_day_at_home(self, id: Str) -> Day? { @devices.get(id)?.last_day_at_home }

spec fn Household.was_at_home_since(self, id: Str, day: Int) -> Bool {
  @last_day_at_home(id) is some(last_day) and day <= last_day
}

pub spec fn Household.has_same_memberships(self, earlier: Household) -> Bool {
  opaque

  every id: Text { @last_day_at_home(id) == earlier.last_day_at_home(id) }
}

spec fn Household.has_kept_memberships(self, earlier: Household) -> Bool {
  opaque

  every id: Text {
    if earlier.last_day_at_home(id) is some(day) { @was_at_home_since(id, day) }
  }
}

// The last 60 days of evidence from `network` now count as days at home, and nothing else is new.
spec fn Household.has_counted(self, earlier: Household, network: Str, today: Day) -> Bool {
  opaque

  (every id: Text, day: Int {
    if today - 59 <= day <= today and @has_evidence(id, network, day) {
      @was_at_home_since(id, day)
    }
  })
    and every id: Text {
      @last_day_at_home(id) == earlier.last_day_at_home(id)
        or (@last_day_at_home(id) is some(day)
          and today - 59 <= day <= today
          and @has_evidence(id, network, day))
    }
}

// No day at home is new, unless it's this device's today.
spec fn Household.has_counted_only(self, earlier: Household, id: Str, today: Day) -> Bool {
  opaque

  every other: Text {
    @last_day_at_home(other) == earlier.last_day_at_home(other)
      or (other == id and @last_day_at_home(id) == today)
  }
}

// ## Passes

// Only the device's `pass_use` may differ, and a used pass is still used.
spec fn Household.keeps_all_but_pass_use(self, earlier: Household, id: Str) -> Bool {
  was = earlier.devices.get(id) else return not @devices.has(id)
  @devices.get(id) is some(device)
    and identical(device, Device { ..was, pass_use: device.pass_use })
    and (if was.last_pass is not none and was.pass_use is :used { device.pass_use is :used })
}

pub spec fn Household.differs_only_in_pass_use(self, earlier: Household) -> Bool {
  opaque

  @devices.size == earlier.devices.size and every id: Text { @keeps_all_but_pass_use(earlier, id) }
}

// If the device has a pass, and nothing else covers it, that pass is used.
spec fn Household.has_marked_pass_if_needed(self, id: Str, now: Moment) -> Bool {
  opaque

  device = @devices.get(id) else return false
  device.pass_use is :used
    or not entitlement.has_pass(device, now)
    or entitlement.needs_no_pass(self, id, device, now)
}

pub spec fn Household.has_kept_pass_history(self, earlier: Household) -> Bool {
  opaque

  every id: Text {
    if @devices.get(id) is some(device) and earlier.devices.get(id) is some(was) {
      // At the very end of time a pass has no length, so a new one can equal the last.
      if device.last_pass == was.last_pass
          and not (was.last_pass is some(pass) and pass.starts == pass.ends) {
        device.earlier_pass == was.earlier_pass
          and (if was.last_pass is not none and was.pass_use is :used { device.pass_use is :used })
      } else {
        device.last_pass == was.last_pass or device.earlier_pass == was.last_pass
      }
    }
  }
}

pub spec fn Household.has_one_pass_less(self, earlier: Household) -> Bool {
  opaque

  any id, was in earlier.devices {
    was.last_pass is not none
      and was.pass_use is not :used
      and @devices.has(id)
      and every other: Text {
        @devices.get(other)?.last_pass
          == if other == id { was.earlier_pass } else { earlier.devices.get(other)?.last_pass }
      }
  }
}

pub spec fn Household.new_passes(self, earlier: Household) -> Int {
  opaque

  @devices.count((id, device) => device.last_pass != earlier.devices.get(id)?.last_pass)
}
