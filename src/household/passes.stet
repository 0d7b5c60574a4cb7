// Travel passes.
part of household

// ## Giving one, and taking it back

fn Household.passes_left(self, now: Moment) -> Int { @passes.left(policy.passes_per_year, now) }

// The subscriber can also ask for a pass, for a member's device that we took for an outsider's.
pub fn Household.issue_pass(edit self, id: Str, now: Moment) {
  claim succeeds
    == ((old @devices).get(id) is some(device)
      and not entitlement.has_pass(device, now)
      and (old @passes).used_lately(now) < 10)
  claim if succeeds {
    identical(@devices[id], Device {
      ..(old @devices)[id],
      last_pass: Pass { starts: now, ends: now + 24h * 21 },
      earlier_pass: (old @devices)[id].last_pass,
      pass_use: :unused(as_of: now),
    })
  }

  claim @passes.uses == if succeeds { old @passes.uses + [now] } else { old @passes.uses }
  claim every other: Text {
    (succeeds and other == id) or identical(@devices.get(other), (old @devices).get(other))
  }

  edit device = @devices.get(id) else fail Refusal.no_such_device
  if device.has_pass(now) { fail Refusal.has_pass }
  if not @passes.spend(policy.passes_per_year, now) { fail Refusal.no_passes_left }
  device.earlier_pass = device.last_pass
  device.last_pass = Pass { starts: now, ends: now + policy.pass_length }
  device.pass_use = :unused(as_of: now)
}

// A pass that's been used stays spent, or one could be taken back and given again every day.
// The caller has just called `mark_passes_in_use`.
pub fn Household.take_back_pass(edit self, id: Str, now: Moment) {
  claim if (old @devices).get(id) is some(device) {
    if not entitlement.has_pass(device, now) {
      fails :no_pass
    } else if device.last_pass is some(pass) and now - pass.starts >= 24h {
      fails :too_late
    } else if device.pass_use is :unused(_) {
      succeeds
    } else {
      fails :pass_used
    }
  } else {
    fails :no_such_device
  }

  claim if fails { identical(self, old self) }
  claim if succeeds and (old @devices).get(id) is some(device) {
    identical(@devices[id], Device {
      ..device,
      last_pass: device.earlier_pass,
      earlier_pass: none,
      pass_use: :used,
    })
  }

  // That one pass comes back and no more, and every other device is as it was.
  claim if succeeds {
    (old @devices)[id].last_pass is some(pass)
      and @passes.is_without(old @passes, pass.starts)
      and @passes.used_lately(now) == (old @passes).used_lately(now) - 1
  }

  claim every other: Text {
    other == id or identical(@devices.get(other), (old @devices).get(other))
  }

  // This follows, but the store's proofs need it here.
  claim if succeeds {
    @has_one_pass_less(old self) and @passes.uses.size == (old @passes).uses.size - 1
  }

  edit device = @devices.get(id) else fail Refusal.no_such_device
  pass = device.last_pass else fail Refusal.no_pass
  if not device.has_pass(now) { fail Refusal.no_pass }
  if now - pass.starts >= policy.time_to_take_back_pass { fail Refusal.too_late }
  if device.pass_use is not :unused(_) { fail Refusal.pass_used }

  @passes.give_back(pass.starts)
  device.last_pass = device.earlier_pass.take()
  device.pass_use = :used  // The earlier pass stays spent, even if the clock is set back.
}

// ## Marking one as used

// A start uses the device's pass if, without it, the device would be refused or would spend one.
fn Household.mark_pass_if_needed(edit self, id: Str, now: Moment) {
  claim succeeds == (old @devices).has(id)
  claim every other: Text { @keeps_all_but_pass_use(old self, other) }
  claim every other: Text { other == id or @keeps_device(old self, other) }
  claim if succeeds { @has_marked_pass_if_needed(id, now) }

  if not @device(id).has_pass(now) { return }
  otherwise = @standing_without_pass(id, @device(id), now)
  if otherwise is :pass_available or otherwise.status is :outside { @devices[id].pass_use = :used }
}

// A device can also use a pass by going on with what it was watching. Asking saves nothing, so call
// this before every change, while the household still shows what each device would have been told.
pub fn Household.mark_passes_in_use(edit self, on_air: Schedule, now: Moment) {
  claim every id: Text { @keeps_all_but_pass_use(old self, id) }
  claim every id, device in old @devices {
    if device.last_pass is not none and device.pass_use is :unused(as_of) {
      @devices[id].pass_use
        == if (old self).needed_pass_to_go_on(id, device, on_air, as_of, now) {
          PassUse.used
        } else {
          PassUse.unused(as_of: now)
        }
    }
  }

  used = @devices.keys().filter(id => @has_used_pass(id, @devices[id], on_air, now))
  for id, edit device in @devices {
    device.pass_use = if used.has(id) { :used } else { :unused(as_of: now) }
  }
}

fn Household.has_used_pass(self, id: Str, device: Device, on_air: Schedule, now: Moment) -> Bool {
  pass = device.last_pass else return false
  match device.pass_use {
    :used => true
    :unused(as_of) => @needed_pass_to_go_on(id, device, on_air, as_of, now)
    :unknown => old_rows.may_have_started_away(@home, device, pass.starts)
      or @needed_pass_to_go_on(id, device, on_air, pass.starts, now)
  }
}

// Whether only its pass kept the device from being told to stop, at any time from `since` to `now`.
fn Household.needed_pass_to_go_on(
  self,
  id: Str,
  device: Device,
  on_air: Schedule,
  since: Moment,
  now: Moment,
) -> Bool {
  // It misses no moment at which the device could have asked, unless evidence is dated ahead.
  claim every asked_at: Moment {
    if since <= asked_at <= now
        and identical(@devices.get(id), some(device))
        and device.playback is not none
        and not entitlement.is_protected(device.playback, on_air)
        and device.last_report is some(last)
        and asked_at < last.at + 24h
        and entitlement.is_outside_without_pass(self, id, device, asked_at)
        and @has_no_evidence_after(evidence.day_of(asked_at)) {
      result
    }
  }

  // It takes something that's playing, and that isn't protected.
  claim if result {
    device.playback is not none and not entitlement.is_protected(device.playback, on_air)
  }

  if device.playback is none or device.is_protected(on_air) { return false }
  report = device.last_report else return false
  if not device.has_fresh_report(since) { return false }

  // Between changes its other reasons to watch can only run out, so the last moment decides.
  last_moment = min(now, report.at + policy.report_length - 1us)
  prove every asked_at: Moment {
    if asked_at <= last_moment
        and identical(@devices.get(id), some(device))
        and @has_no_evidence_after(evidence.day_of(asked_at))
        and entitlement.is_outside_without_pass(self, id, device, asked_at) {
      entitlement.is_outside_without_pass(self, id, device, last_moment)
    }
  } by {
    // The prover doesn't need this lemma, but it's the reason.
    entitlement.waiting_lets_nobody_in(self, id, device, asked_at, last_moment)
  }

  @standing_without_pass(id, device, last_moment).status is :outside
}
