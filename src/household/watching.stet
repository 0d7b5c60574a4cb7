// Starting to watch, going on and stopping.
part of household

// Whether a device may watch, and the reason for its status.
// `is_protected` means that it's watching a live event, which its status can't interrupt.
pub data Decision { is_allowed: Bool, is_protected: Bool, reason: Reason }

// The caller has checked that a live event is on air. The report is evidence even if the device is
// refused. A refusal ends what it was watching, unless that's a live event which is still on air.
pub fn Household.start_watching(
  edit self,
  id: Str,
  network: Network,
  wanted: Playback,
  on_air: Schedule,
  now: Moment,
) -> Decision {
  claim succeeds == (old @devices).has(id)
  claim if succeeds and @home?.network == network { result.is_allowed }

  // A device may always rejoin its live event, and that costs the household nothing.
  spec rejoins = entitlement.is_rejoining((old self).playback_of(id), wanted)
  claim if rejoins { succeeds and result.is_allowed }
  claim if rejoins {
    @passes.uses == old @passes.uses and every other: Text { @keeps_device(old self, other) }
  }

  // Away from home, it's let in if and only if it had a reason before this report.
  claim if succeeds and (old @devices).get(id) is some(device) {
    result.is_allowed
      == (@home?.network == network
        or rejoins
        or not entitlement.is_outside(old self, id, device, network, now))
  }

  claim if succeeds {
    result.reason == entitlement.reason_for(self, id, @devices[id], now)
      and result.is_protected == (result.is_allowed and wanted is :live(_))
  }

  // It changes each part of the household as src/household/start_rules.stet says.
  claim @last_reports_follow(old self, id, network, now)
  claim @evidence_follows(old self, id, network, now)
  claim @home_follows(old self, id, network, now)
  claim @move_is_lasting(old self, id, network, now)
  claim @stayed_behind_follows(old self, id, network, now)
  claim @memberships_follow(old self, id, network, now)
  claim if succeeds {
    @playback_follows(old self, id, wanted, on_air, result.is_allowed)
  }

  claim @spends_pass_if_due(old self, id, network, wanted, now)
  claim @gives_no_free_watching(old self, id, now)
  claim if succeeds {
    @gives_stranger_nothing(old self, id, network, now, result.is_allowed)
  }

  // A start that only a pass allows uses that pass.
  claim if succeeds and not rejoins { @has_marked_pass_if_needed(id, now) }
  claim every other: Text { other == id or @keeps_device(old self, other) }

  is_rejoining = @device(id).is_rejoining(wanted)
  @take_report(id, network, now)
  spec reported = self

  on_arrival = @standing(id, @device(id), now)
  is_allowed = is_rejoining or on_arrival.status is not :outside
  if on_arrival is :pass_available and not is_rejoining { @issue_pass(id, now) }
  if is_allowed {
    @set_playback(id, wanted)
  } else if not @device(id).is_protected(on_air) {
    @set_playback(id, none)
  }

  if not is_rejoining { @mark_pass_if_needed(id, now) }

  proof {
    entitlement.own_report_earns_no_welcome(reported, self, id, network, now)
    answer_keeps_memberships(old self, reported, self, id, network, now)
    one_new_pass_at_most(old self, self, id)
  }

  reason = @standing(id, @device(id), now)
  Decision { is_allowed, is_protected: is_allowed and wanted is :live(_), reason }
}

// Whether a device may go on with what it's watching.
pub fn Household.check_playback(self, id: Str, on_air: Schedule, now: Moment) -> Decision {
  spec protected = entitlement.is_protected(@playback_of(id), on_air)
  spec has_fresh_report = @report_of(id) is some(report) and now - report.at < 24h

  // Nothing else about the household, or the time, can interrupt a live event.
  claim if protected { succeeds and result.is_allowed }

  // Nothing else is told to go on, on the word of a report that's a day old.
  claim if succeeds and result.is_allowed { protected or has_fresh_report }

  claim if not @devices.has(id) { fails }
  claim if @devices.has(id) and @playback_of(id) is none { fails :not_watching }
  claim if @playback_of(id) is not none {
    if protected or has_fresh_report { succeeds } else { fails :report_again }
  }

  // Only a live event that's still on air is protected. Anything else stops once the device is
  // outside, and not before.
  claim if succeeds { result.is_protected == protected }
  claim if succeeds and @devices.get(id) is some(device) {
    result.reason == entitlement.reason_for(self, id, device, now)
      and result.is_allowed
        == (result.is_protected
          or not entitlement.is_outside(self, id, device, device.last_report?.network, now))
  }

  device = @device(id)
  if device.playback is none { fail Refusal.not_watching }
  is_protected = device.is_protected(on_air)
  if not is_protected and not device.has_fresh_report(now) { fail Refusal.report_again }
  reason = @standing(id, device, now)
  Decision { is_allowed: is_protected or reason.status is not :outside, is_protected, reason }
}

pub fn Household.stop_watching(edit self, id: Str) {
  claim @playback_of(id) is none
  claim every other: Text {
    other == id or @playback_of(other) == (old self).playback_of(other)
  }

  @set_playback(id, none)
}

fn Household.set_playback(edit self, id: Str, take playback: Playback?) {
  claim succeeds == (old @devices).has(id)
  claim if succeeds {
    identical(@devices[id], Device { ..(old @devices)[id], playback })
  }

  claim every other: Text {
    (succeeds and other == id) or identical(@devices.get(other), (old @devices).get(other))
  }

  edit device = @devices.get(id) else fail Refusal.no_such_device
  device.playback = playback
}
