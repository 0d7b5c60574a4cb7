// Starting to watch, going on and stopping.
part of household

// Whether a device may watch, and the reason for its status.
// `is_protected` means that it's watching a live event, which its status can't interrupt.
pub data Decision { is_allowed: Bool, is_protected: Bool, reason: Reason }

// The caller has checked that a live event is on air. The report is evidence even if the device is
// refused. A refusal ends what it was watching, unless that's a live event which is still on air.
pub fn Household.start_watching(
  edit self,
  id: Str,
  network: Network,
  wanted: Playback,
  on_air: Schedule,
  now: Moment,
) -> Decision {
  claim succeeds == (old @devices).has(id)
  claim if succeeds and @home?.network == network { result.is_allowed }

  // A device may always rejoin its live event, and that costs the household nothing.
  spec rejoins = entitlement.is_rejoining((old self).playback_of(id), wanted)
  claim if rejoins { succeeds and result.is_allowed }
  claim if rejoins {
    @passes.uses == old @passes.uses and every other: Text { @keeps_device(old self, other) }
  }

  claim if succeeds {
    if result.is_allowed {
      @playback_of(id) == wanted
    } else if entitlement.is_protected((old self).playback_of(id), on_air) {
      @playback_of(id) == (old self).playback_of(id)
    } else {
      @playback_of(id) is none
    }
  }

  // No report buys free watching. Whatever it leaves playing, other than the live event that
  // already was, needs no pass, or uses one, or spends one.
  claim if @devices.get(id) is some(device)
      and device.playback is some(playing)
      and not entitlement.is_rejoining((old self).playback_of(id), playing) {
    entitlement.needs_no_pass(self, id, device, now)
      or (entitlement.has_pass(device, now) and device.pass_use is :used)
      or @passes.uses == old @passes.uses + [now]
  }

  claim every other: Text { other == id or @keeps_device(old self, other) }
  claim every other: Text {
    other == id or @report_of(other) == (old self).report_of(other)
  }

  spec today = evidence.day_of(now)

  // All that a report can add to the evidence is this device, on this network, today.
  claim every other: Text, label: Text, day: Int {
    if @has_evidence(other, label, day) {
      (old self).has_evidence(other, label, day)
        or (other == id and label == network and day == today)
    }
  }

  // It keeps all of the evidence that still counts.
  claim every other: Text, label: Text, day: Int {
    if day >= today - 59 and (old self).has_evidence(other, label, day) {
      @has_evidence(other, label, day)
    }
  }

  // It's evidence itself, if it's from the home or one of the device's first 8 networks of the day.
  claim if (old @devices).get(id) is some(device)
      and (@home?.network == network or device.trail.networks_on(today) < 8) {
    @has_evidence(id, network, today)
  }

  spec takes_home_back = entitlement.takes_home_back(old self, id, network, now)

  // The only home that a report can make is the network that it names, from now on.
  claim if takes_home_back {
    succeeds and @home == Home { network, since: now, source: :returned }
  } else {
    @home == old @home or @home == home.inferred(old @home, network, now)
  }

  // A report from a second place never changes the home.
  claim if entitlement.is_place(old self, network) { @home == old @home }

  // Only a report from the home makes anyone a member. That's this device, and if the home is new,
  // those that have been there in the last 60 days.
  claim if succeeds and @home?.network == network {
    @was_at_home_since(id, today)
  } else {
    @has_same_memberships(old self)
  }

  claim if @home != old @home { @has_counted(old self, network, today) }
  claim if @home == old @home { @has_counted_only(old self, id, today) }

  // The devices that stay behind in a move are those that last reported the old home. Each is
  // behind until its own next report.
  claim not @has_stayed_behind(id)
  claim every other: Text {
    other == id
      or @has_stayed_behind(other)
        == if (old @home) is some(was) and @home != was and not takes_home_back {
          (old self).report_of(other)?.network == was.network
        } else {
          (old self).has_stayed_behind(other)
        }
  }

  // Unless it takes a move back, a report never takes the home from a network where anyone has
  // watched in the last three weeks, or that was chosen in them.
  claim if (old @home) is some(was) and @home != was and not takes_home_back {
    was.is_abandoned(old @devices, today)
      and not ((old @removed_device_home_day) is some(day) and day > today - 21)
      and evidence.day_of(was.since) <= today - 21
  }

  // No trip of under three weeks moves the home, whatever a device that doesn't live there reports.
  // It takes one that does to be at the new network today, and one to have been there weeks ago.
  claim if (old @home) is some(was) and @home != was and not takes_home_back {
    was.is_resident(old @devices, id, today)
      and was.was_left_weeks_ago(old @devices, network, today)
  }

  // Away from home, it's let in if and only if it had a reason before this report.
  claim if succeeds and (old @devices).get(id) is some(device) {
    result.is_allowed
      == (@home?.network == network
        or rejoins
        or not entitlement.is_outside(old self, id, device, network, now))
  }

  // A pass is spent if and only if it's due and this isn't a rejoin, and goes to this device.
  claim if (old @devices).get(id) is some(device) {
    if not rejoins
        and @home?.network != network
        and entitlement.is_due_a_pass(old self, id, device, network, now) {
      @devices[id].last_pass?.starts == now and @passes.uses == old @passes.uses + [now]
    } else {
      @devices[id].last_pass == device.last_pass and @passes.uses == old @passes.uses
    }
  }

  // A start that only a pass allows uses that pass.
  claim if succeeds and not rejoins { @has_marked_pass_if_needed(id, now) }

  // A device that has never been home gets no pass, and no way in, by reporting somewhere else,
  // unless a second place lets it watch there.
  claim if succeeds
      and @home is some(current)
      and current.network != network
      and (old @devices).get(id) is some(device)
      and every day: Int { not device.trail.shows(current.network, day) } {
    @devices[id].last_pass == device.last_pass
      and (device.last_pass is not none
        or device.exception is not none
        or device.playback is some(:live(_))
        or entitlement.is_welcome(old self, id, device, network, now)
        or not result.is_allowed)
  }

  claim if succeeds {
    @report_of(id) == Report { network, at: now }
      and result.reason == entitlement.reason_for(self, id, @devices[id], now)
      and result.is_protected == (result.is_allowed and wanted is :live(_))
  }

  is_rejoining = @device(id).is_rejoining(wanted)
  is_returning = @device(id).has_stayed_behind and @home?.way_back(now)?.network == network

  @record(id, network, now)
  spec recorded = self
  if is_returning {
    @change_home(Home { network, since: now, source: :returned })
  } else {
    @infer_home(id, network, now)
  }

  spec housed = self
  if @home?.network == network { @record_day_at_home(id, network, now) }
  spec arrived = self

  // Away from home, the report makes no difference to what the device is entitled to.
  prove if @home is some(current) and current.network != network {
    every day in today - 59..today + 1 {
      @devices[id].trail.shows(current.network, day)
        == (old @devices)[id].trail.shows(current.network, day)
    }
  }

  prove @report_of(id) == Report { network, at: now }
  prove @keeps_device(old self, id) and @passes.uses == old @passes.uses
  prove if @home?.network != network {
    entitlement.is_welcome(self, id, @devices[id], network, now)
      == entitlement.is_welcome(old self, id, (old @devices)[id], network, now)
  } by {
    entitlement.own_report_earns_no_welcome(old self, self, id, network, now)
  }

  prove if @home?.network != network {
    entitlement.is_covered(self, id, @devices[id], network, now)
        == entitlement.is_covered(old self, id, (old @devices)[id], network, now)
      and entitlement.is_due_a_pass(self, id, @devices[id], network, now)
        == entitlement.is_due_a_pass(old self, id, (old @devices)[id], network, now)
  } by {
    // The prover doesn't need this lemma, but it's the reason.
    entitlement.depends_on_days_at_home(old self, self, id, network, now)
  }

  on_arrival = @standing(id, @device(id), now)
  prove (on_arrival is :pass_available)
    == (@home?.network != network
      and entitlement.is_due_a_pass(old self, id, (old @devices)[id], network, now))
  is_allowed = is_rejoining or on_arrival.status is not :outside
  if on_arrival is :pass_available and not is_rejoining { @issue_pass(id, now) }
  if is_allowed {
    @set_playback(id, wanted)
  } else if not @device(id).is_protected(on_air) {
    @set_playback(id, none)
  }

  if not is_rejoining { @mark_pass_if_needed(id, now) }

  prove @report_of(id) == Report { network, at: now }
  prove if on_arrival.status is not :outside and on_arrival is not :pass_available {
    entitlement.is_covered(self, id, @devices[id], network, now)
  } by {
    entitlement.own_report_earns_no_welcome(arrived, self, id, network, now)
  }

  proof memberships_after_a_report(old self, recorded, housed, arrived, self, id, network, today)
  proof one_new_pass_at_most(old self, self, id)
  reason = @standing(id, @device(id), now)
  Decision { is_allowed, is_protected: is_allowed and wanted is :live(_), reason }
}

// Whether a device may go on with what it's watching.
pub fn Household.check_playback(self, id: Str, on_air: Schedule, now: Moment) -> Decision {
  spec protected = entitlement.is_protected(@playback_of(id), on_air)
  spec has_fresh_report = @report_of(id) is some(report) and now - report.at < 24h

  // Nothing else about the household, or the time, can interrupt a live event.
  claim if protected { succeeds and result.is_allowed }

  // Nothing else is told to go on, on the word of a report that's a day old.
  claim if succeeds and result.is_allowed { protected or has_fresh_report }

  claim if not @devices.has(id) { fails }
  claim if @devices.has(id) and @playback_of(id) is none { fails :not_watching }
  claim if @playback_of(id) is not none {
    if protected or has_fresh_report { succeeds } else { fails :report_again }
  }

  // Only a live event that's still on air is protected. Anything else stops once the device is
  // outside, and not before.
  claim if succeeds { result.is_protected == protected }
  claim if succeeds and @devices.get(id) is some(device) {
    result.reason == entitlement.reason_for(self, id, device, now)
      and result.is_allowed
        == (result.is_protected
          or not entitlement.is_outside(self, id, device, device.last_report?.network, now))
  }

  device = @device(id)
  if device.playback is none { fail Refusal.not_watching }
  is_protected = device.is_protected(on_air)
  if not is_protected and not device.has_fresh_report(now) { fail Refusal.report_again }
  reason = @standing(id, device, now)
  Decision { is_allowed: is_protected or reason.status is not :outside, is_protected, reason }
}

pub fn Household.stop_watching(edit self, id: Str) {
  claim @playback_of(id) is none
  claim every other: Text {
    other == id or @playback_of(other) == (old self).playback_of(other)
  }

  @set_playback(id, none)
}

fn Household.set_playback(edit self, id: Str, take playback: Playback?) {
  claim succeeds == (old @devices).has(id)
  claim if succeeds {
    identical(@devices[id], Device { ..(old @devices)[id], playback })
  }

  claim every other: Text {
    (succeeds and other == id) or identical(@devices.get(other), (old @devices).get(other))
  }

  edit device = @devices.get(id) else fail Refusal.no_such_device
  device.playback = playback
}
