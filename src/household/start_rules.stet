// What a start is claimed to do. Each rule compares the household with an `earlier` one, from
// before the device `id` asked to start on `network`.
part of household

// ## The report

// It's now that device's last report, and no other's.
spec fn Household.last_reports_follow(
  self,
  earlier: Household,
  id: Str,
  network: Network,
  now: Moment,
) -> Bool {
  (if earlier.devices.has(id) { @report_of(id) == Report { network, at: now } })
    and every other: Text { other == id or @report_of(other) == earlier.report_of(other) }
}

spec fn Household.evidence_follows(
  self,
  earlier: Household,
  id: Str,
  network: Network,
  now: Moment,
) -> Bool {
  today = evidence.day_of(now)

  // All that a report can add to the evidence is this device, on this network, today.
  adds_nothing_else = every other: Text, label: Text, day: Int {
    if @has_evidence(other, label, day) {
      earlier.has_evidence(other, label, day) or (other == id and label == network and day == today)
    }
  }

  keeps_what_counts = every other: Text, label: Text, day: Int {
    if day >= today - 59 and earlier.has_evidence(other, label, day) {
      @has_evidence(other, label, day)
    }
  }

  // It's evidence itself, if it's from the home or one of the device's first 8 networks of the day.
  must_count = earlier.devices.get(id) is some(device)
    and (@home?.network == network or device.trail.networks_on(today) < 8)

  adds_nothing_else and keeps_what_counts and (if must_count { @has_evidence(id, network, today) })
}

// The only home that a report can make is the network that it names, from now on. One from a second
// place never changes the home.
spec fn Household.home_follows(
  self,
  earlier: Household,
  id: Str,
  network: Network,
  now: Moment,
) -> Bool {
  if entitlement.is_place(earlier, network) and @home != earlier.home { return false }

  if entitlement.takes_home_back(earlier, id, network, now) {
    @home == Home { network, since: now, source: :returned }
  } else {
    @home == earlier.home or @home == home.inferred(earlier.home, network, now)
  }
}

// What it takes for a report to move the home, unless it takes a move back.
spec fn Household.move_is_lasting(
  self,
  earlier: Household,
  id: Str,
  network: Network,
  now: Moment,
) -> Bool {
  was = earlier.home else return true
  if @home == was or entitlement.takes_home_back(earlier, id, network, now) { return true }
  today = evidence.day_of(now)

  // Nobody has watched at the old home in the last three weeks, and it wasn't chosen in them.
  is_unused = was.is_abandoned(earlier.devices, today)
    and not (earlier.removed_device_home_day is some(day) and day > today - 21)
    and evidence.day_of(was.since) <= today - 21

  // No trip of under three weeks moves the home, whatever a device that doesn't live there reports.
  // It takes one that does to be at the new network today, and one to have been there weeks ago.
  is_long_stay = was.is_resident(earlier.devices, id, today)
    and was.was_left_weeks_ago(earlier.devices, network, today)

  is_unused and is_long_stay
}

// The devices that stay behind in a move are those that last reported the old home. Each is behind
// until its own next report.
spec fn Household.stayed_behind_follows(
  self,
  earlier: Household,
  id: Str,
  network: Network,
  now: Moment,
) -> Bool {
  takes_home_back = entitlement.takes_home_back(earlier, id, network, now)
  not @has_stayed_behind(id) and every other: Text {
    other == id
      or @has_stayed_behind(other)
        == if earlier.home is some(was) and @home != was and not takes_home_back {
          earlier.report_of(other)?.network == was.network
        } else {
          earlier.has_stayed_behind(other)
        }
  }
}

// Only a report from the home makes anyone a member. That's this device, and if the home is new,
// those that have been there in the last 60 days.
spec fn Household.memberships_follow(
  self,
  earlier: Household,
  id: Str,
  network: Network,
  now: Moment,
) -> Bool {
  today = evidence.day_of(now)
  is_from_home = earlier.devices.has(id) and @home?.network == network
  (if is_from_home { @was_at_home_since(id, today) } else { @has_same_memberships(earlier) })
    and if @home == earlier.home {
      @has_counted_only(earlier, id, today)
    } else {
      @has_counted(earlier, network, today)
    }
}

// ## The answer

// A refusal ends what the device was watching, unless that's protected.
spec fn Household.playback_follows(
  self,
  earlier: Household,
  id: Str,
  wanted: Playback,
  on_air: Schedule,
  is_allowed: Bool,
) -> Bool {
  if is_allowed {
    @playback_of(id) == wanted
  } else if entitlement.is_protected(earlier.playback_of(id), on_air) {
    @playback_of(id) == earlier.playback_of(id)
  } else {
    @playback_of(id) is none
  }
}

// A pass is spent if and only if it's due and this isn't a rejoin, and goes to this device.
spec fn Household.spends_pass_if_due(
  self,
  earlier: Household,
  id: Str,
  network: Network,
  wanted: Playback,
  now: Moment,
) -> Bool {
  was = earlier.devices.get(id) else return true
  device = @devices.get(id) else return false
  if not entitlement.is_rejoining(was.playback, wanted)
      and @home?.network != network
      and entitlement.is_due_a_pass(earlier, id, was, network, now) {
    device.last_pass?.starts == now and @passes.uses == earlier.passes.uses + [now]
  } else {
    device.last_pass == was.last_pass and @passes.uses == earlier.passes.uses
  }
}

// Whatever a start leaves playing, other than the live event that already was, needs no pass, or
// uses one, or spends one.
spec fn Household.gives_no_free_watching(self, earlier: Household, id: Str, now: Moment) -> Bool {
  device = @devices.get(id) else return true
  playing = device.playback else return true
  entitlement.is_rejoining(earlier.playback_of(id), playing)
    or entitlement.needs_no_pass(self, id, device, now)
    or (entitlement.has_pass(device, now) and device.pass_use is :used)
    or @passes.uses == earlier.passes.uses + [now]
}

// A device that has never been home gets no pass, and no way in, by reporting somewhere else,
// unless a second place lets it watch there.
spec fn Household.gives_stranger_nothing(
  self,
  earlier: Household,
  id: Str,
  network: Network,
  now: Moment,
  is_allowed: Bool,
) -> Bool {
  if @home is some(current)
      and current.network != network
      and earlier.devices.get(id) is some(was)
      and every day: Int { not was.trail.shows(current.network, day) } {
    @devices.get(id) is some(device)
      and device.last_pass == was.last_pass
      and (was.last_pass is not none
        or was.exception is not none
        or was.playback is some(:live(_))
        or entitlement.is_welcome(earlier, id, was, network, now)
        or not is_allowed)
  }
}
