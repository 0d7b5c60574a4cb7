// Changing the home. src/home.stet says what evidence it takes.
part of household

// Every new home is set here. Its last 60 days of evidence count as days at home, and it stops
// being a second place.
fn Household.change_home(edit self, take new_home: Home) {
  proved require not (new_home.previous is some(old_home) and @places.has(old_home))
  claim @home == old new_home
  claim @places.is_without_network(old @places, (old new_home).network)
  claim @has_counted(old self, (old new_home).network, evidence.day_of((old new_home).since))
  claim every id: Text { @keeps_device(old self, id) }

  today = evidence.day_of(new_home.since)
  for _, edit device in @devices {
    if device.trail.last_counted_day_on(new_home.network, today) is some(day) {
      device.count_day_at_home(day)
    }
  }

  @places.forget_network(new_home.network)
  @home = new_home
}

// A move that's been confirmed can't be taken back.
fn Household.confirm_home(edit self) {
  if edit @home is some(current) { current.previous = none }
}

// ## By a report

// Only the network that was just reported has gained evidence, so there's never a tie to break.
fn Household.infer_home(edit self, id: Str, network: Network, now: Moment) {
  claim @home == old @home or @home == home.inferred(old @home, network, now)
  claim if (old @home) is some(was) and @home != was {
    was.is_abandoned(old @devices, evidence.day_of(now))
      and not (@removed_device_home_day is some(day) and day > evidence.day_of(now) - 21)
      and evidence.day_of(was.since) <= evidence.day_of(now) - 21
      and was.is_resident(old @devices, id, evidence.day_of(now))
      and was.was_left_weeks_ago(old @devices, network, evidence.day_of(now))
      and was.network != network
  }

  claim every other: Text { @keeps_device(old self, other) }
  claim every other: Text {
    @has_stayed_behind(other)
      == if (old @home) is some(was) and @home != was {
        (old self).report_of(other)?.network == was.network
      } else {
        (old self).has_stayed_behind(other)
      }
  }

  claim if @home == old @home {
    @has_same_memberships(old self)
  } else {
    @has_counted(old self, network, evidence.day_of(now))
  }

  today = evidence.day_of(now)
  if @home is some(current) {
    if network != current.network
        and not @places.has(network)
        and current.has_moved_to(@devices, @removed_device_home_day, id, network, today) {
      previous = copy current.network
      @leave_behind(previous)
      @change_home(Home { network, since: now, source: :moved, previous })
    }
  } else if home.is_first_home(@devices, network, today) {
    @change_home(Home { network, since: now, source: :learned })
  }
}

fn Household.leave_behind(edit self, old_home: Str) {
  claim every id: Text { @keeps_device(old self, id) }
  claim every id: Text {
    @has_stayed_behind(id) == (@report_of(id)?.network == old_home)
  }

  for _, edit device in @devices {
    device.has_stayed_behind = device.last_report?.network == old_home
  }
}

// ## By the subscriber or support

// Naming the current home only confirms it, and costs nothing.
pub fn Household.correct_home(edit self, network: Network, now: Moment) {
  claim succeeds
    == ((old @home)?.network == network
      or ((old self).uses(network, now) and (old @corrections).used_lately(now) < 2))
  claim if succeeds and (old @home)?.network != network {
    @home == Home { network, since: now, source: :subscriber }
      and @corrections.uses == old @corrections.uses + [now]
  } else {
    @corrections.uses == old @corrections.uses
      and if succeeds { home.is_confirmed(old @home, @home) } else { @home == old @home }
  }

  claim if succeeds and (old @home)?.network != network {
    @has_counted(old self, network, evidence.day_of(now))
      and @places.is_without_network(old @places, network)
  } else {
    @has_same_memberships(old self) and @places == old @places
  }

  if @home?.network == network { return @confirm_home() }
  @check_is_used(network, now)
  if not @corrections.spend(policy.corrections_per_year, now) { fail Refusal.no_corrections_left }
  @change_home(Home { network, since: now, source: :subscriber })
}

pub fn Household.set_home_by_support(edit self, network: Network, now: Moment) {
  claim succeeds == ((old @home)?.network == network or (old self).uses(network, now))
  claim if succeeds and (old @home)?.network != network {
    @home == Home { network, since: now, source: :support }
  } else if succeeds {
    home.is_confirmed(old @home, @home)
  } else {
    @home == old @home
  }

  claim if succeeds and (old @home)?.network != network {
    @has_counted(old self, network, evidence.day_of(now))
      and @places.is_without_network(old @places, network)
  } else {
    @has_same_memberships(old self) and @places == old @places
  }

  if @home?.network == network { return @confirm_home() }
  @check_is_used(network, now)
  @change_home(Home { network, since: now, source: :support })
}

spec fn Household.uses(self, network: Str, now: Moment) -> Bool {
  any _, device in @devices {
    device.last_report?.network == network or entitlement.was_there_within(device, network, 60, now)
  }
}

// A mistyped label would otherwise put every device outside.
fn Household.check_is_used(self, network: Str, now: Moment) {
  claim succeeds == @uses(network, now)

  today = evidence.day_of(now)
  is_used = @devices.any(
    (_, device) => device.last_report?.network == network
      or device.trail.last_counted_day_on(network, today) is not none
  )
  if not is_used { fail Refusal.unused_network }
}
