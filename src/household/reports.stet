// Recording where a device says that it is.
part of household

// A report is evidence, may change the home, and may be a day at home.
fn Household.take_report(edit self, id: Str, network: Network, now: Moment) {
  claim succeeds == (old @devices).has(id)
  claim every other: Text { @keeps_device(old self, other) }
  claim @passes.uses == old @passes.uses

  claim @last_reports_follow(old self, id, network, now)
  claim @evidence_follows(old self, id, network, now)
  claim @home_follows(old self, id, network, now)
  claim @move_is_lasting(old self, id, network, now)
  claim @stayed_behind_follows(old self, id, network, now)
  claim @memberships_follow(old self, id, network, now)

  // Away from home, the report makes no difference to what the device is entitled to.
  claim if succeeds and @home?.network != network {
    entitlement.is_covered(self, id, @devices[id], network, now)
        == entitlement.is_covered(old self, id, (old @devices)[id], network, now)
      and entitlement.is_due_a_pass(self, id, @devices[id], network, now)
        == entitlement.is_due_a_pass(old self, id, (old @devices)[id], network, now)
  }

  is_returning = @device(id).has_stayed_behind and @home?.way_back(now)?.network == network
  @record(id, network, now)
  spec recorded = self
  if is_returning {
    @change_home(Home { network, since: now, source: :returned })
  } else {
    @infer_home(id, network, now)
  }

  spec housed = self
  if @home?.network == network { @record_day_at_home(id, network, now) }

  proof {
    today = evidence.day_of(now)
    move_rests_on_earlier_evidence(old self, recorded, network, today)
    memberships_after_a_report(old self, recorded, housed, self, id, network, today)
    report_from_away_earns_nothing(old self, self, id, network, now)
    one_new_pass_at_most(old self, self, id)
  }
}

fn Household.record(edit self, id: Str, network: Network, now: Moment) {
  claim succeeds == (old @devices).has(id)
  claim every other: Text { @keeps_device(old self, other) }
  claim every other: Text {
    other == id or @report_of(other) == (old self).report_of(other)
  }

  claim every other: Text {
    @has_stayed_behind(other) == (other != id and (old self).has_stayed_behind(other))
  }

  claim if succeeds { @report_of(id) == Report { network, at: now } }
  claim if succeeds {
    every other: Text, label: Text, day: Int {
      @has_evidence(other, label, day)
        == (day >= evidence.day_of(now) - 59
          and ((old self).has_evidence(other, label, day)
            or (other == id
              and label == network
              and day == evidence.day_of(now)
              and (old @devices)[id].trail.networks_on(evidence.day_of(now)) < 8)))
    }
  }

  claim if fails { identical(self, old self) }

  today = evidence.day_of(now)
  edit reporter = @devices.get(id) else fail Refusal.no_such_device
  reporter.last_report = Report { network, at: now }
  reporter.has_stayed_behind = false
  if reporter.trail.has_room_on(today) { reporter.trail.add(network, today) }

  for _, edit device in @devices {
    device.trail.forget_before(evidence.first_counted_day(today))
  }
}

// The home is evidence however many networks came before it, even if it only now became the home.
fn Household.record_day_at_home(edit self, id: Str, network: Network, now: Moment) {
  claim succeeds == (old @devices).has(id)
  claim every other: Text { @keeps_device(old self, other) }
  claim every other: Text, label: Text, day: Int {
    @has_evidence(other, label, day)
      == ((old self).has_evidence(other, label, day)
        or (succeeds and other == id and label == network and day == evidence.day_of(now)))
  }

  claim if succeeds { @was_at_home_since(id, evidence.day_of(now)) }
  claim @has_counted_only(old self, id, evidence.day_of(now))

  edit device = @devices.get(id) else fail Refusal.no_such_device
  device.trail.add(network, evidence.day_of(now))
  device.count_day_at_home(evidence.day_of(now))
}
