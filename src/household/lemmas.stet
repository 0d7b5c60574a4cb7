// The lemmas that prove the claims of a start.
part of household

proof fn one_new_pass_at_most(earlier: Household, later: Household, id: Str) {
  require every other: Text { other == id or later.keeps_device(earlier, other) }
  claim later.new_passes(earlier)
    <= Int(later.devices.get(id)?.last_pass != earlier.devices.get(id)?.last_pass)
}

// A report from elsewhere says nothing about the old home, or about earlier days.
proof fn move_rests_on_earlier_evidence(
  earlier: Household,
  recorded: Household,
  network: Str,
  today: Day,
) {
  require every id: Text, label: Text, day: Int {
    if day >= today - 59 and not (label == network and day == today) {
      recorded.has_evidence(id, label, day) == earlier.has_evidence(id, label, day)
    }
  }

  claim if earlier.home is some(was) and was.network != network {
    was.is_abandoned(recorded.devices, today) == was.is_abandoned(earlier.devices, today)
  }

  claim if earlier.home is some(was) and was.network != network {
    every id: Text {
      was.is_resident(recorded.devices, id, today) == was.is_resident(earlier.devices, id, today)
    }
  }

  claim if earlier.home is some(was) and was.network != network {
    was.was_left_weeks_ago(recorded.devices, network, today)
      == was.was_left_weeks_ago(earlier.devices, network, today)
  }
}

// A report is recorded, may change the home, and may then be a day at home.
proof fn memberships_after_a_report(
  earlier: Household,
  recorded: Household,
  housed: Household,
  arrived: Household,
  id: Str,
  network: Str,
  today: Day,
) {
  require recorded.has_same_memberships(earlier)
  claim if housed.has_same_memberships(recorded) and arrived.has_counted_only(housed, id, today) {
    arrived.has_counted_only(earlier, id, today)
  }

  claim if housed.has_counted(recorded, network, today)
      and arrived.has_counted_only(housed, id, today)
      and arrived.has_kept_memberships(housed)
      and arrived.was_at_home_since(id, today)
      and every other: Text, label: Text, day: Int {
        arrived.has_evidence(other, label, day)
          == (housed.has_evidence(other, label, day)
            or (other == id and label == network and day == today))
      } {
    arrived.has_counted(earlier, network, today)
  }
}

proof fn answer_keeps_memberships(
  earlier: Household,
  reported: Household,
  answered: Household,
  id: Str,
  network: Network,
  now: Moment,
) {
  require reported.memberships_follow(earlier, id, network, now)
  require answered.home == reported.home
  require answered.has_same_memberships(reported) and answered.has_same_evidence(reported)
  claim answered.memberships_follow(earlier, id, network, now)
}

// Such a report adds no day at home, and a device's own evidence doesn't let it in anywhere else.
proof fn report_from_away_earns_nothing(
  earlier: Household,
  later: Household,
  id: Str,
  network: Network,
  now: Moment,
) {
  require later.evidence_follows(earlier, id, network, now) and later.keeps_device(earlier, id)
  require later.places == earlier.places and later.passes.uses == earlier.passes.uses
  claim if later.home == earlier.home
      and later.home?.network != network
      and later.has_same_memberships(earlier)
      and earlier.devices.get(id) is some(was)
      and later.devices.get(id) is some(device) {
    entitlement.is_covered(later, id, device, network, now)
        == entitlement.is_covered(earlier, id, was, network, now)
      and entitlement.is_due_a_pass(later, id, device, network, now)
        == entitlement.is_due_a_pass(earlier, id, was, network, now)
  }

  entitlement.own_report_earns_no_welcome(earlier, later, id, network, now)

  // The prover doesn't need this lemma, but it's the reason.
  entitlement.depends_on_days_at_home(earlier, later, id, network, now)
}
