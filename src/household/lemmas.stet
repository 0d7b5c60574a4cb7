// The lemmas that prove the claims of a start.
part of household

proof fn one_new_pass_at_most(earlier: Household, later: Household, id: Str) {
  require every other: Text { other == id or later.keeps_device(earlier, other) }
  claim later.new_passes(earlier)
    <= Int(later.devices.get(id)?.last_pass != earlier.devices.get(id)?.last_pass)
}

// A report is recorded, may change the home, may be a day at home, and is then answered.
proof fn memberships_after_a_report(
  earlier: Household,
  recorded: Household,
  housed: Household,
  arrived: Household,
  later: Household,
  id: Str,
  network: Str,
  today: Day,
) {
  require recorded.has_same_memberships(earlier)
  require later.has_same_memberships(arrived) and later.has_same_evidence(arrived)
  claim if housed.has_same_memberships(recorded) and arrived.has_counted_only(housed, id, today) {
    later.has_counted_only(earlier, id, today)
  }

  claim if housed.has_counted(recorded, network, today)
      and arrived.has_counted_only(housed, id, today)
      and arrived.has_kept_memberships(housed)
      and arrived.was_at_home_since(id, today)
      and every other: Text, label: Text, day: Int {
        arrived.has_evidence(other, label, day)
          == (housed.has_evidence(other, label, day)
            or (other == id and label == network and day == today))
      } {
    later.has_counted(earlier, network, today)
  }
}
