// A device's status, and the reason for it.
part of household

pub fn Household.standing(self, id: Str, device: Device, now: Moment) -> Reason {
  claim result == entitlement.reason_for(self, id, device, now)
  claim (result.status is :outside)
    == entitlement.is_outside(self, id, device, device.last_report?.network, now)
  claim (result is :pass_available)
    == entitlement.is_due_a_pass(self, id, device, device.last_report?.network, now)
  claim (result.status is :home) == (@home is none or @home?.network == device.last_report?.network)

  standing.classify(
    @whereabouts(id, device, device.last_pass, now),
    device.has_exception(now),
    device.has_pass(now),
    @passes_left(now) > 0,
  )
}

// What its standing would be if it had never had its last pass, so the household had that to spend.
fn Household.standing_without_pass(self, id: Str, device: Device, now: Moment) -> Reason {
  claim (result.status is :outside) == entitlement.is_outside_without_pass(self, id, device, now)
  claim (result.status is :outside or result is :pass_available)
    == not entitlement.needs_no_pass(self, id, device, now)

  standing.classify(
    @whereabouts(id, device, device.earlier_pass, now),
    device.has_exception(now),
    has_pass: false,
    has_passes_left: true,
  )
}

fn Household.whereabouts(
  self,
  id: Str,
  device: Device,
  last_pass: Pass?,
  now: Moment,
) -> Whereabouts {
  Home { network, .. } = @home else return :no_home_yet
  if device.last_report?.network == network { return :at_home }

  today = evidence.day_of(now)
  var is_kept_there = false
  if device.last_report is some(report) and @places.has(report.network) {
    is_kept_there = @places.keeps(id, report.network)
    if device.is_member(today) or (is_kept_there and @member_has_visited(report.network, now)) {
      return :at_second_place
    }
  }

  last_day_home = device.trail.last_counted_day_on(network, today) else {
    return if is_kept_there { :kept_alone } else { :stranger }
  }

  if today - last_day_home <= policy.short_trip_days { return :just_left }
  if last_pass is some(pass) and last_day_home < evidence.day_of(pass.starts) { return :not_back }

  :on_new_trip
}

fn Household.member_has_visited(self, network: Str, now: Moment) -> Bool {
  claim result == entitlement.member_was_there(self, network, now)

  today = evidence.day_of(now)
  @devices.any(
    (_, device) => device.is_member(today)
      and device.trail.last_counted_day_on(network, today) is some(day)
      and today - day < policy.visit_days
  )
}
