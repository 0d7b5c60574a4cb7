// One subscription's household. Nothing here knows about HTTP, the store or the clock.
import server/store
import ./allowance { Allowance }
import ./device { Device, DeviceName, Exception, Pass, PassUse, Playback, Report }
import ./entitlement
import ./evidence { Day, Network }
import ./home { Home }
import ./old_rows { HouseholdV1 }
import ./places { PlaceNumber, Places, SecondPlace }
import ./policy
import ./schedule { Schedule }
import ./standing { Reason, Whereabouts }

pub type Household {
  pub readonly home: Home? = none,
  pub readonly devices: Map<Text, Device> = Map(),  // by id
  pub readonly passes: Allowance = Allowance.new(),
  pub readonly corrections: Allowance = Allowance.new(),

  // The last day on which a device that's since been removed watched at home. Without it, replacing
  // the TV would make the home look abandoned.
  pub readonly removed_device_home_day: Day? = none,

  pub readonly places: Places = Places {},
  pub readonly place_changes: Allowance = Allowance.new(),
}
  // The home is never also a second place, and nor is the old home that a report could go back to.
  claim if @home is some(current) {
    not @places.has(current.network)
      and not (current.previous is some(old_home) and @places.has(old_home))
  } else {
    @places.first is none and @places.second is none
  }
  // Only a removal changes that day.
  claim every method except [remove_device] {
    @removed_device_home_day == old @removed_device_home_day
  }
  // Only the device itself, or its removal, changes what a device is watching.
  claim every method except [start_watching, stop_watching, set_playback, remove_device] {
    @has_same_playback(old self)
  }
  // Only a report, or the device's removal, changes a device's evidence.
  claim every method except [start_watching, record, record_day_at_home, remove_device] {
    @has_same_evidence(old self)
  }
  // Only a report, or the device's removal, changes where a device is taken to be.
  claim every method except [start_watching, record, remove_device] { @has_same_reports(old self) }
  // Only a report, or the device's removal, changes whether a device has stayed behind.
  claim every method except [start_watching, record, infer_home, leave_behind, remove_device] {
    @has_same_stayed_behind(old self)
  }
  // Only a report, a new home or the device's removal changes a membership.
  claim every method except [
    start_watching,
    record_day_at_home,
    infer_home,
    correct_home,
    set_home_by_support,
    change_home,
    remove_device,
  ] { @has_same_memberships(old self) }
  // Only the device's removal shortens one.
  claim every method except [remove_device] { @has_kept_memberships(old self) }
  // No report changes a place.
  claim every method except [
    set_place,
    set_place_by_support,
    put_place,
    remove_place,
    correct_home,
    set_home_by_support,
    change_home,
    remove_device,
  ] { @places == old @places }
  // Only the subscriber's naming a place uses up a place change.
  claim every method except [set_place] { @place_changes.uses == old @place_changes.uses }
  // None is given back, and no year has more than three.
  claim every method {
    @place_changes.has_kept(old @place_changes) and every start: Moment {
      if (old @place_changes).used_in_year(start) <= 3 { @place_changes.used_in_year(start) <= 3 }
    }
  }
  // Only a report, a correction or support changes the home, though naming a place can confirm it.
  claim every method except [
    start_watching,
    infer_home,
    correct_home,
    set_home_by_support,
    confirm_home,
    change_home,
    set_place,
    set_place_by_support,
    put_place,
  ] { @home == old @home }
  // Only support, or the device's removal, changes a device's exception.
  claim every method except [grant_exception, revoke_exception, remove_device] {
    @has_same_exceptions(old self)
  }
  // Nothing else adds or removes a device.
  claim every method except [add_device, remove_device] { @has_same_devices(old self) }
  // Only a correction uses one up.
  claim every method except [correct_home] { @corrections.uses == old @corrections.uses }
  // A new pass lasts 21 days, and is counted.
  claim every method except [take_back_pass] {
    every id, device in @devices {
      if device.last_pass is some(pass) and (old @devices).get(id)?.last_pass != pass {
        pass.ends == pass.starts + 24h * 21 and @passes.uses == old @passes.uses + [pass.starts]
      }
    }
  }
  // A new pass remembers the one before it, and a pass that's been used stays used.
  claim every method except [take_back_pass] { @has_kept_pass_history(old self) }
  // No two new passes share one use of the allowance.
  claim every method except [take_back_pass] {
    @passes.uses.size >= (old @passes).uses.size + @new_passes(old self)
  }
  // What's been spent is never forgotten, unless it's a pass that's taken back.
  claim every method except [take_back_pass] { @passes.has_kept(old @passes) }
  claim every method { @corrections.has_kept(old @corrections) }
  // No year has more than ten passes, or two corrections.
  claim every method {
    every start: Moment {
      (if (old @passes).used_in_year(start) <= 10 { @passes.used_in_year(start) <= 10 })
        and (if (old @corrections).used_in_year(start) <= 2 {
          @corrections.used_in_year(start) <= 2
        })
    }
  }

pub Household is Equal

pub Household is store.Row {
  version = 2
  fn upgrade(take old: HouseholdV1) -> Household { upgraded(old) }
}

pub fn upgraded(take saved: HouseholdV1) -> Household {
  saved.infer_memberships()
  HouseholdV1 { home: saved_home, devices, passes, corrections, removed_device_home_day } =
    take saved
  Household { home: saved_home, devices, passes, corrections, removed_device_home_day }
}

pub type Refusal =
  | no_such_device
  | too_many_devices
  | not_watching
  | report_again
  | no_passes_left
  | has_pass
  | no_pass
  | too_late
  | pass_used
  | unused_network
  | no_corrections_left
  | no_exception
  | no_such_place
  | no_home
  | is_home
  | place_exists
  | no_place_changes_left

// Whether a device may watch, and the reason for its status.
// `is_protected` means that it's watching a live event, which its status can't interrupt.
pub data Decision { is_allowed: Bool, is_protected: Bool, reason: Reason }

pub fn Household.new() -> Household {
  // The type's claims keep a household within its allowances, if it starts within them.
  claim result.passes.uses.is_empty() and result.corrections.uses.is_empty()
  claim result.place_changes.uses.is_empty()

  Household {}
}

pub fn Household.add_device(edit self, id: Str, take name: DeviceName) {
  require not @devices.has(id)

  if @devices.size >= policy.max_devices { fail Refusal.too_many_devices }
  @devices[id] = Device { name }
}

pub fn Household.remove_device(edit self, id: Str) {
  claim succeeds == (old @devices).has(id)
  claim not @devices.has(id)
  claim every other: Text {
    other == id or identical(@devices.get(other), (old @devices).get(other))
  }

  // The places stay, and so does any other device that's kept at one.
  claim if succeeds { @places.is_without_device(old @places, id) } else { @places == old @places }

  // Every day that a removed device spent at home still holds the home in place.
  claim every day: Int {
    if (old @removed_device_home_day) == day
        or (@home is some(current) and (old self).has_evidence(id, current.network, day)) {
      @removed_device_home_day is some(last_day) and day <= last_day
    }
  }

  removed = @devices.swap_remove(id) else fail Refusal.no_such_device
  @places.forget_device(id)
  if @home is some(current) and removed.trail.latest_day_on(current.network) is some(day) {
    @removed_device_home_day = max(day, @removed_device_home_day else day)
  }
}

fn Household.device(self, id: Str) -> read Device {
  @devices.get(id) else fail Refusal.no_such_device
}

// These comparisons are opaque, so that the proofs of the store's rules can use them whole.
spec fn Household.has_same_reports(self, earlier: Household) -> Bool {
  opaque

  every id: Text { @report_of(id) == earlier.report_of(id) }
}

spec fn Household.has_same_stayed_behind(self, earlier: Household) -> Bool {
  opaque

  every id: Text { @has_stayed_behind(id) == earlier.has_stayed_behind(id) }
}

spec fn Household.has_same_evidence(self, earlier: Household) -> Bool {
  opaque

  every id: Text, network: Text, day: Int {
    @has_evidence(id, network, day) == earlier.has_evidence(id, network, day)
  }
}

pub spec fn Household.has_same_memberships(self, earlier: Household) -> Bool {
  opaque

  every id: Text { @last_day_at_home(id) == earlier.last_day_at_home(id) }
}

spec fn Household.has_kept_memberships(self, earlier: Household) -> Bool {
  opaque

  every id: Text {
    if earlier.last_day_at_home(id) is some(day) { @was_at_home_since(id, day) }
  }
}

// The last 60 days of evidence from `network` now count as days at home, and nothing else is new.
spec fn Household.has_counted(self, earlier: Household, network: Str, today: Day) -> Bool {
  opaque

  (every id: Text, day: Int {
    if today - 59 <= day <= today and @has_evidence(id, network, day) {
      @was_at_home_since(id, day)
    }
  })
    and every id: Text {
      @last_day_at_home(id) == earlier.last_day_at_home(id)
        or (@last_day_at_home(id) is some(day)
          and today - 59 <= day <= today
          and @has_evidence(id, network, day))
    }
}

// No day at home is new, unless it's this device's today.
spec fn Household.has_counted_only(self, earlier: Household, id: Str, today: Day) -> Bool {
  opaque

  every other: Text {
    @last_day_at_home(other) == earlier.last_day_at_home(other)
      or (other == id and @last_day_at_home(id) == today)
  }
}

pub spec fn Household.has_same_devices(self, earlier: Household) -> Bool {
  opaque

  @devices.size == earlier.devices.size
    and every id: Text { @devices.has(id) == earlier.devices.has(id) }
}

pub spec fn Household.has_same_playback(self, earlier: Household) -> Bool {
  opaque

  every id: Text { @playback_of(id) == earlier.playback_of(id) }
}

pub spec fn Household.has_same_exceptions(self, earlier: Household) -> Bool {
  opaque

  every id: Text { @exception_of(id) == earlier.exception_of(id) }
}

pub spec fn Household.playback_of(self, id: Str) -> Playback? { @devices.get(id)?.playback }

pub spec fn Household.exception_of(self, id: Str) -> Exception? { @devices.get(id)?.exception }

spec fn Household.report_of(self, id: Str) -> Report? { @devices.get(id)?.last_report }

pub spec fn Household.has_stayed_behind(self, id: Str) -> Bool {
  @devices.get(id) is some(device) and device.has_stayed_behind
}

pub spec fn Household.last_day_at_home(self, id: Str) -> Day? { @devices.get(id)?.last_day_at_home }

spec fn Household.was_at_home_since(self, id: Str, day: Int) -> Bool {
  @last_day_at_home(id) is some(last_day) and day <= last_day
}

spec fn Household.has_evidence(self, id: Str, network: Str, day: Int) -> Bool {
  home.was_there(@devices, id, network, day)
}

pub spec fn Household.has_no_evidence_after(self, today: Day) -> Bool {
  every id: Text, network: Text, day: Int {
    if @has_evidence(id, network, day) { day <= today }
  }
}

// The device is still here, or still isn't, and has the same playback, pass, use of that pass and
// exception.
spec fn Household.keeps_device(self, earlier: Household, id: Str) -> Bool {
  @devices.has(id) == earlier.devices.has(id)
    and @playback_of(id) == earlier.playback_of(id)
    and @devices.get(id)?.last_pass == earlier.devices.get(id)?.last_pass
    and @devices.get(id)?.pass_use == earlier.devices.get(id)?.pass_use
    and @exception_of(id) == earlier.exception_of(id)
}

// Only the device's `pass_use` may differ, and a used pass is still used.
spec fn Household.keeps_all_but_pass_use(self, earlier: Household, id: Str) -> Bool {
  was = earlier.devices.get(id) else return not @devices.has(id)
  @devices.get(id) is some(device)
    and identical(device, Device { ..was, pass_use: device.pass_use })
    and (if was.last_pass is not none and was.pass_use is :used { device.pass_use is :used })
}

// If the device has a pass, and nothing else covers it, that pass is used.
spec fn Household.has_noted_need(self, id: Str, now: Moment) -> Bool {
  opaque

  device = @devices.get(id) else return false
  device.pass_use is :used
    or not entitlement.has_pass(device, now)
    or entitlement.needs_no_pass(self, id, device, now)
}

spec fn Household.has_kept_pass_history(self, earlier: Household) -> Bool {
  opaque

  every id: Text {
    if @devices.get(id) is some(device) and earlier.devices.get(id) is some(was) {
      // At the very end of time a pass has no length, so a new one can equal the last.
      if device.last_pass == was.last_pass
          and not (was.last_pass is some(pass) and pass.starts == pass.ends) {
        device.earlier_pass == was.earlier_pass
          and (if was.last_pass is not none and was.pass_use is :used { device.pass_use is :used })
      } else {
        device.last_pass == was.last_pass or device.earlier_pass == was.last_pass
      }
    }
  }
}

pub spec fn Household.differs_only_in_pass_use(self, earlier: Household) -> Bool {
  opaque

  @devices.size == earlier.devices.size and every id: Text { @keeps_all_but_pass_use(earlier, id) }
}

pub spec fn Household.has_one_pass_less(self, earlier: Household) -> Bool {
  opaque

  any id, was in earlier.devices {
    was.last_pass is not none
      and was.pass_use is not :used
      and @devices.has(id)
      and every other: Text {
        @devices.get(other)?.last_pass
          == if other == id { was.earlier_pass } else { earlier.devices.get(other)?.last_pass }
      }
  }
}

pub spec fn Household.new_passes(self, earlier: Household) -> Int {
  opaque

  @devices.count((id, device) => device.last_pass != earlier.devices.get(id)?.last_pass)
}

proof fn one_new_pass_at_most(earlier: Household, later: Household, id: Str) {
  require every other: Text { other == id or later.keeps_device(earlier, other) }
  claim later.new_passes(earlier)
    <= Int(later.devices.get(id)?.last_pass != earlier.devices.get(id)?.last_pass)
}

// A report is recorded, may change the home, may be a day at home, and is then answered.
proof fn memberships_after_a_report(
  earlier: Household,
  recorded: Household,
  housed: Household,
  arrived: Household,
  later: Household,
  id: Str,
  network: Str,
  today: Day,
) {
  require recorded.has_same_memberships(earlier)
  require later.has_same_memberships(arrived) and later.has_same_evidence(arrived)
  claim if housed.has_same_memberships(recorded) and arrived.has_counted_only(housed, id, today) {
    later.has_counted_only(earlier, id, today)
  }

  claim if housed.has_counted(recorded, network, today)
      and arrived.has_counted_only(housed, id, today)
      and arrived.has_kept_memberships(housed)
      and arrived.was_at_home_since(id, today)
      and every other: Text, label: Text, day: Int {
        arrived.has_evidence(other, label, day)
          == (housed.has_evidence(other, label, day)
            or (other == id and label == network and day == today))
      } {
    later.has_counted(earlier, network, today)
  }
}

// ## Standing

pub fn Household.standing(self, id: Str, device: Device, now: Moment) -> Reason {
  claim result == entitlement.reason_for(self, id, device, now)
  claim (result.status is :outside)
    == entitlement.is_outside(self, id, device, device.last_report?.network, now)
  claim (result is :pass_available)
    == entitlement.is_due_a_pass(self, id, device, device.last_report?.network, now)
  claim (result.status is :home) == (@home is none or @home?.network == device.last_report?.network)

  standing.classify(
    @whereabouts(id, device, device.last_pass, now),
    device.has_exception(now),
    device.has_pass(now),
    @passes_left(now) > 0,
  )
}

// What its standing would be if it had never had its last pass, so the household had that to spend.
fn Household.standing_without_pass(self, id: Str, device: Device, now: Moment) -> Reason {
  claim (result.status is :outside) == entitlement.is_outside_without_pass(self, id, device, now)
  claim (result.status is :outside or result is :pass_available)
    == not entitlement.needs_no_pass(self, id, device, now)

  standing.classify(
    @whereabouts(id, device, device.earlier_pass, now),
    device.has_exception(now),
    has_pass: false,
    has_passes_left: true,
  )
}

fn Household.whereabouts(
  self,
  id: Str,
  device: Device,
  last_pass: Pass?,
  now: Moment,
) -> Whereabouts {
  Home { network, .. } = @home else return :no_home_yet
  if device.last_report?.network == network { return :at_home }

  today = evidence.day_of(now)
  var is_kept_there = false
  if device.last_report is some(report) and @places.has(report.network) {
    is_kept_there = @places.keeps(id, report.network)
    if device.is_member(today) or (is_kept_there and @member_has_visited(report.network, now)) {
      return :at_second_place
    }
  }

  last_day_home = device.trail.last_day_on(network, today) else {
    return if is_kept_there { :kept_alone } else { :stranger }
  }

  if today - last_day_home <= policy.short_trip_days { return :just_left }
  if last_pass is some(pass) and last_day_home < evidence.day_of(pass.starts) { return :not_back }

  :on_new_trip
}

fn Household.member_has_visited(self, network: Str, now: Moment) -> Bool {
  claim result == entitlement.member_was_there(self, network, now)

  today = evidence.day_of(now)
  @devices.any(
    (_, device) => device.is_member(today)
      and device.trail.last_day_on(network, today) is some(day)
      and today - day < policy.visit_days
  )
}

// ## Passes

fn Household.passes_left(self, now: Moment) -> Int { @passes.left(policy.passes_per_year, now) }

// The subscriber can also ask for a pass, for a member's device that we took for an outsider's.
pub fn Household.issue_pass(edit self, id: Str, now: Moment) {
  claim succeeds
    == ((old @devices).get(id) is some(device)
      and not entitlement.has_pass(device, now)
      and (old @passes).used_lately(now) < 10)
  claim if succeeds {
    identical(@devices[id], Device {
      ..(old @devices)[id],
      last_pass: Pass { starts: now, ends: now + 24h * 21 },
      earlier_pass: (old @devices)[id].last_pass,
      pass_use: :unused(as_of: now),
    })
  }

  claim @passes.uses == if succeeds { old @passes.uses + [now] } else { old @passes.uses }
  claim every other: Text {
    (succeeds and other == id) or identical(@devices.get(other), (old @devices).get(other))
  }

  edit device = @devices.get(id) else fail Refusal.no_such_device
  if device.has_pass(now) { fail Refusal.has_pass }
  if not @passes.spend(policy.passes_per_year, now) { fail Refusal.no_passes_left }
  device.earlier_pass = device.last_pass
  device.last_pass = Pass { starts: now, ends: now + policy.pass_length }
  device.pass_use = :unused(as_of: now)
}

// A pass that's been used stays spent, or one could be taken back and given again every day.
// The caller has just called `note_passes_in_use`.
pub fn Household.take_back_pass(edit self, id: Str, now: Moment) {
  claim if (old @devices).get(id) is some(device) {
    if not entitlement.has_pass(device, now) {
      fails :no_pass
    } else if device.last_pass is some(pass) and now - pass.starts >= 24h {
      fails :too_late
    } else if device.pass_use is :unused(_) {
      succeeds
    } else {
      fails :pass_used
    }
  } else {
    fails :no_such_device
  }

  claim if fails { identical(self, old self) }
  claim if succeeds and (old @devices).get(id) is some(device) {
    identical(@devices[id], Device {
      ..device,
      last_pass: device.earlier_pass,
      earlier_pass: none,
      pass_use: :used,
    })
  }

  // That one pass comes back and no more, and every other device is as it was.
  claim if succeeds {
    (old @devices)[id].last_pass is some(pass)
      and @passes.is_without(old @passes, pass.starts)
      and @passes.used_lately(now) == (old @passes).used_lately(now) - 1
  }

  claim every other: Text {
    other == id or identical(@devices.get(other), (old @devices).get(other))
  }

  // This follows, but the store's proofs need it here.
  claim if succeeds {
    @has_one_pass_less(old self) and @passes.uses.size == (old @passes).uses.size - 1
  }

  edit device = @devices.get(id) else fail Refusal.no_such_device
  pass = device.last_pass else fail Refusal.no_pass
  if not device.has_pass(now) { fail Refusal.no_pass }
  if now - pass.starts >= policy.time_to_take_back_pass { fail Refusal.too_late }
  if device.pass_use is not :unused(_) { fail Refusal.pass_used }

  @passes.give_back(pass.starts)
  device.last_pass = device.earlier_pass.take()
  device.pass_use = :used  // The earlier pass stays spent, even if the clock is set back.
}

// A start uses the device's pass if, without it, the device would be refused or would spend one.
fn Household.note_start_on_pass(edit self, id: Str, now: Moment) {
  claim succeeds == (old @devices).has(id)
  claim every other: Text { @keeps_all_but_pass_use(old self, other) }
  claim every other: Text { other == id or @keeps_device(old self, other) }
  claim if succeeds { @has_noted_need(id, now) }

  if not @device(id).has_pass(now) { return }
  otherwise = @standing_without_pass(id, @device(id), now)
  if otherwise is :pass_available or otherwise.status is :outside { @devices[id].pass_use = :used }
}

// A device can also use a pass by going on with what it was watching. Asking saves nothing, so call
// this before every change, while the household still shows what each device would have been told.
pub fn Household.note_passes_in_use(edit self, on_air: Schedule, now: Moment) {
  claim every id: Text { @keeps_all_but_pass_use(old self, id) }
  claim every id, device in old @devices {
    if device.last_pass is not none and device.pass_use is :unused(as_of) {
      @devices[id].pass_use
        == if (old self).needed_pass_to_go_on(id, device, on_air, as_of, now) {
          PassUse.used
        } else {
          PassUse.unused(as_of: now)
        }
    }
  }

  used = @devices.keys().filter(id => @has_used_pass(id, @devices[id], on_air, now))
  for id, edit device in @devices {
    device.pass_use = if used.has(id) { :used } else { :unused(as_of: now) }
  }
}

fn Household.has_used_pass(self, id: Str, device: Device, on_air: Schedule, now: Moment) -> Bool {
  pass = device.last_pass else return false
  match device.pass_use {
    :used => true
    :unused(as_of) => @needed_pass_to_go_on(id, device, on_air, as_of, now)
    :unknown => @may_have_started_away(device, pass.starts)
      or @needed_pass_to_go_on(id, device, on_air, pass.starts, now)
  }
}

// Whether only its pass kept the device from being told to stop, at any time from `since` to `now`.
fn Household.needed_pass_to_go_on(
  self,
  id: Str,
  device: Device,
  on_air: Schedule,
  since: Moment,
  now: Moment,
) -> Bool {
  // It misses no moment at which the device could have asked, unless evidence is dated ahead.
  claim every asked_at: Moment {
    if since <= asked_at <= now
        and identical(@devices.get(id), some(device))
        and device.playback is some(watching)
        and not (watching is :live(event) and on_air.has(event))
        and device.last_report is some(last)
        and asked_at < last.at + 24h
        and entitlement.is_outside_without_pass(self, id, device, asked_at)
        and @has_no_evidence_after(evidence.day_of(asked_at)) {
      result
    }
  }

  // It takes something that's playing, and that isn't protected.
  claim if result {
    device.playback is some(watching) and not (watching is :live(event) and on_air.has(event))
  }

  playback = device.playback else return false
  report = device.last_report else return false
  is_protected = playback is :live(event) and on_air.has(event)
  if is_protected or not device.has_fresh_report(since) { return false }

  // Between changes its other reasons to watch can only run out, so the last moment decides.
  last_moment = min(now, report.at + policy.report_length - 1us)
  prove every asked_at: Moment {
    if asked_at <= last_moment
        and identical(@devices.get(id), some(device))
        and @has_no_evidence_after(evidence.day_of(asked_at))
        and entitlement.is_outside_without_pass(self, id, device, asked_at) {
      entitlement.is_outside_without_pass(self, id, device, last_moment)
    }
  } by {
    // The prover doesn't need this lemma, but it's the reason.
    entitlement.waiting_lets_nobody_in(self, id, device, asked_at, last_moment)
  }

  @standing_without_pass(id, device, last_moment).status is :outside
}

// Evidence has no time of day, so all of that day's counts.
fn Household.may_have_started_away(self, device: Device, since: Moment) -> Bool {
  @home is some(current)
    and device.last_report is some(report)
    and report.at >= since
    and device.trail.has_other_network(current.network, evidence.day_of(since))
}

// ## Corrections

// Naming the current home only confirms it, and costs nothing.
pub fn Household.correct_home(edit self, network: Network, now: Moment) {
  claim succeeds
    == ((old @home)?.network == network
      or ((old self).uses(network, now) and (old @corrections).used_lately(now) < 2))
  claim if succeeds and (old @home)?.network != network {
    @home == Home { network, since: now, source: :subscriber }
      and @corrections.uses == old @corrections.uses + [now]
  } else {
    @corrections.uses == old @corrections.uses
      and if succeeds { home.is_confirmed(old @home, @home) } else { @home == old @home }
  }

  claim if succeeds and (old @home)?.network != network {
    @has_counted(old self, network, evidence.day_of(now))
      and @places.is_without_network(old @places, network)
  } else {
    @has_same_memberships(old self) and @places == old @places
  }

  if @home?.network == network { return @confirm_home() }
  @check_is_used(network, now)
  if not @corrections.spend(policy.corrections_per_year, now) { fail Refusal.no_corrections_left }
  @change_home(Home { network, since: now, source: :subscriber })
}

pub fn Household.set_home_by_support(edit self, network: Network, now: Moment) {
  claim succeeds == ((old @home)?.network == network or (old self).uses(network, now))
  claim if succeeds and (old @home)?.network != network {
    @home == Home { network, since: now, source: :support }
  } else if succeeds {
    home.is_confirmed(old @home, @home)
  } else {
    @home == old @home
  }

  claim if succeeds and (old @home)?.network != network {
    @has_counted(old self, network, evidence.day_of(now))
      and @places.is_without_network(old @places, network)
  } else {
    @has_same_memberships(old self) and @places == old @places
  }

  if @home?.network == network { return @confirm_home() }
  @check_is_used(network, now)
  @change_home(Home { network, since: now, source: :support })
}

// Every new home is set here. Its last 60 days of evidence count as days at home, and it stops
// being a second place.
fn Household.change_home(edit self, take new_home: Home) {
  proved require not (new_home.previous is some(old_home) and @places.has(old_home))
  claim @home == old new_home
  claim @places.is_without_network(old @places, (old new_home).network)
  claim @has_counted(old self, (old new_home).network, evidence.day_of((old new_home).since))
  claim every id: Text { @keeps_device(old self, id) }

  today = evidence.day_of(new_home.since)
  for _, edit device in @devices {
    if device.trail.last_day_on(new_home.network, today) is some(day) {
      device.count_day_at_home(day)
    }
  }

  @places.forget_network(new_home.network)
  @home = new_home
}

// A move that's been confirmed can't be taken back.
fn Household.confirm_home(edit self) {
  if edit @home is some(current) { current.previous = none }
}

spec fn Household.uses(self, network: Str, now: Moment) -> Bool {
  any _, device in @devices {
    device.last_report?.network == network or entitlement.was_there_within(device, network, 60, now)
  }
}

// A mistyped label would otherwise put every device outside.
fn Household.check_is_used(self, network: Str, now: Moment) {
  claim succeeds == @uses(network, now)

  today = evidence.day_of(now)
  is_used = @devices.any(
    (_, device) => device.last_report?.network == network
      or device.trail.last_day_on(network, today) is not none
  )
  if not is_used { fail Refusal.unused_network }
}

// ## Second places

// Keeping a place's network costs nothing.
pub fn Household.set_place(edit self, number: PlaceNumber, take place: SecondPlace, now: Moment) {
  spec is_new = (old @places).get(number)?.network != (old place).network
  claim succeeds
    == ((old self).may_name(number, old place, now)
      and (not is_new or (old @place_changes).used_lately(now) < 3))
  claim @place_changes.uses
    == if succeeds and is_new { old @place_changes.uses + [now] } else { old @place_changes.uses }
  claim if succeeds {
    @has_named(old self, number, old place)
  } else {
    @home == old @home and @places == old @places
  }

  @check_place(number, place, now)
  is_free = @places.get(number)?.network == place.network
  if not is_free and not @place_changes.spend(policy.place_changes_per_year, now) {
    fail Refusal.no_place_changes_left
  }

  @put_place(number, place)
}

pub fn Household.set_place_by_support(
  edit self,
  number: PlaceNumber,
  take place: SecondPlace,
  now: Moment,
) {
  claim succeeds == (old self).may_name(number, old place, now)
  claim if succeeds {
    @has_named(old self, number, old place)
  } else {
    @home == old @home and @places == old @places
  }

  @check_place(number, place, now)
  @put_place(number, place)
}

pub fn Household.remove_place(edit self, number: PlaceNumber) {
  claim succeeds == ((old @places).get(number) is not none)
  claim @places.is_changed_at(old @places, number, none)

  if @places.get(number) is none { fail Refusal.no_such_place }
  @places.set(number, none)
}

spec fn Household.may_name(self, number: PlaceNumber, place: SecondPlace, now: Moment) -> Bool {
  (if place.device is some(id) { @devices.has(id) })
    and (@places.get(number)?.network == place.network
      or (@home is some(current)
        and current.network != place.network
        and not entitlement.is_place(self, place.network)
        and @uses(place.network, now)))
}

// The place is set, and the home is as it was, or confirmed if this is the old one.
spec fn Household.has_named(
  self,
  earlier: Household,
  number: PlaceNumber,
  place: SecondPlace,
) -> Bool {
  @places.is_changed_at(earlier.places, number, place)
    and if earlier.home?.previous == place.network {
      home.is_confirmed(earlier.home, @home)
    } else {
      @home == earlier.home
    }
}

fn Household.check_place(self, number: PlaceNumber, place: SecondPlace, now: Moment) {
  claim succeeds == @may_name(number, place, now)

  if place.device is some(id) and not @devices.has(id) { fail Refusal.no_such_device }
  if @places.get(number)?.network == place.network { return }

  current = @home else fail Refusal.no_home
  if place.network == current.network { fail Refusal.is_home }
  if @places.has(place.network) { fail Refusal.place_exists }
  @check_is_used(place.network, now)
}

// Naming the old home confirms the move, so no report can take the home back to a second place.
fn Household.put_place(edit self, number: PlaceNumber, take place: SecondPlace) {
  proved require @home is some(current) and current.network != place.network
  claim @has_named(old self, number, old place)

  if @home?.previous == place.network { @confirm_home() }
  @places.set(number, place)
}

// ## Exceptions

// This replaces any exception that the device has.
pub fn Household.grant_exception(edit self, id: Str, take exception: Exception) {
  claim if (old @devices).has(id) { succeeds and @exception_of(id) == old exception }
  claim @has_same_playback(old self)  // The type says so too, but the store's proofs need it here.

  edit device = @devices.get(id) else fail Refusal.no_such_device
  device.exception = exception
}

pub fn Household.revoke_exception(edit self, id: Str, now: Moment) {
  claim if (old self).exception_of(id) is some(exception) and now < exception.ends {
    succeeds and @exception_of(id) is none
  }

  claim every other: Text {
    other == id or @exception_of(other) == (old self).exception_of(other)
  }

  edit device = @devices.get(id) else fail Refusal.no_such_device
  if not device.has_exception(now) { fail Refusal.no_exception }
  device.exception = none
}

// ## Watching

// The caller has checked that a live event is on air. The report is evidence even if the device is
// refused. A refusal ends what it was watching, unless that's a live event which is still on air.
pub fn Household.start_watching(
  edit self,
  id: Str,
  network: Network,
  wanted: Playback,
  on_air: Schedule,
  now: Moment,
) -> Decision {
  claim succeeds == (old @devices).has(id)
  claim if succeeds and @home?.network == network { result.is_allowed }

  // A device may always rejoin its live event, and that costs the household nothing.
  spec rejoins = wanted is :live(_) and (old self).playback_of(id) == wanted
  claim if rejoins { succeeds and result.is_allowed }
  claim if rejoins {
    @passes.uses == old @passes.uses and every other: Text { @keeps_device(old self, other) }
  }

  claim if succeeds {
    if result.is_allowed {
      @playback_of(id) == wanted
    } else if (old self).playback_of(id) is some(:live(event)) and on_air.has(event) {
      @playback_of(id) == (old self).playback_of(id)
    } else {
      @playback_of(id) is none
    }
  }

  // No report buys free watching. Whatever it leaves playing, other than the live event that
  // already was, needs no pass, or uses one, or spends one.
  claim if @devices.get(id) is some(device)
      and device.playback is some(playing)
      and not (playing is :live(_) and (old self).playback_of(id) == playing) {
    entitlement.needs_no_pass(self, id, device, now)
      or (entitlement.has_pass(device, now) and device.pass_use is :used)
      or @passes.uses == old @passes.uses + [now]
  }

  claim every other: Text { other == id or @keeps_device(old self, other) }
  claim every other: Text {
    other == id or @report_of(other) == (old self).report_of(other)
  }

  spec today = evidence.day_of(now)

  // All that a report can add to the evidence is this device, on this network, today.
  claim every other: Text, label: Text, day: Int {
    if @has_evidence(other, label, day) {
      (old self).has_evidence(other, label, day)
        or (other == id and label == network and day == today)
    }
  }

  // It keeps all of the evidence that still counts.
  claim every other: Text, label: Text, day: Int {
    if day >= today - 59 and (old self).has_evidence(other, label, day) {
      @has_evidence(other, label, day)
    }
  }

  // It's evidence itself, if it's from the home or one of the device's first 8 networks of the day.
  claim if (old @devices).get(id) is some(device)
      and (@home?.network == network or device.trail.networks_on(today) < 8) {
    @has_evidence(id, network, today)
  }

  spec takes_home_back = entitlement.takes_home_back(old self, id, network, now)

  // The only home that a report can make is the network that it names, from now on.
  claim if takes_home_back {
    succeeds and @home == Home { network, since: now, source: :returned }
  } else {
    @home == old @home or @home == home.inferred(old @home, network, now)
  }

  // A report from a second place never changes the home.
  claim if entitlement.is_place(old self, network) { @home == old @home }

  // Only a report from the home makes anyone a member. That's this device, and if the home is new,
  // those that have been there in the last 60 days.
  claim if succeeds and @home?.network == network {
    @was_at_home_since(id, today)
  } else {
    @has_same_memberships(old self)
  }

  claim if @home != old @home { @has_counted(old self, network, today) }
  claim if @home == old @home { @has_counted_only(old self, id, today) }

  // The devices that stay behind in a move are those that last reported the old home. Each is
  // behind until its own next report.
  claim not @has_stayed_behind(id)
  claim every other: Text {
    other == id
      or @has_stayed_behind(other)
        == if (old @home) is some(was) and @home != was and not takes_home_back {
          (old self).report_of(other)?.network == was.network
        } else {
          (old self).has_stayed_behind(other)
        }
  }

  // Unless it takes a move back, a report never takes the home from a network where anyone has
  // watched in the last three weeks, or that was chosen in them.
  claim if (old @home) is some(was) and @home != was and not takes_home_back {
    was.is_abandoned(old @devices, today)
      and not ((old @removed_device_home_day) is some(day) and day > today - 21)
      and evidence.day_of(was.since) <= today - 21
  }

  // No trip of under three weeks moves the home, whatever a device that doesn't live there reports.
  // It takes one that does to be at the new network today, and one to have been there weeks ago.
  claim if (old @home) is some(was) and @home != was and not takes_home_back {
    was.has_say(old @devices, id, today) and was.was_left_weeks_ago(old @devices, network, today)
  }

  // Away from home, it's let in if and only if it had a reason before this report.
  claim if succeeds and (old @devices).get(id) is some(device) {
    result.is_allowed
      == (@home?.network == network
        or (wanted is :live(_) and device.playback == wanted)
        or not entitlement.is_outside(old self, id, device, network, now))
  }

  // A pass is spent if and only if it's due and this isn't a rejoin, and goes to this device.
  claim if (old @devices).get(id) is some(device) {
    if not rejoins
        and @home?.network != network
        and entitlement.is_due_a_pass(old self, id, device, network, now) {
      @devices[id].last_pass?.starts == now and @passes.uses == old @passes.uses + [now]
    } else {
      @devices[id].last_pass == device.last_pass and @passes.uses == old @passes.uses
    }
  }

  // A start that only a pass allows uses that pass.
  claim if succeeds and not rejoins { @has_noted_need(id, now) }

  // A device that has never been home gets no pass, and no way in, by reporting somewhere else,
  // unless a second place lets it watch there.
  claim if succeeds
      and @home is some(current)
      and current.network != network
      and (old @devices).get(id) is some(device)
      and every day: Int { not device.trail.shows(current.network, day) } {
    @devices[id].last_pass == device.last_pass
      and (device.last_pass is not none
        or device.exception is not none
        or device.playback is some(:live(_))
        or entitlement.is_welcome(old self, id, device, network, now)
        or not result.is_allowed)
  }

  claim if succeeds {
    @report_of(id) == Report { network, at: now }
      and result.reason == entitlement.reason_for(self, id, @devices[id], now)
      and result.is_protected == (result.is_allowed and wanted is :live(_))
  }

  // A player that has crashed or lost its connection starts its event again.
  is_rejoining = wanted is :live(_) and @device(id).playback == wanted
  is_returning = @device(id).has_stayed_behind and @home?.way_back(now)?.network == network

  @record(id, network, now)
  spec recorded = self
  if is_returning {
    @change_home(Home { network, since: now, source: :returned })
  } else {
    @infer_home(id, network, now)
  }

  spec housed = self
  if @home?.network == network { @record_day_at_home(id, network, now) }
  spec arrived = self

  // Away from home, the report makes no difference to what the device is entitled to.
  prove if @home is some(current) and current.network != network {
    every day in today - 59..today + 1 {
      @devices[id].trail.shows(current.network, day)
        == (old @devices)[id].trail.shows(current.network, day)
    }
  }

  prove @report_of(id) == Report { network, at: now }
  prove @keeps_device(old self, id) and @passes.uses == old @passes.uses
  prove if @home?.network != network {
    entitlement.is_welcome(self, id, @devices[id], network, now)
      == entitlement.is_welcome(old self, id, (old @devices)[id], network, now)
  } by {
    entitlement.own_report_earns_no_welcome(old self, self, id, network, now)
  }

  prove if @home?.network != network {
    entitlement.is_covered(self, id, @devices[id], network, now)
        == entitlement.is_covered(old self, id, (old @devices)[id], network, now)
      and entitlement.is_due_a_pass(self, id, @devices[id], network, now)
        == entitlement.is_due_a_pass(old self, id, (old @devices)[id], network, now)
  } by {
    // The prover doesn't need this lemma, but it's the reason.
    entitlement.depends_on_days_at_home(old self, self, id, network, now)
  }

  on_arrival = @standing(id, @device(id), now)
  prove (on_arrival is :pass_available)
    == (@home?.network != network
      and entitlement.is_due_a_pass(old self, id, (old @devices)[id], network, now))
  is_allowed = is_rejoining or on_arrival.status is not :outside
  if on_arrival is :pass_available and not is_rejoining { @issue_pass(id, now) }
  if is_allowed {
    @set_playback(id, wanted)
  } else if not (@device(id).playback is some(:live(event)) and on_air.has(event)) {
    @set_playback(id, none)
  }

  if not is_rejoining { @note_start_on_pass(id, now) }

  prove @report_of(id) == Report { network, at: now }
  prove if on_arrival.status is not :outside and on_arrival is not :pass_available {
    entitlement.is_covered(self, id, @devices[id], network, now)
  } by {
    entitlement.own_report_earns_no_welcome(arrived, self, id, network, now)
  }

  proof memberships_after_a_report(old self, recorded, housed, arrived, self, id, network, today)
  proof one_new_pass_at_most(old self, self, id)
  reason = @standing(id, @device(id), now)
  Decision { is_allowed, is_protected: is_allowed and wanted is :live(_), reason }
}

// Whether a device may go on with what it's watching.
pub fn Household.check_playback(self, id: Str, on_air: Schedule, now: Moment) -> Decision {
  // Nothing else about the household, or the time, can interrupt a live event.
  claim if @playback_of(id) is some(:live(event)) and on_air.has(event) {
    succeeds and result.is_allowed
  }

  // Nothing else is told to go on, on the word of a report that's a day old.
  claim if succeeds and result.is_allowed {
    (@playback_of(id) is some(:live(event)) and on_air.has(event))
      or (@report_of(id) is some(report) and now - report.at < 24h)
  }

  claim if not @devices.has(id) { fails }
  claim if @devices.has(id) and @playback_of(id) is none { fails :not_watching }
  claim if @playback_of(id) is some(watching) {
    if (watching is :live(event) and on_air.has(event))
        or (@report_of(id) is some(report) and now - report.at < 24h) {
      succeeds
    } else {
      fails :report_again
    }
  }

  // Only a live event that's still on air is protected. Anything else stops once the device is
  // outside, and not before.
  claim if succeeds {
    result.is_protected == (@playback_of(id) is some(:live(event)) and on_air.has(event))
  }

  claim if succeeds and @devices.get(id) is some(device) {
    result.reason == entitlement.reason_for(self, id, device, now)
      and result.is_allowed
        == (result.is_protected
          or not entitlement.is_outside(self, id, device, device.last_report?.network, now))
  }

  device = @device(id)
  playback = device.playback else fail Refusal.not_watching
  is_protected = playback is :live(event) and on_air.has(event)
  if not is_protected and not device.has_fresh_report(now) { fail Refusal.report_again }
  reason = @standing(id, device, now)
  Decision { is_allowed: is_protected or reason.status is not :outside, is_protected, reason }
}

pub fn Household.stop_watching(edit self, id: Str) {
  claim @playback_of(id) is none
  claim every other: Text {
    other == id or @playback_of(other) == (old self).playback_of(other)
  }

  @set_playback(id, none)
}

fn Household.set_playback(edit self, id: Str, take playback: Playback?) {
  claim succeeds == (old @devices).has(id)
  claim if succeeds {
    identical(@devices[id], Device { ..(old @devices)[id], playback })
  }

  claim every other: Text {
    (succeeds and other == id) or identical(@devices.get(other), (old @devices).get(other))
  }

  edit device = @devices.get(id) else fail Refusal.no_such_device
  device.playback = playback
}

fn Household.record(edit self, id: Str, network: Network, now: Moment) {
  claim succeeds == (old @devices).has(id)
  claim every other: Text { @keeps_device(old self, other) }
  claim every other: Text {
    other == id or @report_of(other) == (old self).report_of(other)
  }

  claim every other: Text {
    @has_stayed_behind(other) == (other != id and (old self).has_stayed_behind(other))
  }

  claim if succeeds { @report_of(id) == Report { network, at: now } }
  claim if succeeds {
    every other: Text, label: Text, day: Int {
      @has_evidence(other, label, day)
        == (day >= evidence.day_of(now) - 59
          and ((old self).has_evidence(other, label, day)
            or (other == id
              and label == network
              and day == evidence.day_of(now)
              and (old @devices)[id].trail.networks_on(evidence.day_of(now)) < 8)))
    }
  }

  claim if fails { identical(self, old self) }

  today = evidence.day_of(now)
  edit reporter = @devices.get(id) else fail Refusal.no_such_device
  reporter.last_report = Report { network, at: now }
  reporter.has_stayed_behind = false
  if reporter.trail.has_room_on(today) { reporter.trail.add(network, today) }

  for _, edit device in @devices {
    device.trail.forget_before(evidence.first_counted_day(today))
  }
}

// The home is evidence however many networks came before it, even if it only now became the home.
fn Household.record_day_at_home(edit self, id: Str, network: Network, now: Moment) {
  claim succeeds == (old @devices).has(id)
  claim every other: Text { @keeps_device(old self, other) }
  claim every other: Text, label: Text, day: Int {
    @has_evidence(other, label, day)
      == ((old self).has_evidence(other, label, day)
        or (succeeds and other == id and label == network and day == evidence.day_of(now)))
  }

  claim if succeeds { @was_at_home_since(id, evidence.day_of(now)) }
  claim @has_counted_only(old self, id, evidence.day_of(now))

  edit device = @devices.get(id) else fail Refusal.no_such_device
  device.trail.add(network, evidence.day_of(now))
  device.count_day_at_home(evidence.day_of(now))
}

// Only the network that was just reported has gained evidence, so there's never a tie to break.
fn Household.infer_home(edit self, id: Str, network: Network, now: Moment) {
  claim @home == old @home or @home == home.inferred(old @home, network, now)
  claim if (old @home) is some(was) and @home != was {
    was.is_abandoned(old @devices, evidence.day_of(now))
      and not (@removed_device_home_day is some(day) and day > evidence.day_of(now) - 21)
      and evidence.day_of(was.since) <= evidence.day_of(now) - 21
      and was.has_say(old @devices, id, evidence.day_of(now))
      and was.was_left_weeks_ago(old @devices, network, evidence.day_of(now))
      and was.network != network
  }

  claim every other: Text { @keeps_device(old self, other) }
  claim every other: Text {
    @has_stayed_behind(other)
      == if (old @home) is some(was) and @home != was {
        (old self).report_of(other)?.network == was.network
      } else {
        (old self).has_stayed_behind(other)
      }
  }

  claim if @home == old @home {
    @has_same_memberships(old self)
  } else {
    @has_counted(old self, network, evidence.day_of(now))
  }

  today = evidence.day_of(now)
  if @home is some(current) {
    if network != current.network
        and not @places.has(network)
        and current.has_moved_to(@devices, @removed_device_home_day, id, network, today) {
      previous = copy current.network
      @leave_behind(previous)
      @change_home(Home { network, since: now, source: :moved, previous })
    }
  } else if home.is_first_home(@devices, network, today) {
    @change_home(Home { network, since: now, source: :learned })
  }
}

fn Household.leave_behind(edit self, old_home: Str) {
  claim every id: Text { @keeps_device(old self, id) }
  claim every id: Text {
    @has_stayed_behind(id) == (@report_of(id)?.network == old_home)
  }

  for _, edit device in @devices {
    device.has_stayed_behind = device.last_report?.network == old_home
  }
}
