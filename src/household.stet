// One subscription's household, and what holds of every change to it. Each part has the methods for
// one subject. Nothing here knows about HTTP, the store or the clock.
import server/store
import ./allowance { Allowance }
import ./device { Device, DeviceName, Exception, Pass, PassUse, Playback, Report }
import ./entitlement
import ./evidence { Day, Network }
import ./home { Home }
import ./old_rows { HouseholdV1 }
import ./places { PlaceNumber, Places, SecondPlace }
import ./policy
import ./schedule { Schedule }
import ./standing { Reason, Whereabouts }

part household/watching, household/reports, household/status, household/passes
part household/homes, household/second_places, household/devices, household/exceptions

// Only claims and proofs use these.
part household/terms, household/start_rules, household/lemmas

pub type Household {
  pub readonly home: Home? = none,
  pub readonly devices: Map<Text, Device> = Map(),  // by id
  pub readonly passes: Allowance = Allowance.new(),
  pub readonly corrections: Allowance = Allowance.new(),

  // The last day on which a device that's since been removed watched at home. Without it, replacing
  // the TV would make the home look abandoned.
  pub readonly removed_device_home_day: Day? = none,

  pub readonly places: Places = Places {},
  pub readonly place_changes: Allowance = Allowance.new(),
}
  // The home is never also a second place, and nor is the old home that a report could go back to.
  claim if @home is some(current) {
    not @places.has(current.network)
      and not (current.previous is some(old_home) and @places.has(old_home))
  } else {
    @places.first is none and @places.second is none
  }
  // Only a removal changes that day.
  claim every method except [remove_device] {
    @removed_device_home_day == old @removed_device_home_day
  }
  // Only the device itself, or its removal, changes what a device is watching.
  claim every method except [start_watching, stop_watching, set_playback, remove_device] {
    @has_same_playback(old self)
  }
  // Only a report, or the device's removal, changes a device's evidence.
  claim every method except [
    start_watching,
    take_report,
    record,
    record_day_at_home,
    remove_device,
  ] { @has_same_evidence(old self) }
  // Only a report, or the device's removal, changes where a device is taken to be.
  claim every method except [start_watching, take_report, record, remove_device] {
    @has_same_reports(old self)
  }
  // Only a report, or the device's removal, changes whether a device has stayed behind.
  claim every method except [
    start_watching,
    take_report,
    record,
    infer_home,
    leave_behind,
    remove_device,
  ] { @has_same_stayed_behind(old self) }
  // Only a report, a new home or the device's removal changes a membership.
  claim every method except [
    start_watching,
    take_report,
    record_day_at_home,
    infer_home,
    correct_home,
    set_home_by_support,
    change_home,
    remove_device,
  ] { @has_same_memberships(old self) }
  // Only the device's removal shortens one.
  claim every method except [remove_device] { @has_kept_memberships(old self) }
  // No report changes a place.
  claim every method except [
    set_place,
    set_place_by_support,
    put_place,
    remove_place,
    correct_home,
    set_home_by_support,
    change_home,
    remove_device,
  ] { @places == old @places }
  // Only the subscriber's naming a place uses up a place change.
  claim every method except [set_place] { @place_changes.uses == old @place_changes.uses }
  // None is given back, and no year has more than three.
  claim every method {
    @place_changes.has_kept(old @place_changes) and every start: Moment {
      if (old @place_changes).used_in_year(start) <= 3 { @place_changes.used_in_year(start) <= 3 }
    }
  }
  // Only a report, a correction or support changes the home, though naming a place can confirm it.
  claim every method except [
    start_watching,
    take_report,
    infer_home,
    correct_home,
    set_home_by_support,
    confirm_home,
    change_home,
    set_place,
    set_place_by_support,
    put_place,
  ] { @home == old @home }
  // Only support, or the device's removal, changes a device's exception.
  claim every method except [grant_exception, revoke_exception, remove_device] {
    @has_same_exceptions(old self)
  }
  // Nothing else adds or removes a device.
  claim every method except [add_device, remove_device] { @has_same_devices(old self) }
  // Only a correction uses one up.
  claim every method except [correct_home] { @corrections.uses == old @corrections.uses }
  // A new pass lasts 21 days, and is counted.
  claim every method except [take_back_pass] {
    every id, device in @devices {
      if device.last_pass is some(pass) and (old @devices).get(id)?.last_pass != pass {
        pass.ends == pass.starts + 24h * 21 and @passes.uses == old @passes.uses + [pass.starts]
      }
    }
  }
  // A new pass remembers the one before it, and a pass that's been used stays used.
  claim every method except [take_back_pass] { @has_kept_pass_history(old self) }
  // No two new passes share one use of the allowance.
  claim every method except [take_back_pass] {
    @passes.uses.size >= (old @passes).uses.size + @new_passes(old self)
  }
  // What's been spent is never forgotten, unless it's a pass that's taken back.
  claim every method except [take_back_pass] { @passes.has_kept(old @passes) }
  claim every method { @corrections.has_kept(old @corrections) }
  // No year has more than ten passes, or two corrections.
  claim every method {
    every start: Moment {
      (if (old @passes).used_in_year(start) <= 10 { @passes.used_in_year(start) <= 10 })
        and (if (old @corrections).used_in_year(start) <= 2 {
          @corrections.used_in_year(start) <= 2
        })
    }
  }

pub Household is Equal

pub Household is store.Row {
  version = 2
  fn upgrade(take old: HouseholdV1) -> Household { upgraded(old) }
}

pub fn upgraded(take saved: HouseholdV1) -> Household {
  saved.infer_memberships()
  HouseholdV1 { home: saved_home, devices, passes, corrections, removed_device_home_day } =
    take saved
  Household { home: saved_home, devices, passes, corrections, removed_device_home_day }
}

pub type Refusal =
  | no_such_device
  | too_many_devices
  | not_watching
  | report_again
  | no_passes_left
  | has_pass
  | no_pass
  | too_late
  | pass_used
  | unused_network
  | no_corrections_left
  | no_exception
  | no_such_place
  | no_home
  | is_home
  | place_exists
  | no_place_changes_left

pub fn Household.new() -> Household {
  // The type's claims keep a household within its allowances, if it starts within them.
  claim result.passes.uses.is_empty() and result.corrections.uses.is_empty()
  claim result.place_changes.uses.is_empty()

  Household {}
}
