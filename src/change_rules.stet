// What any change to a stored household has to satisfy, whichever route makes it. These compare the
// household before and after, and don't call the code that made the change.
import ./home { Home }
import ./household { Household }
import ./places { SecondPlace }

pub data Change {
  before: read Household,
  after: read Household,
  is_deletion: Bool,
  is_by_owner: Bool,
  is_by_staff: Bool,
  device: Str?,  // the device that makes the change, if one does
}

pub fn Change.is_by_insider(self) -> Bool {
  @is_by_owner or @is_by_staff or (@device is some(id) and @before.devices.has(id))
}

pub fn Change.only_owner_adds_and_removes(self) -> Bool {
  claim if @after.has_same_devices(@before) { result }

  @is_by_owner
    or (@before.devices.size == @after.devices.size
      and @before.devices.all((id, _) => @after.devices.has(id)))
}

pub fn Change.each_new_pass_is_counted(self) -> Bool {
  claim result
    == (@is_deletion
      or @after.passes.uses.size >= @before.passes.uses.size + @after.new_passes(@before))

  if @is_deletion { return true }
  new_passes =
    @after.devices.count((id, device) => device.last_pass != @before.devices.get(id)?.last_pass)
  @after.passes.uses.size >= @before.passes.uses.size + new_passes
}

// One use is given back, and one device goes from an unused pass to its earlier one.
pub fn Change.owner_takes_back_one_pass(self) -> Bool {
  claim if @after.has_one_pass_less(@before) {
    result == (@is_by_owner and @after.passes.uses.size == @before.passes.uses.size - 1)
  }

  @is_by_owner
    and @after.passes.uses.size == @before.passes.uses.size - 1
    and @before.devices.any(
      (id, device) => device.last_pass is not none
        and device.pass_use is not :used
        and @after.devices.has(id)
        and @after.devices.get(id)?.last_pass == device.earlier_pass
        and @keeps_other_passes(id)
    )
}

fn Change.keeps_other_passes(self, id: Str) -> Bool {
  @after.devices.all(
    (other, device) => other == id or device.last_pass == @before.devices.get(other)?.last_pass
  )
}

// A device that's been removed has no playback left to compare.
pub fn Change.only_a_device_changes_its_playback(self) -> Bool {
  claim if @after.has_same_playback(@before) { result }
  claim if every id: Text {
    @device == id or not @after.devices.has(id) or @after.playback_of(id) == @before.playback_of(id)
  } {
    result
  }

  @after.devices.all(
    (id, device) => @device == id or device.playback == @before.devices.get(id)?.playback
  )
}

pub fn Change.only_support_changes_exceptions(self) -> Bool {
  claim if @after.has_same_exceptions(@before) { result }
  claim if every id: Text {
    not @after.devices.has(id) or @after.exception_of(id) == @before.exception_of(id)
  } {
    result
  }

  (@is_by_staff and not @is_by_owner)
    or @after.devices.all((id, device) => device.exception == @before.devices.get(id)?.exception)
}

// A device can move the home only to the network that it reports, a subscriber only by using up a
// correction, and staff only in someone else's household. Only deleting a household takes it away.
// A move keeps the old home, until the subscriber or staff confirm it.
pub fn Change.home_changes_for_a_reason(self) -> Bool {
  if @is_deletion or @after.home == @before.home { return true }
  home = @after.home else return false
  is_confirmation = @before.home is some(was) and home == Home { ..was, previous: none }
  if is_confirmation and (@is_by_owner or @is_by_staff) { return true }

  is_reported = @device is some(id) and @after.devices.get(id)?.last_report?.network == home.network
  match home.source {
    :learned | :returned => is_reported
    :moved => is_reported and home.previous == @before.home?.network
    :subscriber => @is_by_owner and @after.corrections.uses.size > @before.corrections.uses.size
    :support => @is_by_staff and not @is_by_owner
  }
}

pub fn Change.corrections_stay_spent(self) -> Bool {
  if @is_deletion or @after.corrections.uses == @before.corrections.uses { return true }
  @is_by_owner and @after.corrections.uses.size > @before.corrections.uses.size
}

pub fn Change.only_people_change_places(self) -> Bool {
  @is_by_owner or @is_by_staff or @after.places == @before.places
}

// Each network that the subscriber names uses up a place change. Nobody else can use one, or give
// one back.
pub fn Change.each_place_change_is_counted(self) -> Bool {
  if @is_deletion { return true }
  if not @is_by_owner {
    return @after.place_changes.uses == @before.place_changes.uses
  }

  named = Int(is_new_network(@before.places.first, @after.places.first))
    + Int(is_new_network(@before.places.second, @after.places.second))
  @after.place_changes.uses.size >= @before.place_changes.uses.size + named
}

fn is_new_network(before: SecondPlace?, after: SecondPlace?) -> Bool {
  after is some(place) and before?.network != place.network
}
