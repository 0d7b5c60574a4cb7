// Setting and removing second places.
part of household

// Keeping a place's network costs nothing.
pub fn Household.set_place(edit self, number: PlaceNumber, take place: SecondPlace, now: Moment) {
  spec is_new = (old @places).get(number)?.network != (old place).network
  claim succeeds
    == ((old self).may_name(number, old place, now)
      and (not is_new or (old @place_changes).used_lately(now) < 3))
  claim @place_changes.uses
    == if succeeds and is_new { old @place_changes.uses + [now] } else { old @place_changes.uses }
  claim if succeeds {
    @has_named(old self, number, old place)
  } else {
    @home == old @home and @places == old @places
  }

  @check_place(number, place, now)
  is_free = @places.get(number)?.network == place.network
  if not is_free and not @place_changes.spend(policy.place_changes_per_year, now) {
    fail Refusal.no_place_changes_left
  }

  @put_place(number, place)
}

pub fn Household.set_place_by_support(
  edit self,
  number: PlaceNumber,
  take place: SecondPlace,
  now: Moment,
) {
  claim succeeds == (old self).may_name(number, old place, now)
  claim if succeeds {
    @has_named(old self, number, old place)
  } else {
    @home == old @home and @places == old @places
  }

  @check_place(number, place, now)
  @put_place(number, place)
}

pub fn Household.remove_place(edit self, number: PlaceNumber) {
  claim succeeds == ((old @places).get(number) is not none)
  claim @places.is_changed_at(old @places, number, none)

  if @places.get(number) is none { fail Refusal.no_such_place }
  @places.set(number, none)
}

spec fn Household.may_name(self, number: PlaceNumber, place: SecondPlace, now: Moment) -> Bool {
  (if place.device is some(id) { @devices.has(id) })
    and (@places.get(number)?.network == place.network
      or (@home is some(current)
        and current.network != place.network
        and not entitlement.is_place(self, place.network)
        and @uses(place.network, now)))
}

// The place is set, and the home is as it was, or confirmed if this is the old one.
spec fn Household.has_named(
  self,
  earlier: Household,
  number: PlaceNumber,
  place: SecondPlace,
) -> Bool {
  @places.is_changed_at(earlier.places, number, place)
    and if earlier.home?.previous == place.network {
      home.is_confirmed(earlier.home, @home)
    } else {
      @home == earlier.home
    }
}

fn Household.check_place(self, number: PlaceNumber, place: SecondPlace, now: Moment) {
  claim succeeds == @may_name(number, place, now)

  if place.device is some(id) and not @devices.has(id) { fail Refusal.no_such_device }
  if @places.get(number)?.network == place.network { return }

  current = @home else fail Refusal.no_home
  if place.network == current.network { fail Refusal.is_home }
  if @places.has(place.network) { fail Refusal.place_exists }
  @check_is_used(place.network, now)
}

// Naming the old home confirms the move, so no report can take the home back to a second place.
fn Household.put_place(edit self, number: PlaceNumber, take place: SecondPlace) {
  proved require @home is some(current) and current.network != place.network
  claim @has_named(old self, number, old place)

  if @home?.previous == place.network { @confirm_home() }
  @places.set(number, place)
}
