// The networks, other than the home, that a household has named as places that it goes back to.
import ./evidence { Network }

pub type PlaceNumber = Int where 1 <= it <= 2

// `device` is the id of the one device that's kept there.
pub data SecondPlace { network: Network, device: Text? = none }

pub data Places { first: SecondPlace? = none, second: SecondPlace? = none }

pub fn Places.get(self, number: PlaceNumber) -> SecondPlace? {
  // Other claims name this function and `has`, so each has its own.
  claim (if number == 1 { result == @first }) and (if number == 2 { result == @second })

  if number == 1 { @first } else { @second }
}

pub fn Places.set(edit self, number: PlaceNumber, take place: SecondPlace?) {
  if number == 1 { @first = place } else { @second = place }
}

pub fn Places.has(self, network: Str) -> Bool {
  claim result
    == ((@first is some(one) and one.network == network)
      or (@second is some(other) and other.network == network))

  @first?.network == network or @second?.network == network
}

pub fn Places.keeps(self, id: Str, network: Str) -> Bool {
  (@first?.network == network and @first?.device == id)
    or (@second?.network == network and @second?.device == id)
}

pub fn Places.forget_network(edit self, network: Str) {
  if @first?.network == network { @first = none }
  if @second?.network == network { @second = none }
}

pub fn Places.forget_device(edit self, id: Str) {
  if edit @first is some(place) and place.device == id { place.device = none }
  if edit @second is some(place) and place.device == id { place.device = none }
}

// What the household's claims say of a change. These call none of the functions above.
pub spec fn Places.is_changed_at(self, earlier: Places, number: Int, place: SecondPlace?) -> Bool {
  @first == (if number == 1 { place } else { earlier.first })
    and @second == (if number == 2 { place } else { earlier.second })
}

pub spec fn Places.is_without_network(self, earlier: Places, network: Str) -> Bool {
  (if earlier.first?.network == network { @first is none } else { @first == earlier.first })
    and (if earlier.second?.network == network {
      @second is none
    } else {
      @second == earlier.second
    })
}

pub spec fn Places.is_without_device(self, earlier: Places, id: Str) -> Bool {
  lacks_device(earlier.first, @first, id) and lacks_device(earlier.second, @second, id)
}

spec fn lacks_device(before: SecondPlace?, after: SecondPlace?, id: Str) -> Bool {
  if before is some(was) and was.device == id {
    after == SecondPlace { ..was, device: none }
  } else {
    after == before
  }
}
