// The networks, other than the home, that a household has named as places that it goes back to.
import ./evidence { Network }

pub type PlaceNumber = Int where 1 <= it <= 2

// `device` is the id of the one device that's kept there.
pub data SecondPlace { network: Network, device: Text? = none }

pub data Places { first: SecondPlace? = none, second: SecondPlace? = none }

pub fn Places.get(self, number: PlaceNumber) -> SecondPlace? {
  if number == 1 { @first } else { @second }
}

pub fn Places.set(edit self, number: PlaceNumber, take place: SecondPlace?) {
  if number == 1 { @first = place } else { @second = place }
}

pub fn Places.has(self, network: Str) -> Bool {
  @first?.network == network or @second?.network == network
}

pub fn Places.keeps(self, id: Str, network: Str) -> Bool {
  (@first?.network == network and @first?.device == id)
    or (@second?.network == network and @second?.device == id)
}

pub fn Places.forget_network(edit self, network: Str) {
  if @first?.network == network { @first = none }
  if @second?.network == network { @second = none }
}

pub fn Places.forget_device(edit self, id: Str) {
  if edit @first is some(place) and place.device == id { place.device = none }
  if edit @second is some(place) and place.device == id { place.device = none }
}
