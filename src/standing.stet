// Classifies a device, and says why.
import json { Json }

pub type Status = home | traveling | outside

pub table Reason   | status: Status | explanation: Str {
  learning         | :home          | "We're still learning where home is, so every device can watch."
  on_home_network  | :home          | "This device last watched on the home network."
  short_trip       | :traveling     | "This device was at home in the last few days, so it needs no pass."
  not_seen_at_home | :outside       | "This device hasn't watched on the home network lately."
}

pub Status is Json
pub Reason is Json

// Where a device stands in relation to the home.
pub type Whereabouts = no_home_yet | at_home | just_left | stranger

// All that a device's standing depends on.
pub data Facts { whereabouts: Whereabouts }

pub fn classify(facts: Facts) -> Reason {
  match facts.whereabouts {
    :no_home_yet => :learning
    :at_home => :on_home_network
    :just_left => :short_trip
    :stranger => :not_seen_at_home
  }
}
