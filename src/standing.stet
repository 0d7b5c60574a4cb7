// Classifies a device, and says why.
import json { Json }

pub type Status = home | traveling | outside

pub table Reason    | status: Status | explanation: Str {
  learning          | :home          | "We're still learning where home is, so every device can watch."
  on_home_network   | :home          | "This device last watched on the home network."
  second_place      | :traveling     | "This device last watched at one of the household's second places."
  short_trip        | :traveling     | "This device was at home in the last few days, so it needs no pass."
  travel_pass       | :traveling     | "This device has a travel pass."
  support_exception | :traveling     | "Support has made an exception for this device."
  pass_available    | :traveling     | "This device will get a travel pass when it next starts watching away from home."
  pass_expired      | :outside       | "This device's travel pass has ended, and it hasn't been home since it began."
  no_passes_left    | :outside       | "This household has used all of its travel passes for the year."
  not_seen_at_home  | :outside       | "This device hasn't watched on the home network lately."
  needs_member      | :outside       | "This device is kept at a second place. Watch there first on a device from home."
}

pub Status is Json
pub Reason is Json

// Where a device stands in relation to the home.
pub type Whereabouts =
  | no_home_yet
  | at_home
  | at_second_place  // It may watch there.
  | just_left
  | on_new_trip  // It has been at home lately, and has had no pass since.
  | not_back     // It hasn't been at home since its last pass began.
  // It's a stranger that's kept at this second place, where no member has been lately.
  | kept_alone
  | stranger

// The first row that matches wins.
pub table classify(
  whereabouts: Whereabouts,
  has_exception: Bool,
  has_pass: Bool,
  has_passes_left: Bool,
) -> Reason {
  :no_home_yet     | _    | _    | _     => :learning
  :at_home         | _    | _    | _     => :on_home_network
  :at_second_place | _    | _    | _     => :second_place
  _                | true | _    | _     => :support_exception
  _                | _    | true | _     => :travel_pass
  :just_left       | _    | _    | _     => :short_trip
  :on_new_trip     | _    | _    | true  => :pass_available
  :on_new_trip     | _    | _    | false => :no_passes_left
  :not_back        | _    | _    | _     => :pass_expired
  :kept_alone      | _    | _    | _     => :needs_member
  :stranger        | _    | _    | _     => :not_seen_at_home
}
