// The numbers that the spec leaves to us.

pub const max_devices = 20

// Evidence counts for this many days, including today.
pub const evidence_days = 60

// A device's further networks on one day aren't kept as evidence, unless one is the home.
pub const max_networks_per_day = 8

// The first home is the first network to reach either of these. The second is for people who live
// alone, and for households whose devices never meet.
pub const shared_days_for_first_home = 3
pub const days_for_first_home = 7

// The home moves to a network that reaches either of these while the old home goes unused, once
// its use there spans `days_to_settle` days. That's longer than most holidays, and ends before the
// first pass does.
pub const shared_days_for_move = 7
pub const days_for_move = 14
pub const days_to_settle = 21

// Reports can't tell a long holiday from a move, so a device that stayed behind has this long to
// take one back.
pub const time_to_take_back_move = 24h * 90

// A device needs no pass until this many days after the last day that it watched at home.
pub const short_trip_days = 2

// Playback goes on for this long after a report, unless it's a live event.
pub const report_length = 24h

pub const year = 24h * 365
pub const pass_length = 24h * 21

// The subscriber has this long to take back a pass that hasn't been used.
pub const time_to_take_back_pass = 24h

// For the whole household, so that removing a device and adding it again gains nothing.
pub const passes_per_year = 10

// Without a limit, two homes could take turns.
pub const corrections_per_year = 2

// A device is a member for this many days, including the last on which it watched at home.
pub const membership_days = 120

// A member's visit to a second place lets its kept device watch for this many days, including that
// one.
pub const visit_days = 14

// Without a limit, a second place could follow a member from one friend's home to the next.
pub const place_changes_per_year = 3

pub const max_exception_days = 365
