// The numbers that the spec leaves to us.

pub const max_devices = 20

// Evidence counts for this many days, including today.
pub const evidence_days = 60

// A device's further networks on one day aren't kept as evidence, unless one is the home.
pub const max_networks_per_day = 8
