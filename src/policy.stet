// The numbers that the spec leaves to us.

pub const max_devices = 20
