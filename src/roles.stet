// The kinds of caller, as the server library tells them apart.

// Each role includes those below it.
pub const subscriber = 0
pub const support = 1
pub const admin = 2

// Returns the device that a caller is, or none for a person.
pub fn device_of(user_id: Str) -> Str? { user_id.strip_prefix("key:") }
