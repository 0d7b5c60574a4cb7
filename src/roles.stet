// The kinds of caller, as the server library tells them apart.

// Returns the device that a caller is, or none for a person.
pub fn device_of(user_id: Str) -> Str? { user_id.strip_prefix("key:") }
