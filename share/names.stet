// The names that staff type for buyers and farms.

// Two buyers may share a name, and so may two farms. So show one with its town or its region.
pub fn with_place(name: Str, place: Str) -> Text { "{name} ({place})" }
