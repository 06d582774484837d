// How long the work takes. Effort is time, counted as the metres that could be walked in it.

pub const per_minute = 80
pub const per_leaflet = 20
pub const per_bag = 160

// A time is only an estimate, so it's printed rounded up to this many minutes.
pub const rounding_minutes = 5
