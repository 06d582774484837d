// What the organizer has to work with.

import ./effort

// The range only keeps sums and products from overflowing.
pub type Amount = Int where 1 <= it <= 1_000_000_000

pub data Campaign {
  leaflets: Amount,
  helpers: Amount,
  bag: Amount,    // How many leaflets a bag holds.
  worth: Amount,  // How many metres of walking it's worth to deliver one leaflet.
}

// How many leaflets a helper can carry, and how long they may be out.
pub data Limits { bag: Amount, minutes: Amount? = none }

pub data Member { name: Text, limits: Limits }

// The most effort whose time, as it's printed, is within the limit.
pub fn Limits.most_effort(self) -> Int? {
  minutes = try @minutes
  (minutes - minutes % effort.rounding_minutes) * effort.per_minute
}

pub fn Limits.has_time_for(self, work: Int) -> Bool {
  most = @most_effort() else return true
  work <= most
}
