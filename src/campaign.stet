// What the organizer has to work with.

// The range only keeps sums and products from overflowing.
pub type Amount = Int where 1 <= it <= 1_000_000_000

pub data Campaign {
  leaflets: Amount,
  helpers: Amount,
  bag: Amount,    // How many leaflets a bag holds.
  worth: Amount,  // How many metres of walking it's worth to deliver one leaflet.
}

// How many leaflets a helper can carry, and how long they may be out.
pub data Limits { bag: Amount, minutes: Amount? = none }

pub data Member { name: Text, limits: Limits }
