// What the organizer has to work with.

import ./effort

// The range only keeps sums and products from overflowing.
pub type Amount = Int where 1 <= it <= 1_000_000_000

// `bag` and `minutes` are for helpers without names. The members of a team have their own.
pub data Campaign {
  leaflets: Amount,
  helpers: Amount,
  bag: Amount,    // How many leaflets a bag holds.
  worth: Amount,  // How many metres of walking it's worth to deliver one leaflet.
  minutes: Amount? = none,
  team: List<Member> = [],
} where team.is_empty() or team.size == helpers

// How many leaflets a helper can carry, and how long they may be out.
pub data Limits { bag: Amount, minutes: Amount? = none }

pub data Member { name: Text, limits: Limits }

// The most effort whose time, as it's printed, is within the limit.
pub fn Limits.most_effort(self) -> Int? {
  minutes = try @minutes
  (minutes - minutes % effort.rounding_minutes) * effort.per_minute
}

pub fn Limits.has_time_for(self, work: Int) -> Bool {
  most = @most_effort() else return true
  work <= most
}

// Whether a time is within the limit, once it's rounded up to five minutes.
pub spec fn Limits.allows(self, milliseconds: Int) -> Bool {
  if @minutes is some(limit) { 5 * milliseconds.ceil_div(300_000) <= limit }
}

// Helpers are numbered from 0.
pub fn Campaign.limits_of(self, helper: Int) -> Limits {
  if @team.get(helper) is some(member) { return member.limits }
  Limits { bag: @bag, minutes: @minutes }
}

pub fn Campaign.name_of(self, helper: Int) -> Text? { @team.get(helper)?.name }

pub fn Campaign.largest_bag(self) -> Amount {
  claim every helper in 0..@helpers { @limits_of(helper).bag <= result }
  claim any helper in 0..@helpers { @limits_of(helper).bag == result }

  @limits_of(@team.find_max_by(member => member.limits.bag) else 0).bag
}
