// What the organizer has to work with.

import ./effort

// The range only keeps sums and products from overflowing.
pub type Amount = Int where 1 <= it <= 1_000_000_000

// The length of a rest, in minutes.
pub type Rest = Int where 1 <= it <= 120

// `bag` and `rest` are for helpers without names, since the members of a team have their own.
// `minutes` is for everyone who has no limit of their own.
pub data Campaign {
  leaflets: Amount,
  helpers: Amount,
  bag: Amount,    // How many leaflets a bag holds.
  worth: Amount,  // How many metres of walking it's worth to deliver one leaflet.
  minutes: Amount? = none,
  rest: Rest? = none,
  team: List<Member> = [],
} where team.is_empty() or team.size == helpers

// How many leaflets a helper can carry, how long they may be out, and how long they stop for on a
// long route.
pub data Limits { bag: Amount, minutes: Amount? = none, rest: Rest? = none }

pub data Member { name: Text, limits: Limits }

// The rest that comes with this much effort.
pub fn Limits.rest_for(self, work: Int) -> Rest? {
  if work > effort.most_without_rest { @rest } else { none }
}

// The most effort whose time, as it's printed with any rest, is within the limit.
pub fn Limits.most_effort(self) -> Int? {
  minutes = try @minutes
  most = (minutes - minutes % effort.rounding_minutes) * effort.per_minute
  rest = @rest_for(most) else return most

  // A helper who hasn't time for the rest can still do a route that's too short to have one.
  max(most - rest * effort.per_minute, effort.most_without_rest)
}

pub fn Limits.has_time_for(self, work: Int) -> Bool {
  claim result == @allows(effort.milliseconds(work, 0, 0))

  most = @most_effort() else return true
  work <= most
}

// How long a helper is out for, if their work takes this long.
pub spec fn Limits.with_rest(self, milliseconds: Int) -> Int {
  is_long = milliseconds > 3 * 3_600_000
  if @rest is some(rest) and is_long { milliseconds + 60_000 * rest } else { milliseconds }
}

// Whether work that takes this long is within the limit, once any rest is added and the time is
// rounded up to five minutes.
pub spec fn Limits.allows(self, milliseconds: Int) -> Bool {
  if @minutes is some(limit) { 5 * @with_rest(milliseconds).ceil_div(300_000) <= limit }
}

// Helpers are numbered from 0.
pub fn Campaign.limits_of(self, helper: Int) -> Limits {
  member = @team.get(helper) else return Limits { bag: @bag, minutes: @minutes, rest: @rest }
  Limits { ..member.limits, minutes: member.limits.minutes else @minutes }
}

pub fn Campaign.name_of(self, helper: Int) -> Text? { @team.get(helper)?.name }

pub fn Campaign.has_time_limit(self) -> Bool {
  @minutes is not none or @team.any(member => member.limits.minutes is not none)
}

pub fn Campaign.largest_bag(self) -> Amount {
  claim every helper in 0..@helpers { @limits_of(helper).bag <= result }
  claim any helper in 0..@helpers { @limits_of(helper).bag == result }

  @limits_of(@team.find_max_by(member => member.limits.bag) else 0).bag
}
