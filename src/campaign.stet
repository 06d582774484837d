// What the organizer has to work with.

import ./effort

// The range only keeps sums and products from overflowing.
pub type Amount = Int where 1 <= it <= 1_000_000_000

// The length of a rest, in minutes.
pub type Rest = Int where 1 <= it <= 120

// `bag`, `minutes` and `rest` are the usual ones, for everyone who has none of their own. Only
// `limits_for` combines the two.
pub data Campaign {
  leaflets: Amount,
  helpers: Amount,
  bag: Amount,    // How many leaflets a bag holds.
  worth: Amount,  // How many metres of walking it's worth to deliver one leaflet.
  minutes: Amount? = none,
  rest: Rest? = none,

  // By helper. There may be a billion helpers who are alike, so one member can stand for them all.
  team: List<Member> = [anybody],
} where team.size == helpers or team.size == 1

// What sets a helper apart from the others.
pub data Member { name: Text? = none, own_bag: Amount? = none, own_minutes: Amount? = none }

pub const anybody = Member {}

// How many leaflets a helper can carry, how long they may be out, and how long they stop for on a
// long route. A helper with no `minutes` has no time limit.
pub data Limits { bag: Amount, minutes: Amount? = none, rest: Rest? = none }

// The rest that comes with this much effort.
pub fn Limits.rest_for(self, work: Int) -> Rest? {
  if work > effort.most_without_rest { @rest } else { none }
}

// The most effort whose time, as it's printed with any rest, is within the limit.
pub fn Limits.most_effort(self) -> Int? {
  minutes = try @minutes
  most = (minutes - minutes % effort.rounding_minutes) * effort.per_minute
  rest = @rest_for(most) else return most

  // A helper who hasn't time for the rest can still do a route that's too short to have one.
  max(most - rest * effort.per_minute, effort.most_without_rest)
}

pub fn Limits.has_time_for(self, work: Int) -> Bool {
  claim result == @allows(effort.milliseconds(work, 0, 0))

  most = @most_effort() else return true
  work <= most
}

// How long a helper is out for, if their work takes this long.
pub spec fn Limits.with_rest(self, milliseconds: Int) -> Int {
  is_long = milliseconds > 3 * 3_600_000
  if @rest is some(rest) and is_long { milliseconds + 60_000 * rest } else { milliseconds }
}

// Whether work that takes this long is within the limit, once any rest is added and the time is
// rounded up to five minutes.
pub spec fn Limits.allows(self, milliseconds: Int) -> Bool {
  if @minutes is some(limit) { 5 * @with_rest(milliseconds).ceil_div(300_000) <= limit }
}

fn Campaign.limits_for(self, member: Member) -> Limits {
  Limits { bag: member.own_bag else @bag, minutes: member.own_minutes else @minutes, rest: @rest }
}

// Helpers are numbered from 0.
fn Campaign.member(self, helper: Int) -> read Member { @team.get(helper) else @team[0] }

pub fn Campaign.limits_of(self, helper: Int) -> Limits { @limits_for(@member(helper)) }
pub fn Campaign.name_of(self, helper: Int) -> Text? { @member(helper).name }

// Every helper's limits are among these.
pub fn Campaign.team_limits(self) -> List<Limits> { @team.map(member => @limits_for(member)) }

pub fn Campaign.has_time_limit(self) -> Bool {
  @team_limits().any(limits => limits.minutes is not none)
}

pub fn Campaign.has_own_time_limits(self) -> Bool {
  @team.any(member => member.own_minutes is not none)
}

pub fn Campaign.has_equal_bags(self) -> Bool {
  largest = @largest_bag()
  @team_limits().all(limits => limits.bag == largest)
}

pub fn Campaign.largest_bag(self) -> Amount {
  claim every helper in 0..@helpers { @limits_of(helper).bag <= result }
  claim any helper in 0..@helpers { @limits_of(helper).bag == result }

  largest = @team.find_max_by(member => @limits_for(member).bag) else panic("a team has a member")
  @limits_of(largest).bag
}
