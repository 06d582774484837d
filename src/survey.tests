// What can be seen on the ground in one of the towns of towns.tests. It's worked out from the map's
// text, with a protractor, and uses none of the program's code. Names in the map are single words.

// Counterclockwise from east. It's so fine that the roads of a town are many units apart.
pub type Angle = Int
pub const degree = 1_000_000

// A block as seen from one of its ends, with the mailboxes on the left. So it also stands for that
// side of the block, and the other side is the road back.
pub data Road {
  name: Text,
  from: Text,
  to: Text,
  angle: Angle,
  metres: Int,
  is_busy: Bool,
  has_crossing: Bool,  // At `from`.
  takers: Int,
  refusers: Int,
}

// The ground at a junction, from the barrier at this angle counterclockwise to the next.
pub data Corner { junction: Text, begins: Angle }

// The sidewalk on one hand of someone who sets out along a road.
pub data Sidewalk { road: Road, is_left: Bool }

pub type Survey { roads: Map<Text, List<Road>>, places: Map<Text, (Text, Angle)> }

pub fn number(word: Str) -> Int {
  word.replace(",", "").to_int() else panic("not a number: {word}")
}

// The word that's `offset` words on from the first `marker`.
pub fn word_at(line: Str, marker: Str, offset: Int) -> Text {
  words = line.words().list()
  words[(words.find(marker) else panic("no {marker} in: {line}")) + offset]
}

fn angle_of(east: Int, north: Int) -> Angle {
  degrees = F64(north).atan2(F64(east)).to_degrees()
  sweep(0, (degrees * F64(degree)).round().to_int() else panic("it's a number"))
}

pub fn angle_named(point: Str) -> Angle {
  angle_of(point.count("east") - point.count("west"), point.count("north") - point.count("south"))
}

fn sweep(from: Angle, to: Angle) -> Angle { (to - from).floor_mod(360 * degree) }

// The shorter turn from one angle to another, which is negative if it's to the right.
pub fn turn(from: Angle, to: Angle) -> Angle { sweep(from, to + 180 * degree) - 180 * degree }

pub fn Survey.new(town: Str) -> Survey {
  var survey = Survey { roads: Map(), places: Map() }, positions = Map<Text, (Int, Int)>()
  lines = town.lines()
  for line in lines {
    if line.words().list()[..] is ["junction", name, east, north] {
      positions[name] = (number(east), number(north))
    }
  }

  for line in lines {
    match line.words().list()[..] {
      ["street", name, first, last, metres, ..] => {
        for (from, to, hand) in [(first, last, "left"), (last, first, "right")] {
          (here, there) = (positions[from], positions[to])
          refusers = number(word_at(line, hand, 3))
          survey.roads.get_or_insert(from, []).push(Road {
            name,
            from,
            to,
            angle: angle_of(there.0 - here.0, there.1 - here.1),
            metres: number(metres),
            is_busy: line.contains("busy"),
            has_crossing: lines.has("crossing {from} toward {to}"),
            takers: number(word_at(line, hand, 1)) - refusers,
            refusers,
          })
        }
      }
      ["start" | "refill", name, at, point] => survey.places[name] = (at, angle_named(point))
      else => {}
    }
  }

  survey
}

pub fn Survey.sides(self) -> List<Road> { @roads.values().flat_map(roads => roads) }

pub fn Survey.roads_at(self, junction: Str) -> List<Road> { @roads[junction] }

pub fn Survey.road_back(self, road: Road) -> Road {
  @roads[road.to].first_where(other => other.to == road.from) else panic("a block has two ends")
}

// What can't be stepped over at a junction: its roads, and the line of a dead end or a lone busy
// road, which may go on off the map.
fn Survey.barriers(self, junction: Str) -> List<Angle> {
  roads = @roads[junction]
  angles = roads.map(road => road.angle)
  [stopping] = roads.filter(road => road.is_busy or roads.size == 1)[..] else return angles
  onward = sweep(0, stopping.angle + 180 * degree)
  if angles.any(angle => turn(onward, angle).abs() < 45 * degree) { return angles }
  angles + [onward]
}

// The corner that lies in a direction from the middle of a junction, unless a barrier does.
pub fn Survey.corner_toward(self, junction: Str, angle: Angle) -> Corner? {
  begins = try @barriers(junction).min_by(barrier => sweep(barrier, angle))
  if sweep(begins, angle) == 0 { none } else { Corner { junction, begins } }
}

pub fn Survey.place(self, name: Str) -> Corner {
  (junction, angle) = @places[name]
  @corner_toward(junction, angle) else panic("{name} is in the road")
}

pub fn Survey.start(self) -> Corner { @place("Place0") }

pub fn Survey.sidewalks_at(self, corner: Corner) -> List<Sidewalk> {
  @roads[corner.junction]
    .flat_map(road => [true, false].map(is_left => Sidewalk { road, is_left }))
    .filter(sidewalk => @near_end(sidewalk) == corner)
}

pub fn Survey.near_end(self, sidewalk: Sidewalk) -> Corner {
  beside = sidewalk.road.angle + if sidewalk.is_left { 1 } else { -1 }
  @corner_toward(sidewalk.road.from, beside) else panic("two roads overlap")
}

pub fn Survey.far_end(self, sidewalk: Sidewalk) -> Corner {
  @near_end(Sidewalk { road: @road_back(sidewalk.road), is_left: not sidewalk.is_left })
}

pub fn Sidewalk.opposite(self) -> Sidewalk { Sidewalk { ..self, is_left: not @is_left } }

// Which way its houses are from the road.
pub fn Sidewalk.side(self) -> Angle {
  @road.angle + if @is_left { 90 * degree } else { -90 * degree }
}

pub fn Road.is_safe_to_cross(self) -> Bool { @has_crossing or not @is_busy }

pub fn Road.width(self) -> Int {
  if @is_busy { 20 } else { 10 }
}
