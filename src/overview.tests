import ./map_file
import ./planner
import ./sidewalks { Sidewalks }

const village = """
  junction a 0 0
  junction b 400 0
  junction c 800 0
  junction farm 800 900
  street "High Street" a b 400 left 42 no-ads 2 right 30 busy
  street "High Street" b c 400 left 30 right 5 busy
  street "Farm Lane" c farm 900 left 2 right 300
  start Surgery a north
  refill Inn b north
  refill "Bus stop" b south
  """

test "the overview has the totals, the boxes that are used, and what's left out" {
  walks = Sidewalks(map_file.parse(village))
  campaign = Campaign { leaflets: 1000, helpers: 1, bag: 50, worth: 100 }
  expect page(walks.map, campaign, planner.make_plan(walks, campaign)) == """
    LEAFLET PLAN
    It uses 70 of 1,000 leaflets, on 2 street sides, with 1 of 1 helper. Of 1.6 km
    on foot, 0.8 km is spent delivering.

    Helper  Leaflets  Bags  Distance    Time
         1        70     2    1.6 km  45 min

    LEAFLETS TO PUT OUT
        40 at Surgery (High Street, north of a)
        30 at Inn (High Street, north of b)

    STREETS COVERED
    Street       Sides  Leaflets
    High Street      2        70

    LEFT OUT: There's no safe walk from the start. Is a crossing missing from the
              map?
    Street       Sides  Leaflets
    High Street      2        35

    LEFT OUT: One side needs more than a bag. Split it with a junction, or raise
              --bag.
    Street     Sides  Leaflets
    Farm Lane      1       300

    LEFT OUT: The mailboxes are too far apart. Raise --worth to consider them.
    Street     Sides  Leaflets
    Farm Lane      1         2

    """
}
