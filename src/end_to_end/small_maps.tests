// The maps that more than one file of these tests use.

pub const far_yard = """
  junction gate 0 0
  junction head 0 100
  street "Elm Close" gate head 100 left 10 right 10
  start Surgery gate west
  junction gap 0 2100
  junction yard 50 2100
  street "Farm Lane" head gap 2000 left 1 right 0
  street "The Yard" gap yard 50 left 5 right 0
  """

pub const two_roads = """
  junction w -400 0
  junction m 0 0
  junction e 100 0
  street "West Road" m w 400 left 0 right 72
  street "East Road" m e 100 left 10 right 0
  start Surgery m north
  """

pub const one_close = """
  junction a 0 0
  junction b 100 0
  street "Elm Close" a b 100 left 10 right 0
  start Surgery a north
  """
