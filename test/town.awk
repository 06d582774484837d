# Prints a town of 19,800 blocks.
# Every tenth avenue is busy, and has a crossing at every fourth street.
BEGIN {
  size = 100
  for (x = 0; x < size; x++) for (y = 0; y < size; y++) {
    here = x "-" y; east = (x + 1) "-" y; north = x "-" (y + 1)
    boxes = "left " (5 + (7 * x + 3 * y) % 16) " no-ads " (x + y) % 3 " right " (x * y) % 21
    is_busy = x % 10 == 5
    print "junction", here, 120 * x, 100 * y
    if (x + 1 < size) print "street Street-" y, here, east, 120, boxes
    if (y + 1 < size) print "street Avenue-" x, here, north, 100, boxes, (is_busy ? "busy" : "")
    if (y + 1 < size && is_busy && y % 4 == 0) print "crossing", here, "toward", north
    if (x % 4 == 0 && y % 4 == 0) print "refill Box-" here, here, "south-west"
  }
  print "start Surgery 50-50 north-east"
}
