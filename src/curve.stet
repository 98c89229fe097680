// The Hilbert curve, which passes through every point of a square and keeps near points near.
//
// A range is the point (start, end), and the window moves no further than the distance between two
// points. The curve sorts them into Mo's blocks at every width at once, so none has to be chosen.

// The curve is worked out a hex digit at a time, and a distance has to fit in an Int.
pub const most_digits = 7

type Digits = Int where 0 <= it <= most_digits

// How the curve is turned within a square. Bit 0 swaps the axes, and bit 1 reverses both.
const turn_count = 4

// For a turn and a digit of each coordinate, the next turn and 8 bits of the distance.
const steps: List<u16> = List.filled_by(turn_count << 8, entry => step_for(entry))

fn step_for(entry: Int) -> u16 {
  var turn = entry >> 8, distance = 0
  for bit in reverse 0..4 {
    var x = ((entry >> (4 + bit)) & 1) ^ (turn >> 1), y = ((entry >> bit) & 1) ^ (turn >> 1)
    if (turn & 1) == 1 { swap(edit x, edit y) }
    distance = distance * 4 + ((3 * x) ^ y)
    if y == 0 { turn ^= 1 + 2 * x }
  }

  u16((turn << 8) | distance)
}

// How far along the curve a point is, in a square whose side is 16^digits.
pub fn distance_along(x: Int, y: Int, digits: Digits) -> Int {
  var turn = 0, distance = 0
  for digit in reverse 0..digits {
    step = Int(steps[(turn << 8) | (((x >> (4 * digit)) & 15) << 4) | ((y >> (4 * digit)) & 15)])
    turn = step >> 8
    distance = (distance << 8) | (step & 255)
  }

  distance
}
