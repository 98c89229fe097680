// Shortens a path through a few thousand points, by Lin and Kernighan's method.
//
// Flipping a stretch of the path swaps the two links at its ends for two others. The search cuts
// one link, joins its loose end to a neighbor by a flip, and goes on from the end which that frees.
// As soon as such a chain of flips would shorten the path, they're all made.

part proofs/tour

import ./nearest {
  Neighbors, Point, are_neighbors, distance, most_points, neighbor_count, neighbors_of,
}

// Reverses the points at the places from `low` to `high`, inclusive.
data Flip { low: u16, high: u16 }

// Each link is named by the place at its lower end.
fn Flip.between(link: Int, other_link: Int) -> Flip {
  Flip { low: u16(min(link, other_link) + 1), high: u16(max(link, other_link)) }
}

fn Flip.moved(self, place: Int) -> Int {
  proved require -1 <= place <= most_points
  claim result == if @low <= place <= @high { @low + @high - place } else { place }

  is_inside = (@low <= place) & (place <= @high)
  place + ((Int(@low) + @high - 2 * place) & -Int(is_inside))
}

// A chain of flips that's being tried. After them, the link from `anchor` to `loose` is the one to
// replace next, and without that link the path is shorter by `gain`.
data Chain {
  flip_count: Int,
  anchor: Point,
  anchor_place: Int,
  loose: Int,
  loose_place: Int,
  // Joining this point again would only undo the last flip.
  last_joined: Int,
  gain: Int,
}

// A way to extend a chain. Its fields share one number, so that the greatest has the most gain and
// can be found without a branch.
type Choice { packed: Int }

fn Choice.new(gain: Int, joined: Int, joined_place: Int, freed: Int) -> Choice {
  proved require 0 <= gain <= 2 * longest_link
  proved require 0 <= joined < most_points,
    0 <= joined_place < most_points,
    0 <= freed < most_points
  claim result.gain() == gain and result.joined_place() == joined_place and result.freed() == freed

  Choice {
    packed: ((gain * most_points + joined) * most_points + joined_place) * most_points + freed,
  }
}

fn Choice.gain(self) -> Int { @packed >> (3 * nearest.number_bits) }
fn Choice.joined(self) -> Int { (@packed >> (2 * nearest.number_bits)) & (most_points - 1) }
fn Choice.joined_place(self) -> Int { (@packed >> nearest.number_bits) & (most_points - 1) }
fn Choice.freed(self) -> Int { @packed & (most_points - 1) }

type Tour {
  points: [Point],
  neighbors: List<Neighbors>,
  breadths: [Int],
  // The point at each place, and the place of each point.
  path: List<u16>,
  places: List<u16>,
  // The chain's flips. Few chains succeed, so they're not made until one does.
  flips: List<Flip>,
  // The points whose links haven't been tried since they last changed.
  waiting: List<u16>,
  is_waiting: List<Bool>,
}
  claim @points.size <= most_points and @flips.size == @breadths.size + 1
  claim @neighbors.size == @points.size and are_neighbors(@neighbors, @points)
  claim @path.size == @points.size
    and @places.size == @points.size
    and @is_waiting.size == @points.size
  claim are_below(@path, @points.size)
    and are_below(@places, @points.size)
    and are_below(@waiting, @points.size)
  claim are_inverse(@path, @places)
  // A flip only reorders the path.
  claim every method { is_permutation(@path, old @path) }
  claim every method { @points == old @points and @breadths == old @breadths }

fn Tour.make_flips(edit self, count: Int) {
  proved require are_flips(@flips, count, @points.size)
  claim never panics
  claim terminates
  claim @flips == old @flips and @path == flipped(old @path, @flips[..count])

  for done, flip in @flips[..count] {
    invariant @path == flipped(old @path, @flips[..done]) and are_inverse(@path, @places)

    spec earlier_places = @places
    @path[flip.low..flip.high + 1].reverse()
    for place in flip.low..flip.high + 1 {
      invariant @places.size == earlier_places.size and every point, was in earlier_places {
        @places[point]
          == if flip.low <= was <= flip.high and flip.low + flip.high - was < place {
            flip.low + flip.high - was
          } else {
            was
          }
      }

      @places[@path[place]] = u16(place)
    }

    for place in [flip.low - 1, flip.low, flip.high, flip.high + 1] {
      point = @path[place]
      if not @is_waiting[point] { @waiting.push(point) }
      @is_waiting[point] = true
    }
  }
}

// The flip that joins the chain's loose end to the point at `place`.
fn Chain.flip_to(self, place: Int) -> Flip {
  freed_place = place + @anchor_place - @loose_place
  Flip.between(min(@anchor_place, @loose_place), min(place, freed_place))
}

// Returns whether some extension of the chain shortened the path.
fn Tour.extend(edit self, chain: Chain) -> Bool {
  proved require @can_extend(chain)
  claim never panics except ["deep recursion"]
  decreases @breadths.size - chain.flip_count
  claim terminates
  claim every at in 0..chain.flip_count { @flips[at] == (old @flips)[at] }
  claim if result {
    length(@points, @path) < length(@points, old @path)
  } else {
    @path == old @path and @waiting == old @waiting
  }

  spec tried = flipped(@path, @flips[..chain.flip_count])
  backward = chain.anchor_place - chain.loose_place
  var choices = [0; neighbor_count], choice_count = 0, best_saving = 0, best_place = 0
  for neighbor in @neighbors[chain.loose] {
    invariant every packed in choices {
      packed == 0 or best_saving > 0 or chain.allows(Choice { packed }, @points, tried)
    }

    invariant best_saving >= 0
      and (best_saving == 0 or chain.saves(best_saving, best_place, @points, tried))
    invariant chain.gain > 0 or choice_count == 0

    if neighbor.distance() >= chain.gain { break }
    joined = neighbor.number()
    var place = Int(@places[joined])
    for done, flip in @flips[..chain.flip_count] {
      invariant 0 <= place < @points.size and flipped(@path, @flips[..done])[place] == joined

      place = flip.moved(place)
    }

    var freed_place = place + backward
    is_useless = (joined == chain.last_joined) | ((place - chain.loose_place).abs() <= 1)
    if is_useless | (freed_place < 0) | (freed_place >= @path.size) { continue }
    for left, flip in reverse @flips[..chain.flip_count] {
      invariant 0 <= freed_place < @points.size
        and flipped(@path, @flips[..left])[freed_place] == tried[place + backward]

      freed_place = flip.moved(freed_place)
    }

    freed = @path[freed_place]
    gain = chain.gain - neighbor.distance() + distance(@points[joined], @points[freed])
    saving = gain - distance(chain.anchor, @points[freed])
    prove chain.can_join(place, @points.size) and gain == chain.gain_at(place, @points, tried)
    if saving > best_saving { (best_saving, best_place) = (saving, place) }
    choices[choice_count] = Choice(gain, joined, place, freed).packed
    choice_count += 1
  }

  if best_saving > 0 {
    @flips[chain.flip_count] = chain.flip_to(best_place)
    proof joining_relinks(chain, best_place, @points, tried)
    prove @flips[..chain.flip_count + 1]
      == (old @flips)[..chain.flip_count] + [chain.flip_to(best_place)]
    @make_flips(chain.flip_count + 1)
    return true
  }

  if chain.flip_count == @breadths.size { return false }
  for _ in 0..min(choice_count, @breadths[chain.flip_count]) {
    invariant every packed in choices {
      packed == 0 or chain.allows(Choice { packed }, @points, tried)
    }

    invariant every at in 0..chain.flip_count { @flips[at] == (old @flips)[at] }
    invariant @points == old @points and @breadths == old @breadths
    invariant @path == old @path and @waiting == old @waiting

    var choice = Choice { packed: 0 }
    for packed in choices { choice.packed = max(choice.packed, packed) }
    for edit packed in choices { packed &= -Int(packed != choice.packed) }

    flip = chain.flip_to(choice.joined_place())
    @flips[chain.flip_count] = flip
    longer = Chain {
      flip_count: chain.flip_count + 1,
      anchor: chain.anchor,
      anchor_place: flip.moved(chain.anchor_place),
      loose: choice.freed(),
      loose_place: flip.moved(choice.joined_place() + backward),
      last_joined: choice.joined(),
      gain: choice.gain(),
    }

    prove @flips[..longer.flip_count] == (old @flips)[..chain.flip_count] + [flip]
    proof if choice.packed != 0 {
      joining_relinks(chain, choice.joined_place(), @points, tried)
    }

    // allow(deep-input): a chain has no more flips than there are breadths.
    if @extend(longer) { return true }
  }

  false
}

// Tries to replace either of a point's links.
fn Tour.improve_at(edit self, loose: Int) {
  proved require 0 <= loose < @points.size
  claim never panics except ["deep recursion"]
  claim terminates
  claim length(@points, @path) < length(@points, old @path)
    or (@path == old @path and @waiting == old @waiting)

  loose_place = Int(@places[loose])
  for anchor_place in [loose_place - 1, loose_place + 1] {
    invariant @path == old @path and @waiting == old @waiting

    anchor = @points[@path.get(anchor_place) else continue]
    gain = distance(anchor, @points[loose])
    chain = Chain {
      flip_count: 0,
      anchor,
      anchor_place,
      loose,
      loose_place,
      last_joined: loose,
      gain,
    }

    if @extend(chain) { return }
  }
}

// Returns an order of the points that's no longer than theirs, and has the same first and last.
// `breadths` says how many of the best choices to follow up, for each flip of a chain.
pub fn shortened(points: [Point], breadths: [Int]) -> List<u16> {
  require points.size <= most_points
  claim never panics except ["deep recursion"]
  claim terminates
  claim is_permutation(result.map(number => Int(number)), range_list(0, points.size))

  path = List.filled_by(points.size, place => u16(place))
  var tour = Tour {
    points,
    neighbors: neighbors_of(points),
    breadths,
    path,
    places: path,
    flips: List.filled(breadths.size + 1, Flip { low: 0, high: 0 }),
    waiting: path.reversed(),
    is_waiting: List.filled(points.size, true),
  }

  while tour.waiting.pop() is some(point) {
    // A point only waits again after the path has got shorter.
    decreases (length(points, tour.path), tour.waiting.size)
    invariant tour.points == points

    tour.is_waiting[point] = false
    tour.improve_at(point)
  }

  tour.path
}
