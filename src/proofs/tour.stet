// Why the search stays inside its lists.

part of tour

const longest_link = 2 * ((1 << nearest.coordinate_bits) - 1)

spec fn are_below(numbers: [u16], limit: Int) -> Bool {
  every number in numbers { number < limit }
}

// None of the first `count` flips moves an end of the path.
spec fn are_flips(flips: [Flip], count: Int, point_count: Int) -> Bool {
  0 <= count <= flips.size
    and every at in 0..count { 1 <= flips[at].low <= flips[at].high + 1 < point_count }
}

// A chain only goes on while closing it would save nothing, so its gain is at most one link's
// length. That's what stops it at a neighbor which stands for no point. One with no gain tries
// nothing.
spec fn Tour.can_extend(self, chain: Chain) -> Bool {
  size = @points.size
  0 <= chain.loose < size
    and 0 <= chain.flip_count <= @breadths.size
    and 0 <= chain.gain <= longest_link
    and -1 <= chain.anchor_place <= most_points
    and -1 <= chain.loose_place <= most_points
    and (chain.gain == 0 or (chain.has_a_link(size) and are_flips(@flips, chain.flip_count, size)))
}

spec fn Chain.has_a_link(self, size: Int) -> Bool {
  0 <= @anchor_place < size
    and 0 <= @loose_place < size
    and (@anchor_place - @loose_place).abs() == 1
}

spec fn Chain.can_join(self, place: Int, size: Int) -> Bool {
  @has_a_link(size)
    and 0 <= place < size
    and 0 <= place + @anchor_place - @loose_place < size
    and (place - @loose_place).abs() > 1
}

spec fn Chain.allows(self, choice: Choice, size: Int) -> Bool {
  0 < choice.gain() <= longest_link
    and choice.freed() < size
    and @can_join(choice.joined_place(), size)
}
