// Where an item goes when a list is cut into chunks, for proofs.

// They're the list's items in order, `size` at a time, and the last chunk may have fewer.
pub spec fn are_chunks_of<T: Exact>(chunks: [[T]], items: [T], size: Int) -> Bool {
  size > 0
    and (chunks.size - 1) * size < items.size <= chunks.size * size
    and every i, chunk in chunks {
      0 <= i * size < items.size
        and identical(chunk, items[i * size..min(i * size + size, items.size)])
    }
}

pub proof fn item_is_in_its_chunk<T: Exact>(chunks: [[T]], items: [T], size: Int, at: Int) {
  require are_chunks_of(chunks, items, size), 0 <= at < items.size
  claim 0 <= at / size < chunks.size and at % size < chunks[at / size].size
  claim identical(chunks[at / size][at % size], items[at])
}

pub proof fn chunks_are_full<T>(items: [T], size: Size) {
  require size > 0
  decreases items.size
  claim are_chunks_of(items.chunks(size).remaining(), items, size)

  if items.size > size { chunks_are_full(items[size..], size) }
}

// A count of some of the items in each of the first chunks comes to no more than the whole list.
pub proof fn shares_fit_the_list<T: Exact>(chunks: [[T]], items: [T], size: Int, shares: [Int]) {
  require are_chunks_of(chunks, items, size), shares.size <= chunks.size
  require every i, share in shares { 0 <= share <= chunks[i].size }
  decreases shares.size
  claim shares.sum() <= min(shares.size * size, items.size)

  if shares.size > 0 {
    shares_fit_the_list(chunks, items, size, shares[..shares.size - 1])
  }
}
