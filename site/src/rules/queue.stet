// The order in which a supply's batches are used.
import ./batch { Batch }

part queue_proofs

// The earliest expiry goes first. In a tie the ministry's own stock does, and then whatever came
// first.
pub fn goes_before(a: Batch, b: Batch) -> Bool {
  if a.expires != b.expires { return a.expires < b.expires }
  if a.is_donated() != b.is_donated() { return b.is_donated() }
  a.arrives < b.arrives
}

// Batches that tie in every way stay in the order that they were given.
pub spec fn in_order(batches: [Batch]) -> [Batch] {
  claim is_permutation(result, batches) and is_in_order(result)

  last = batches.last() else return []
  placed(in_order(batches[..batches.size - 1]), last)
}

pub spec fn placed(queue: [Batch], batch: Batch) -> [Batch] {
  claim is_permutation(result, queue + [batch])
  claim if is_in_order(queue) { is_in_order(result) }

  last = queue.last() else return [batch]
  if goes_before(batch, last) {
    placed(queue[..queue.size - 1], batch) + [last]
  } else {
    queue + [batch]
  }
}

pub spec fn is_in_order(queue: [Batch]) -> Bool {
  every later in 0..queue.size {
    every sooner in 0..later { not goes_before(queue[later], queue[sooner]) }
  }
}

// This sorts by insertion, so that proofs can follow what one more batch does to the order.
pub fn line_up(batches: [Batch]) -> List<Batch> {
  claim result == in_order(batches)

  var queue = List<Batch>()
  for done, batch in batches {
    invariant queue == in_order(batches[..done])

    var at = queue.size
    while at > 0 and goes_before(batch, queue[at - 1]) {
      invariant at <= queue.size
        and placed(queue, batch) == placed(queue[..at], batch) + queue[at..]

      at -= 1
    }

    queue.insert(at, batch)
  }

  queue
}

// Whether `few` is `many`, in the same order, but for some batches that are cut down or left out.
pub spec fn is_within(few: [Batch], many: [Batch]) -> Bool {
  decreases many.size

  last = few.last() else return true
  other = many.last() else return false
  rest = many[..many.size - 1]
  (is_part_of(last, other) and is_within(few[..few.size - 1], rest)) or is_within(few, rest)
}

pub spec fn is_part_of(piece: Batch, whole: Batch) -> Bool {
  piece.cartons <= whole.cartons and piece == Batch { ..whole, cartons: piece.cartons }
}
