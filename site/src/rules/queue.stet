// The order in which a supply's batches are used.
import ./batch { Batch }

// The earliest expiry goes first. In a tie the ministry's own stock does, and then whatever came
// first.
pub fn goes_before(a: Batch, b: Batch) -> Bool {
  if a.expires != b.expires { return a.expires < b.expires }
  if a.is_donated() != b.is_donated() { return b.is_donated() }
  a.arrives < b.arrives
}

// Batches that tie in every way stay in the order that they were given.
pub spec fn in_order(batches: [Batch]) -> [Batch] {
  claim is_permutation(result, batches) and is_in_order(result)

  last = batches.last() else return []
  placed(in_order(batches[..batches.size - 1]), last)
}

pub spec fn placed(queue: [Batch], batch: Batch) -> [Batch] {
  claim is_permutation(result, queue + [batch])
  claim if is_in_order(queue) { is_in_order(result) }

  last = queue.last() else return [batch]
  if goes_before(batch, last) {
    placed(queue[..queue.size - 1], batch) + [last]
  } else {
    queue + [batch]
  }
}

pub spec fn is_in_order(queue: [Batch]) -> Bool {
  every later in 0..queue.size {
    every sooner in 0..later { not goes_before(queue[later], queue[sooner]) }
  }
}

// This sorts by insertion, so that proofs can follow what one more batch does to the order.
pub fn line_up(batches: [Batch]) -> List<Batch> {
  claim result == in_order(batches)

  var queue = List<Batch>()
  for done, batch in batches {
    invariant queue == in_order(batches[..done])

    var at = queue.size
    while at > 0 and goes_before(batch, queue[at - 1]) {
      invariant at <= queue.size
        and placed(queue, batch) == placed(queue[..at], batch) + queue[at..]

      at -= 1
    }

    queue.insert(at, batch)
  }

  queue
}

// Whether `few` is `many`, in the same order, but for some batches that are cut down or left out.
pub spec fn is_within(few: [Batch], many: [Batch]) -> Bool {
  decreases many.size

  last = few.last() else return true
  other = many.last() else return false
  rest = many[..many.size - 1]
  (is_part_of(last, other) and is_within(few[..few.size - 1], rest)) or is_within(few, rest)
}

pub spec fn is_part_of(piece: Batch, whole: Batch) -> Bool {
  piece.cartons <= whole.cartons and piece == Batch { ..whole, cartons: piece.cartons }
}

pub proof fn is_within_itself(queue: [Batch]) {
  claim is_within(queue, queue)

  if queue.size > 0 { is_within_itself(queue[..queue.size - 1]) }
}

pub proof fn within_joined(few: [Batch], many: [Batch], next_few: [Batch], next_many: [Batch]) {
  require is_within(few, many) and is_within(next_few, next_many)
  claim is_within(few + next_few, many + next_many)
  decreases next_many.size

  if next_many.size > 0 {
    rest = next_many[..next_many.size - 1]
    prove (many + next_many)[..many.size + rest.size] == many + rest
    if is_within(next_few, rest) {
      within_joined(few, many, next_few, rest)
    } else {
      within_joined(few, many, next_few[..next_few.size - 1], rest)
      prove (few + next_few)[..few.size + next_few.size - 1] == few + next_few[..next_few.size - 1]
    }
  } else {
    prove few + next_few == few and many + next_many == many
  }
}

// More batches never change the order of those that were there.
pub proof fn keeps_its_order(few: [Batch], many: [Batch]) {
  require is_within(few, many)
  claim is_within(in_order(few), in_order(many))
  decreases many.size

  if many.last() is some(last) {
    rest = many[..many.size - 1]
    if is_within(few, rest) {
      keeps_its_order(few, rest)
      placed_in_one(in_order(few), in_order(rest), last)
    } else {
      keeps_its_order(few[..few.size - 1], rest)
      placed_in_both(in_order(few[..few.size - 1]), in_order(rest), few[few.size - 1], last)
    }
  }
}

proof fn placed_in_one(few: [Batch], many: [Batch], batch: Batch) {
  claim if is_within(few, many) { is_within(few, placed(many, batch)) }
  decreases many.size

  if few.size > 0 and many.size > 0 {
    placed_in_one(few, many[..many.size - 1], batch)
    placed_in_one(few[..few.size - 1], many[..many.size - 1], batch)
  }
}

proof fn placed_in_both(few: [Batch], many: [Batch], piece: Batch, whole: Batch) {
  require is_within(few, many) and is_in_order(many) and is_part_of(piece, whole)
  claim is_within(placed(few, piece), placed(many, whole))
  decreases many.size

  if many.last() is some(last) and goes_before(whole, last) {
    rest = many[..many.size - 1]
    if is_within(few, rest) {
      placed_in_both(few, rest, piece, whole)
    } else {
      placed_in_both(few[..few.size - 1], rest, piece, whole)
    }
  } else {
    goes_after_all(few, many, whole)
    prove placed(few, piece) == few + [piece] and placed(many, whole) == many + [whole]
    within_joined(few, many, [piece], [whole])
  }
}

proof fn goes_after_all(few: [Batch], many: [Batch], batch: Batch) {
  require is_within(few, many) and every other in many { not goes_before(batch, other) }
  claim if few.last() is some(last) { not goes_before(batch, last) }
  decreases many.size

  if many.size > 0 and is_within(few, many[..many.size - 1]) {
    goes_after_all(few, many[..many.size - 1], batch)
  }
}
