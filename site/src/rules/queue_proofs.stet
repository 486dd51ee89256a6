// How one line of batches stays within another, as they're joined and put in order.
part of queue

pub proof fn is_within_itself(queue: [Batch]) {
  claim is_within(queue, queue)

  if queue.size > 0 { is_within_itself(queue[..queue.size - 1]) }
}

pub proof fn within_joined(few: [Batch], many: [Batch], next_few: [Batch], next_many: [Batch]) {
  require is_within(few, many) and is_within(next_few, next_many)
  claim is_within(few + next_few, many + next_many)
  decreases next_many.size

  if next_many.size > 0 {
    rest = next_many[..next_many.size - 1]
    if is_within(next_few, rest) {
      within_joined(few, many, next_few, rest)
    } else {
      within_joined(few, many, next_few[..next_few.size - 1], rest)
    }
  }
}

// More batches never change the order of those that were there.
pub proof fn keeps_its_order(few: [Batch], many: [Batch]) {
  require is_within(few, many)
  claim is_within(in_order(few), in_order(many))
  decreases many.size

  if many.last() is some(last) {
    rest = many[..many.size - 1]
    if is_within(few, rest) {
      keeps_its_order(few, rest)
      placed_in_one(in_order(few), in_order(rest), last)
    } else {
      keeps_its_order(few[..few.size - 1], rest)
      placed_in_both(in_order(few[..few.size - 1]), in_order(rest), few[few.size - 1], last)
    }
  }
}

proof fn placed_in_one(few: [Batch], many: [Batch], batch: Batch) {
  claim if is_within(few, many) { is_within(few, placed(many, batch)) }
  decreases many.size

  if few.size > 0 and many.size > 0 {
    placed_in_one(few, many[..many.size - 1], batch)
    placed_in_one(few[..few.size - 1], many[..many.size - 1], batch)
  }
}

proof fn placed_in_both(few: [Batch], many: [Batch], piece: Batch, whole: Batch) {
  require is_within(few, many) and is_in_order(many) and is_part_of(piece, whole)
  claim is_within(placed(few, piece), placed(many, whole))
  decreases many.size

  if many.last() is some(last) and goes_before(whole, last) {
    rest = many[..many.size - 1]
    if is_within(few, rest) {
      placed_in_both(few, rest, piece, whole)
    } else {
      placed_in_both(few[..few.size - 1], rest, piece, whole)
    }
  } else {
    goes_after_all(few, many, whole)
  }
}

proof fn goes_after_all(few: [Batch], many: [Batch], batch: Batch) {
  require is_within(few, many) and every other in many { not goes_before(batch, other) }
  claim if few.last() is some(last) { not goes_before(batch, last) }
  decreases many.size

  if many.size > 0 and is_within(few, many[..many.size - 1]) {
    goes_after_all(few, many[..many.size - 1], batch)
  }
}
