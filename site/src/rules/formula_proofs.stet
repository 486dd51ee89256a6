// What faster use does to a forecast.
part of formula

// Faster use never leaves less need unmet, over any run of days.
proof fn faster_leaves_more(batches: [Batch], slow: [Units], fast: [Units]) {
  require needs_no_less(slow, fast)
  claim every from: Int {
    every to: Int {
      if from <= to {
        0
          <= unmet_before(batches, slow, to) - unmet_before(batches, slow, from)
          <= unmet_before(batches, fast, to) - unmet_before(batches, fast, from)
      }
    }
  }

  if batches.size > 0 { faster_leaves_more(batches[..batches.size - 1], slow, fast) }
}

// By any day, faster use has taken at least as much of a batch.
pub proof fn faster_uses_more(
  ahead: [Batch],
  batch: Batch,
  slow: [Units],
  fast: [Units],
  day: Int,
) {
  require needs_no_less(slow, fast)
  claim used_before(ahead, batch, slow, day)
    <= used_before(ahead, batch, fast, day)
    <= batch.units()

  faster_leaves_more(ahead, slow, fast)
}

pub proof fn faster_takes_less(
  batches: [Batch],
  slow: [Units],
  fast: [Units],
  store: Store,
  day: Int,
) {
  require needs_no_less(slow, fast)
  claim liters_on(batches, fast, store, day) <= liters_on(batches, slow, store, day)

  if batches.last() is some(last) {
    ahead = batches[..batches.size - 1]
    faster_takes_less(ahead, slow, fast, store, day)
    faster_uses_more(ahead, last, slow, fast, day)
  }
}

// How much more of the need before `day` is met by `many` than by `few`.
pub spec fn extra_met(few: [Batch], many: [Batch], needed: [Units], day: Int) -> Int {
  unmet_before(few, needed, day) - unmet_before(many, needed, day)
}

// More batches are worth at least as much at faster use. That's why a gift that displaces nothing
// at slower use can't start to when use picks up.
pub proof fn faster_gains_more(few: [Batch], many: [Batch], slow: [Units], fast: [Units]) {
  require is_within(few, many) and queue.is_in_order(many) and needs_no_less(slow, fast)
  claim every day: Int {
    extra_met(few, many, slow, day) <= extra_met(few, many, fast, day)
  }

  decreases many.size

  if many.last() is some(whole) {
    rest = many[..many.size - 1]
    is_left_out = is_within(few, rest)
    ahead = if is_left_out { few } else { few[..few.size - 1] }
    faster_gains_more(ahead, rest, slow, fast)
    more_meets_more(ahead, rest, fast)
    faster_leaves_more(ahead, slow, fast)
    prove every day: Int {
      extra_met(few, many, slow, day) <= extra_met(few, many, fast, day)
    } by {
      end = min(day, whole.expires + 1)
      if end < day {
        nothing_after_expiry(ahead, rest, slow, end, day)
        nothing_after_expiry(ahead, rest, fast, end, day)
      }
    }
  }
}

// Once every batch has expired, having had more of them meets no more need.
proof fn nothing_after_expiry(few: [Batch], many: [Batch], needed: [Units], from: Int, to: Int) {
  require is_within(few, many) and from <= to and every batch in many { batch.expires < from }
  claim extra_met(few, many, needed, to) == extra_met(few, many, needed, from)
  decreases many.size

  if many.size > 0 {
    rest = many[..many.size - 1]
    ahead = if is_within(few, rest) { few } else { few[..few.size - 1] }
    nothing_after_expiry(ahead, rest, needed, from, to)
  }
}
