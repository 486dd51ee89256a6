// What a forecast comes to, as formulas over runs of days. Nothing here runs. Every forecast is
// proved to agree with these, so a rule that compares two forecasts can be proved on them.
import ./batch { Batch, Packing, Units }
import ./catalog { Store }
import ./queue { is_part_of, is_within }

part formula_proofs

// How much of the need before `day` goes unmet, if these batches are used in this order.
pub spec fn unmet_before(queue: [Batch], needed: [Units], day: Int) -> Int {
  decreases (queue.size, 0)

  last = queue.last() else return needed[..max(0, min(day, needed.size))].sum()
  ahead = queue[..queue.size - 1]
  unmet_before(ahead, needed, day) - used_before(ahead, last, needed, day)
}

// A batch meets all the need that those ahead of it leave while it's on the shelf, until it's
// empty.
pub spec fn used_before(ahead: [Batch], batch: Batch, needed: [Units], day: Int) -> Int {
  decreases (ahead.size, 1)

  end = min(day, batch.expires + 1)
  if end <= batch.arrives { return 0 }
  min(batch.units(), unmet_before(ahead, needed, end) - unmet_before(ahead, needed, batch.arrives))
}

pub spec fn held_on(ahead: [Batch], batch: Batch, needed: [Units], day: Int) -> Int {
  if batch.arrives <= day <= batch.expires {
    batch.units() - used_before(ahead, batch, needed, day)
  } else {
    0
  }
}

// The space that these batches take up in one store on a morning.
pub spec fn liters_on(queue: [Batch], needed: [Units], store: Store, day: Int) -> Int {
  last = queue.last() else return 0
  ahead = queue[..queue.size - 1]
  cartons = held_on(ahead, last, needed, day).ceil_div(last.packing.pack_size)
  liters_on(ahead, needed, store, day)
    + if last.packing.store == store { cartons * last.packing.liters } else { 0 }
}

pub proof fn starts_at_zero(queue: [Batch], needed: [Units], day: Int) {
  claim if day <= 0 { unmet_before(queue, needed, day) == 0 }

  if queue.last() is some(last) {
    ahead = queue[..queue.size - 1]
    starts_at_zero(ahead, needed, day)
    starts_at_zero(ahead, needed, last.arrives)
    starts_at_zero(ahead, needed, min(day, last.expires + 1))
  }
}

// More batches never leave more need unmet, over any run of days.
pub proof fn more_meets_more(few: [Batch], many: [Batch], needed: [Units]) {
  require is_within(few, many)
  claim leaves_no_more(few, many, needed)
  decreases many.size

  if many.last() is some(last) {
    rest = many[..many.size - 1]
    if is_within(few, rest) {
      more_meets_more(few, rest, needed)
    } else {
      more_meets_more(few[..few.size - 1], rest, needed)
    }
  }
}

pub spec fn leaves_no_more(few: [Batch], many: [Batch], needed: [Units]) -> Bool {
  every from: Int {
    every to: Int {
      if from <= to {
        0
          <= unmet_before(many, needed, to) - unmet_before(many, needed, from)
          <= unmet_before(few, needed, to) - unmet_before(few, needed, from)
      }
    }
  }
}

// With more batches ahead of it, or more in it, a batch has at least as much left on any day.
pub proof fn more_leaves_more(
  few: [Batch],
  many: [Batch],
  piece: Batch,
  whole: Batch,
  needed: [Units],
  day: Int,
) {
  require is_within(few, many) and is_part_of(piece, whole)
  claim 0
    <= piece.units() - used_before(few, piece, needed, day)
    <= whole.units() - used_before(many, whole, needed, day)

  more_meets_more(few, many, needed)
}

pub proof fn more_takes_more(few: [Batch], many: [Batch], needed: [Units], store: Store, day: Int) {
  require is_within(few, many)
  claim liters_on(few, needed, store, day) <= liters_on(many, needed, store, day)
  decreases many.size

  if many.last() is some(whole) {
    rest = many[..many.size - 1]
    if is_within(few, rest) {
      more_takes_more(few, rest, needed, store, day)
    } else {
      (ahead, piece) = (few[..few.size - 1], few[few.size - 1])
      more_takes_more(ahead, rest, needed, store, day)
      more_leaves_more(ahead, rest, piece, whole, needed, day)
      fewer_take_less(
        whole.packing,
        held_on(ahead, piece, needed, day),
        held_on(rest, whole, needed, day),
      )
    }
  }
}

// What's been used of a batch only grows with time.
pub proof fn use_only_grows(ahead: [Batch], batch: Batch, needed: [Units], from: Int, to: Int) {
  require from <= to and Int.min_value() <= from and to <= Int.max_value()
  claim used_before(ahead, batch, needed, from) <= used_before(ahead, batch, needed, to)

  queue.is_within_itself(ahead)
  more_meets_more(ahead, ahead, needed)
}

pub proof fn fewer_take_less(packing: Packing, fewer: Int, more: Int) {
  require fewer <= more
  claim fewer.ceil_div(packing.pack_size) * packing.liters
    <= more.ceil_div(packing.pack_size) * packing.liters
}

pub spec fn needs_no_less(slow: [Units], fast: [Units]) -> Bool {
  slow.size == fast.size and every day in 0..slow.size { slow[day] <= fast[day] }
}
