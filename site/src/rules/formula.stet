// What a forecast comes to, as formulas over runs of days. Nothing here runs. Every forecast is
// proved to agree with these, so a rule that compares two forecasts can be proved on them.
import ./batch { Batch, Units }

// How much of the need before `day` goes unmet, if these batches are used in this order.
pub spec fn unmet_before(queue: [Batch], needed: [Units], day: Int) -> Int {
  decreases (queue.size, 0)

  last = queue.last() else return needed[..max(0, min(day, needed.size))].sum()
  ahead = queue[..queue.size - 1]
  unmet_before(ahead, needed, day) - used_before(ahead, last, needed, day)
}

// A batch meets all the need that those ahead of it leave while it's on the shelf, until it's
// empty.
pub spec fn used_before(ahead: [Batch], batch: Batch, needed: [Units], day: Int) -> Int {
  decreases (ahead.size, 1)

  end = min(day, batch.expires + 1)
  if end <= batch.arrives { return 0 }
  min(batch.units(), unmet_before(ahead, needed, end) - unmet_before(ahead, needed, batch.arrives))
}

pub proof fn starts_at_zero(queue: [Batch], needed: [Units], day: Int) {
  claim if day <= 0 { unmet_before(queue, needed, day) == 0 }

  if queue.last() is some(last) {
    ahead = queue[..queue.size - 1]
    starts_at_zero(ahead, needed, day)
    starts_at_zero(ahead, needed, last.arrives)
    starts_at_zero(ahead, needed, min(day, last.expires + 1))
  }
}
