// What becomes of one batch, day by day.
import ./batch { Batch, Units }

// `held` is what's on the shelf on each morning, after any delivery, and `used` is what's issued
// during that day. `unused` is what's left when the batch expires or the forecast ends.
pub type Track {
  pub readonly batch: Batch,
  pub readonly held: List<Units>,
  pub readonly used: List<Units>,
  pub readonly unused: Units,
}
  claim @held.size == @used.size
  // Nothing is used before it arrives or after it expires.
  claim every day in 0..@used.size {
    if day < @batch.arrives or day > @batch.expires { @used[day] == 0 and @held[day] == 0 }
  }
  // In between, whatever hasn't been used yet is on the shelf.
  claim every day in 0..@used.size {
    if @batch.arrives <= day <= @batch.expires { @held[day] == @batch.units() - @used[..day].sum() }
  }
  // No unit is lost, and none is used twice.
  claim @used.sum() + @unused == @batch.units()

// Meets as much of each day's need from this batch as it can, and takes that off `needed`.
pub fn Track.draw_down(batch: Batch, edit needed: List<Units>) -> Track {
  claim result.batch == batch
  claim result.used.size == old needed.size and needed.size == old needed.size
  claim needed.sum() == (old needed).sum() - result.used.sum()
  claim every day in 0..needed.size {
    result.used[day] == min(result.held[day], (old needed)[day])
      and needed[day] == (old needed)[day] - result.used[day]
  }

  var held = List<Units>(), used = List<Units>(), left = batch.units()
  for day in 0..needed.size {
    invariant left == batch.units() - used.sum()

    on_shelf: Units = if batch.arrives <= day <= batch.expires { left } else { 0 }
    taken = min(on_shelf, needed[day])
    held.push(on_shelf)
    used.push(taken)
    needed[day] -= taken
    left -= taken
  }

  Track { batch, held, used, unused: left }
}

// Whether what's unused is thrown away, as opposed to being still in date when the forecast ends.
pub fn Track.expires_in_forecast(self) -> Bool { @batch.expires < @used.size }

pub spec fn Track.is_drawn_from(self, before: [Units], after: [Units]) -> Bool {
  before.size == @used.size and after.size == @used.size and every day in 0..@used.size {
    @used[day] == min(@held[day], before[day]) and after[day] == before[day] - @used[day]
  }
}

// By any day, a batch has met all the need of its days on the shelf, or else it's empty.
pub proof fn Track.adds_up(self, before: [Units], after: [Units], day: Int) {
  require @is_drawn_from(before, after) and 0 <= day <= @used.size

  spec first = max(0, @batch.arrives)
  spec end = min(day, @batch.expires + 1)
  claim @used[..day].sum()
    == if end <= first {
      0
    } else {
      min(@batch.units(), before[..end].sum() - before[..first].sum())
    }

  claim after[..day].sum() == before[..day].sum() - @used[..day].sum()

  if day > 0 { @adds_up(before, after, day - 1) }
}
