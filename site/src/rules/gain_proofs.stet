// The bookkeeping that the claims about gain rest on.
part of gain

// Gifts that are all used, and that add nothing to the ministry's own waste, are all gain.
pub proof fn all_is_gained(before: Forecast, after: Forecast) {
  require before.stock == after.stock and before.needed == after.needed and before.gifts.is_empty()
  require every track in after.tracks { not track.batch.is_donated() or track.unused == 0 }
  require lost(after.tracks, :own_stock) == lost(before.tracks, :own_stock)
  claim before.unmet.sum() - after.unmet.sum() == units_in(after.gifts)

  books_balance(before)
  books_balance(after)
  prove lost(after.tracks, :expired_gift) == 0 and lost(after.tracks, :left_over_gift) == 0
}

// Both the donor's units and the ministry's are all accounted for.
proof fn books_balance(forecast: Forecast) {
  spec tracks = forecast.tracks
  claim units_in(forecast.gifts)
    == gifts_used(tracks) + lost(tracks, :expired_gift) + lost(tracks, :left_over_gift)
  claim gifts_used(tracks) + forecast.stock.sum(own_units) - lost(tracks, :own_stock)
    == forecast.needed.sum() - forecast.unmet.sum()

  tracks_balance(tracks)
  batches = tracks.map(track => track.batch)
  permutation_sum(batches, forecast.stock + forecast.gifts, own_units)
  permutation_sum(batches, forecast.stock + forecast.gifts, gift_units)
  prove forecast.stock.sum(gift_units) == 0 and forecast.gifts.sum(own_units) == 0
  prove units_in(forecast.gifts) == forecast.gifts.sum(gift_units)
  prove units_in(forecast.gifts) == tracks.sum(track => gift_units(track.batch))
  prove forecast.stock.sum(own_units) == tracks.sum(track => own_units(track.batch))
}

proof fn tracks_balance(tracks: [Track]) {
  claim tracks.sum(track => gift_units(track.batch))
    == gifts_used(tracks) + lost(tracks, :expired_gift) + lost(tracks, :left_over_gift)
  claim tracks.sum(track => own_units(track.batch)) + gifts_used(tracks)
    == tracks.sum(track => track.used.sum()) + lost(tracks, :own_stock)

  if tracks.size > 0 { tracks_balance(tracks[..tracks.size - 1]) }
}

spec fn own_units(batch: Batch) -> Int {
  if batch.is_donated() { 0 } else { batch.units() }
}

spec fn gift_units(batch: Batch) -> Int {
  if batch.is_donated() { batch.units() } else { 0 }
}

// What `lost` comes to, if these batches are used in this order.
pub spec fn lost_from(batches: [Batch], needed: [Units], loss: Loss) -> Int {
  last = batches.last() else return 0
  ahead = batches[..batches.size - 1]
  kind: Loss = if not last.is_donated() {
    :own_stock
  } else if last.expires < needed.size {
    :expired_gift
  } else {
    :left_over_gift
  }

  unused = last.units() - formula.used_before(ahead, last, needed, needed.size)
  lost_from(ahead, needed, loss) + if kind == loss { unused } else { 0 }
}

pub proof fn lost_by_formula(tracks: [Track], needed: [Units]) {
  require follows_formula(tracks, needed)
  claim every loss: Loss {
    lost(tracks, loss) == lost_from(batches_of(tracks), needed, loss)
  }

  if tracks.last() is some(last) {
    ahead = tracks[..tracks.size - 1]
    unfold follows_formula(tracks, needed)
    lost_by_formula(ahead, needed)
    prove last.used[..needed.size] == last.used
  }
}

pub proof fn more_loses_more(few: [Batch], many: [Batch], needed: [Units], loss: Loss) {
  require queue.is_within(few, many)
  claim 0 <= lost_from(few, needed, loss) <= lost_from(many, needed, loss)
  decreases many.size

  if many.size > 0 {
    rest = many[..many.size - 1]
    if queue.is_within(few, rest) {
      more_loses_more(few, rest, needed, loss)
    } else {
      more_loses_more(few[..few.size - 1], rest, needed, loss)
      formula.more_leaves_more(
        few[..few.size - 1],
        rest,
        few[few.size - 1],
        many[many.size - 1],
        needed,
        needed.size,
      )
    }
  }
}

// More gifts never add to the shortage, or take from any kind of loss.
proof fn more_gifts(before: Forecast, after: Forecast) {
  require before.stock == after.stock and before.needed == after.needed
  require before.gifts.is_prefix_of(after.gifts)
  claim after.unmet.sum() <= before.unmet.sum()
  claim every loss: Loss { lost(before.tracks, loss) <= lost(after.tracks, loss) }

  (few, many, needed) = (batches_of(before.tracks), batches_of(after.tracks), before.needed)
  more = after.gifts[before.gifts.size..]
  prove after.stock + after.gifts == before.stock + before.gifts + more
  queue.is_within_itself(before.stock + before.gifts)
  queue.keeps_its_order(before.stock + before.gifts, after.stock + after.gifts)
  formula.more_meets_more(few, many, needed)
  formula.starts_at_zero(few, needed, 0)
  formula.starts_at_zero(many, needed, 0)
  lost_by_formula(before.tracks, needed)
  lost_by_formula(after.tracks, needed)
  prove every loss: Loss {
    lost_from(few, needed, loss) <= lost_from(many, needed, loss)
  } by {
    more_loses_more(few, many, needed, loss)
  }
}

pub proof fn faster_loses_less(batches: [Batch], slow: [Units], fast: [Units]) {
  require formula.needs_no_less(slow, fast)
  claim every loss: Loss {
    0 <= lost_from(batches, fast, loss) <= lost_from(batches, slow, loss)
  }

  if batches.last() is some(last) {
    ahead = batches[..batches.size - 1]
    faster_loses_less(ahead, slow, fast)
    formula.faster_uses_more(ahead, last, slow, fast, slow.size)
  }
}

// Every unit either meets a need or is lost.
pub proof fn met_or_lost(batches: [Batch], needed: [Units]) {
  claim units_in(batches)
    == needed.sum()
      - formula.unmet_before(batches, needed, needed.size)
      + lost_from(batches, needed, :own_stock)
      + lost_from(batches, needed, :expired_gift)
      + lost_from(batches, needed, :left_over_gift)

  if batches.size > 0 { met_or_lost(batches[..batches.size - 1], needed) }
}
