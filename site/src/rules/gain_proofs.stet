// The bookkeeping that the claims about gain rest on.
part of gain

// Gifts that are all used, and that add nothing to the ministry's own waste, are all gain.
pub proof fn all_is_gained(before: Forecast, after: Forecast) {
  require before.stock == after.stock and before.needed == after.needed and before.gifts.is_empty()
  require every track in after.tracks { not track.batch.is_donated() or track.unused == 0 }
  require lost(after.tracks, :own_stock) == lost(before.tracks, :own_stock)
  claim before.unmet.sum() - after.unmet.sum() == units_in(after.gifts)

  books_balance(before)
  books_balance(after)
  prove lost(after.tracks, :expired_gift) == 0 and lost(after.tracks, :left_over_gift) == 0
}

// Both the donor's units and the ministry's are all accounted for.
proof fn books_balance(forecast: Forecast) {
  spec tracks = forecast.tracks
  claim units_in(forecast.gifts)
    == gifts_used(tracks) + lost(tracks, :expired_gift) + lost(tracks, :left_over_gift)
  claim gifts_used(tracks) + forecast.stock.sum(own_units) - lost(tracks, :own_stock)
    == forecast.needed.sum() - forecast.unmet.sum()

  tracks_balance(tracks)
  batches = tracks.map(track => track.batch)
  permutation_sum(batches, forecast.stock + forecast.gifts, own_units)
  permutation_sum(batches, forecast.stock + forecast.gifts, gift_units)
  prove forecast.stock.sum(gift_units) == 0 and forecast.gifts.sum(own_units) == 0
  prove units_in(forecast.gifts) == forecast.gifts.sum(gift_units)
  prove units_in(forecast.gifts) == tracks.sum(track => gift_units(track.batch))
  prove forecast.stock.sum(own_units) == tracks.sum(track => own_units(track.batch))
}

proof fn tracks_balance(tracks: [Track]) {
  claim tracks.sum(track => gift_units(track.batch))
    == gifts_used(tracks) + lost(tracks, :expired_gift) + lost(tracks, :left_over_gift)
  claim tracks.sum(track => own_units(track.batch)) + gifts_used(tracks)
    == tracks.sum(track => track.used.sum()) + lost(tracks, :own_stock)

  if tracks.size > 0 { tracks_balance(tracks[..tracks.size - 1]) }
}

spec fn own_units(batch: Batch) -> Int {
  if batch.is_donated() { 0 } else { batch.units() }
}

spec fn gift_units(batch: Batch) -> Int {
  if batch.is_donated() { batch.units() } else { 0 }
}
