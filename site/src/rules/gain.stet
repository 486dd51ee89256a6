// What a donation is worth: how much of it meets a need that would otherwise have gone unmet.
import ./batch { Batch }
import ./forecast { Forecast }
import ./track { Track }

// Where each unit of a donation ends up.
// - `displacing` is used, but only in place of the ministry's own stock, which expires instead.
// - `expired` passes its expiry date on the shelf.
// - `left_over` is still in date, and still unused, when the forecast ends.
pub data Fate { gained: Int = 0, displacing: Int = 0, expired: Int = 0, left_over: Int = 0 }

pub fn Fate.total(self) -> Int { @gained + @displacing + @expired + @left_over }

// The fate of the gifts that `after` has beyond those in `before`.
pub fn fate_of_gifts(before: Forecast, after: Forecast) -> Fate {
  spec is_same_ministry = before.stock == after.stock and before.needed == after.needed

  // Every unit is accounted for.
  claim result.total() == given(after) - given(before)

  // What's used only counts once the stock that it pushes into waste has been taken off.
  claim if is_same_ministry {
    result.gained
      == gifts_used(after.tracks)
        - gifts_used(before.tracks)
        - (own_unused(after.tracks) - own_unused(before.tracks))
  }

  // So the gain is exactly the fall in the ministry's shortage.
  claim if is_same_ministry { result.gained == before.unmet.sum() - after.unmet.sum() }

  proof books_balance(before)
  proof books_balance(after)

  displacing = own_unused(after.tracks) - own_unused(before.tracks)
  expired = gifts_expired(after.tracks) - gifts_expired(before.tracks)
  left_over = gifts_left_over(after.tracks) - gifts_left_over(before.tracks)
  gained = given(after) - given(before) - displacing - expired - left_over
  Fate { gained, displacing, expired, left_over }
}

fn given(forecast: Forecast) -> Int { forecast.gifts.sum(batch => Int(batch.units())) }

// How much of the ministry's own stock is never used.
pub fn own_unused(tracks: [Track]) -> Int {
  tracks.sum(track => if track.batch.is_donated() { 0 } else { Int(track.unused) })
}

fn gifts_expired(tracks: [Track]) -> Int {
  tracks.sum(track => if track.expires_in_forecast() { unused_gift(track) } else { 0 })
}

fn gifts_left_over(tracks: [Track]) -> Int {
  tracks.sum(track => if track.expires_in_forecast() { 0 } else { unused_gift(track) })
}

fn unused_gift(track: Track) -> Int {
  if track.batch.is_donated() { track.unused } else { 0 }
}

spec fn gifts_used(tracks: [Track]) -> Int {
  tracks.sum(track => if track.batch.is_donated() { track.used.sum() } else { 0 })
}

spec fn own_units(batch: Batch) -> Int {
  if batch.is_donated() { 0 } else { batch.units() }
}

spec fn gift_units(batch: Batch) -> Int {
  if batch.is_donated() { batch.units() } else { 0 }
}

// Both the donor's units and the ministry's are all accounted for.
proof fn books_balance(forecast: Forecast) {
  spec tracks = forecast.tracks
  claim given(forecast) == gifts_used(tracks) + gifts_expired(tracks) + gifts_left_over(tracks)
  claim gifts_used(tracks) + forecast.stock.sum(own_units) - own_unused(tracks)
    == forecast.needed.sum() - forecast.unmet.sum()

  tracks_balance(tracks)
  batches = tracks.map(track => track.batch)
  permutation_sum(batches, forecast.stock + forecast.gifts, own_units)
  permutation_sum(batches, forecast.stock + forecast.gifts, gift_units)
  prove forecast.stock.sum(gift_units) == 0 and forecast.gifts.sum(own_units) == 0
  prove given(forecast) == forecast.gifts.sum(gift_units)
  prove given(forecast) == tracks.sum(track => gift_units(track.batch))
  prove forecast.stock.sum(own_units) == tracks.sum(track => own_units(track.batch))
}

proof fn tracks_balance(tracks: [Track]) {
  claim tracks.sum(track => gift_units(track.batch))
    == gifts_used(tracks) + gifts_expired(tracks) + gifts_left_over(tracks)
  claim tracks.sum(track => own_units(track.batch)) + gifts_used(tracks)
    == tracks.sum(track => track.used.sum()) + own_unused(tracks)

  if tracks.size > 0 { tracks_balance(tracks[..tracks.size - 1]) }
}
