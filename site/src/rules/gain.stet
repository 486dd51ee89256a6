// What a donation is worth: how much of it meets a need that would otherwise have gone unmet.
import ./batch { Batch, Units }
import ./forecast { Forecast, batches_of, follows_formula, is_drawn_after }
import ./formula
import ./queue
import ./track { Track }

part gain_proofs

// Where each unit of a donation ends up.
// - `displacing` is used, but only in place of the ministry's own stock, which expires instead.
// - `expired` passes its expiry date on the shelf.
// - `left_over` is still in date, and still unused, when the forecast ends.
pub data Fate { gained: Int = 0, displacing: Int = 0, expired: Int = 0, left_over: Int = 0 }

pub fn Fate.total(self) -> Int { @gained + @displacing + @expired + @left_over }

// For claims about all four of a fate's fields.
pub spec type Share = gained | displacing | expired | left_over

pub spec fn Fate.share(self, share: Share) -> Int {
  match share {
    :gained => @gained
    :displacing => @displacing
    :expired => @expired
    :left_over => @left_over
  }
}

pub spec fn Fate.accounts_for(self, units: Int) -> Bool {
  @gained + @displacing + @expired + @left_over == units
    and @gained >= 0
    and @displacing >= 0
    and @expired >= 0
    and @left_over >= 0
}

// What a share should come to, for the gifts that `after` has beyond those in `before`.
pub spec fn change_in(share: Share, before: Forecast, after: Forecast) -> Int {
  match share {
    :gained => before.unmet.sum() - after.unmet.sum()
    :displacing => lost(after.tracks, :own_stock) - lost(before.tracks, :own_stock)
    :expired => lost(after.tracks, :expired_gift) - lost(before.tracks, :expired_gift)
    :left_over => lost(after.tracks, :left_over_gift) - lost(before.tracks, :left_over_gift)
  }
}

// The fate of the gifts that `after` has beyond those in `before`.
pub fn fate_of_gifts(before: Forecast, after: Forecast) -> Fate {
  spec is_same_ministry = before.stock == after.stock and before.needed == after.needed
  spec pushed_into_waste = lost(after.tracks, :own_stock) - lost(before.tracks, :own_stock)

  // Every unit is accounted for.
  claim result.gained + result.displacing + result.expired + result.left_over
    == units_in(after.gifts) - units_in(before.gifts)

  // What's used only counts once the stock that it pushes into waste has been taken off.
  claim result.gained == gifts_used(after.tracks) - gifts_used(before.tracks) - pushed_into_waste

  // So the gain is exactly the fall in the ministry's shortage.
  claim if is_same_ministry { result.gained == before.unmet.sum() - after.unmet.sum() }
  claim if is_same_ministry {
    every share: Share { result.share(share) == change_in(share, before, after) }
  }

  // More gifts never make any share negative.
  claim if is_same_ministry and before.gifts.is_prefix_of(after.gifts) {
    result.accounts_for(units_in(after.gifts) - units_in(before.gifts))
  }

  proof if is_same_ministry and before.gifts.is_prefix_of(after.gifts) { more_gifts(before, after) }
  proof books_balance(before)
  proof books_balance(after)

  given =
    after.gifts.sum(batch => Int(batch.units())) - before.gifts.sum(batch => Int(batch.units()))
  displacing = count_lost(after, :own_stock) - count_lost(before, :own_stock)
  expired = count_lost(after, :expired_gift) - count_lost(before, :expired_gift)
  left_over = count_lost(after, :left_over_gift) - count_lost(before, :left_over_gift)
  Fate { gained: given - displacing - expired - left_over, displacing, expired, left_over }
}

// The kinds of unit that are never used.
pub type Loss = own_stock | expired_gift | left_over_gift

fn loss_of(track: Track) -> Loss {
  if not track.batch.is_donated() { return :own_stock }
  if track.expires_in_forecast() { :expired_gift } else { :left_over_gift }
}

pub fn count_lost(forecast: Forecast, loss: Loss) -> Int {
  claim result == lost(forecast.tracks, loss)

  forecast.tracks.sum(track => if loss_of(track) == loss { Int(track.unused) } else { 0 })
}

pub spec fn lost(tracks: [Track], loss: Loss) -> Int {
  tracks.sum(track => if loss_of(track) == loss { Int(track.unused) } else { 0 })
}

spec fn gifts_used(tracks: [Track]) -> Int {
  tracks.sum(track => if track.batch.is_donated() { track.used.sum() } else { 0 })
}

pub spec fn units_in(batches: [Batch]) -> Int { batches.sum(batch => Int(batch.units())) }
