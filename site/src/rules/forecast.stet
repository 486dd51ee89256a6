// Plays the use of one supply forward, a day at a time, with the earliest expiry used first.
import ./batch { Batch, Units }
import ./formula
import ./queue
import ./track { Track }

// `stock` is the ministry's own, and `gifts` are donated. `needed` has the ministry's use for each
// day, and `unmet` has the part of it that there's nothing on the shelf for.
pub type Forecast {
  pub readonly stock: List<Batch>,
  pub readonly gifts: List<Batch>,
  pub readonly needed: List<Units>,
  pub readonly tracks: List<Track>,
  pub readonly unmet: List<Units>,
}
  claim every batch in @stock { not batch.is_donated() }
  claim every batch in @gifts { batch.is_donated() }
  // Every batch is followed, once, over every day.
  claim is_permutation(@tracks.map(track => track.batch), @stock + @gifts)
  claim @tracks.map(track => track.batch) == queue.in_order(@stock + @gifts)
  claim @unmet.size == @needed.size
  claim every track in @tracks { track.used.size == @needed.size }
  // No more is used than is needed, and a need only goes unmet once the shelves are empty.
  claim every day in 0..@needed.size { used_on(@tracks, day) + @unmet[day] == @needed[day] }
  claim @tracks.sum(track => track.used.sum()) + @unmet.sum() == @needed.sum()
  claim every day in 0..@needed.size {
    every track in @tracks { @unmet[day] == 0 or is_emptied(track, day) }
  }
  // A batch is only used once all that expire before it are empty.
  claim every day in 0..@needed.size {
    every later in @tracks {
      every sooner in @tracks {
        if later.used[day] > 0 and sooner.batch.expires < later.batch.expires {
          is_emptied(sooner, day)
        }
      }
    }
  }
  // When expiry dates tie, a gift is only used once the ministry's own batch is empty.
  claim every day in 0..@needed.size {
    every gift in @tracks {
      every own in @tracks {
        if gift.used[day] > 0
            and gift.batch.source is :lot(_)
            and own.batch.source is :ministry
            and own.batch.expires == gift.batch.expires {
          is_emptied(own, day)
        }
      }
    }
  }
  // The formulas give the same figures.
  claim follows_formula(@tracks, @needed)
  claim @unmet.sum() == formula.unmet_before(batches_of(@tracks), @needed, @needed.size)

pub spec fn follows_formula(tracks: [Track], needed: [Units]) -> Bool {
  opaque

  tracks.size == 0
    or (follows_formula(tracks[..tracks.size - 1], needed)
      and is_drawn_after(batches_of(tracks[..tracks.size - 1]), tracks[tracks.size - 1], needed))
}

pub spec fn is_drawn_after(ahead: [Batch], track: Track, needed: [Units]) -> Bool {
  opaque

  track.used.size == needed.size and every day in 0..=needed.size {
    track.used[..day].sum() == formula.used_before(ahead, track.batch, needed, day)
  }
}

pub spec fn batches_of(tracks: [Track]) -> [Batch] { tracks.map(track => track.batch) }

spec fn leaves(queue: [Batch], needed: [Units], unmet: [Units]) -> Bool {
  opaque

  unmet.size == needed.size and every day in 0..=needed.size {
    unmet[..day].sum() == formula.unmet_before(queue, needed, day)
  }
}

spec fn used_on(tracks: [Track], day: Int) -> Int {
  tracks.sum(track => track.used.get(day) else 0)
}

spec fn is_emptied(track: Track, day: Int) -> Bool { track.used.get(day) == track.held.get(day) }

// A batch never has to give way to one that expires later. So each can be drawn down over all the
// days in turn, which comes to the same as choosing among them on each day.
pub fn Forecast.play(stock: [Batch], gifts: [Batch], needed: [Units]) -> Forecast {
  require stock.all(batch => not batch.is_donated()) and gifts.all(batch => batch.is_donated())
  claim result.stock == stock and result.gifts == gifts and result.needed == needed

  var tracks = List<Track>(), unmet: List<Units> = needed
  for batch in queue.line_up(stock + gifts) {
    invariant follows_formula(tracks, needed) and leaves(batches_of(tracks), needed, unmet)

    spec before = unmet
    track = Track.draw_down(batch, edit unmet)
    proof draws_by_formula(batches_of(tracks), needed, track, before, unmet)
    tracks.push(track)
  }

  Forecast { stock, gifts, needed, tracks, unmet }
}

// The same stock and the same need, with these gifts in place of any others.
pub fn Forecast.with_gifts(self, gifts: [Batch]) -> Forecast {
  Forecast.play(@stock, gifts, @needed)
}

pub fn Forecast.days(self) -> Size { @needed.size }

pub fn Forecast.shortage(self) -> Int { @unmet.sum(units => Int(units)) }

proof fn draws_by_formula(
  ahead: [Batch],
  needed: [Units],
  track: Track,
  before: [Units],
  after: [Units],
) {
  require leaves(ahead, needed, before) and track.is_drawn_from(before, after)
  claim is_drawn_after(ahead, track, needed) and leaves(ahead + [track.batch], needed, after)

  prove every day in 0..=needed.size {
    track.used[..day].sum() == formula.used_before(ahead, track.batch, needed, day)
      and after[..day].sum() == formula.unmet_before(ahead + [track.batch], needed, day)
  } by {
    // This is where the days are added up into runs.
    track.adds_up(before, after, day)
    formula.starts_at_zero(ahead, needed, track.batch.arrives)
  }
}
