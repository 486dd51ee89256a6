// Plays the use of one supply forward, a day at a time, with the earliest expiry used first.
import ./batch { Batch, Units }
import ./queue
import ./track { Track }

// `stock` is the ministry's own, and `gifts` are donated. `needed` has the ministry's use for each
// day, and `unmet` has the part of it that there's nothing on the shelf for.
pub type Forecast {
  pub readonly stock: List<Batch>,
  pub readonly gifts: List<Batch>,
  pub readonly needed: List<Units>,
  pub readonly tracks: List<Track>,
  pub readonly unmet: List<Units>,
}
  claim every batch in @stock { not batch.is_donated() }
  claim every batch in @gifts { batch.is_donated() }
  // Every batch is followed, once, over every day.
  claim is_permutation(@tracks.map(track => track.batch), @stock + @gifts)
  claim @tracks.map(track => track.batch) == queue.in_order(@stock + @gifts)
  claim @unmet.size == @needed.size
  claim every track in @tracks { track.used.size == @needed.size }
  // No more is used than is needed, and a need only goes unmet once the shelves are empty.
  claim every day in 0..@needed.size { used_on(@tracks, day) + @unmet[day] == @needed[day] }
  claim @tracks.sum(track => track.used.sum()) + @unmet.sum() == @needed.sum()
  claim every day in 0..@needed.size {
    every track in @tracks { @unmet[day] == 0 or is_emptied(track, day) }
  }
  // A batch is only used once all that expire before it are empty.
  claim every day in 0..@needed.size {
    every later in @tracks {
      every sooner in @tracks {
        if later.used[day] > 0 and sooner.batch.expires < later.batch.expires {
          is_emptied(sooner, day)
        }
      }
    }
  }
  // When expiry dates tie, a gift is only used once the ministry's own batch is empty.
  claim every day in 0..@needed.size {
    every gift in @tracks {
      every own in @tracks {
        if gift.used[day] > 0
            and gift.batch.source is :lot(_)
            and own.batch.source is :ministry
            and own.batch.expires == gift.batch.expires {
          is_emptied(own, day)
        }
      }
    }
  }

spec fn used_on(tracks: [Track], day: Int) -> Int {
  tracks.sum(track => track.used.get(day) else 0)
}

spec fn is_emptied(track: Track, day: Int) -> Bool { track.used.get(day) == track.held.get(day) }

// A batch never has to give way to one that expires later. So each can be drawn down over all the
// days in turn, which comes to the same as choosing among them on each day.
pub fn Forecast.play(stock: [Batch], gifts: [Batch], needed: [Units]) -> Forecast {
  require stock.all(batch => not batch.is_donated()) and gifts.all(batch => batch.is_donated())
  claim result.stock == stock and result.gifts == gifts and result.needed == needed

  var tracks = List<Track>(), unmet: List<Units> = needed
  for batch in queue.line_up(stock + gifts) { tracks.push(Track.draw_down(batch, edit unmet)) }

  Forecast { stock, gifts, needed, tracks, unmet }
}

// The same stock and the same need, with these gifts in place of any others.
pub fn Forecast.with_gifts(self, gifts: [Batch]) -> Forecast {
  Forecast.play(@stock, gifts, @needed)
}

pub fn Forecast.days(self) -> Size { @needed.size }

pub fn Forecast.shortage(self) -> Int { @unmet.sum(units => Int(units)) }
