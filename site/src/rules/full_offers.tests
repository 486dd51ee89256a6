// Offers of twenty lots to the made-up ministry, drawn so that they compete for its need and space.
import random { Rng }
import time { Date }
import ./assessment { Assessment }
import ./batch { Packing }
import ./catalog { Store, Supply }
import ./donation { max_lots }
import ./fixtures { january, weigh }
import ./lot { Lot, Timing }
import ./margins { Margin, Margins }
import ./ministry

// - `usual` lots are packed like the ministry's own.
// - `tiny` ones have thousands of small cartons, which makes each search for a count long.
// - `one_supply` puts them all in one forecast, which makes each trial slow.
// - `one_store` has every supply crowd the cold room, which makes lots move for each other.
// - `restless` ones are far too big, and free to move, which makes every move worth trying.
// - `short_dated` ones are small cartons of one supply, free to move, which make way for waste.
pub type Style = usual | tiny | one_supply | one_store | restless | short_dated

pub fn draw_offer(style: Style, seed: u64) -> List<Lot> {
  var rng = random.new(seed)
  List.filled_by(max_lots, at => draw_lot(edit rng, style, at + 1))
}

fn draw_lot(edit rng: Rng, style: Style, id: Int) -> Lot {
  supply: Supply = if style is :one_supply | :short_dated {
    :gloves
  } else {
    Supply.all[rng.below(Supply.all.size)]
  }

  usual = ministry.usual_packing(supply)
  (packing, most_cartons) = match style {
    :usual => (usual, 400)
    :tiny => (Packing { ..usual, pack_size: 1 + rng.below(3), liters: 1 }, 50_000)
    :one_supply => (
      Packing {
        pack_size: 1 + rng.below(50),
        liters: 1 + rng.below(3),
        store: draw_store(edit rng),
      },
      20_000,
    )
    :one_store =>
      (Packing { pack_size: 1 + rng.below(50), liters: 1 + rng.below(3), store: :cold }, 1_000)
    :restless => (Packing { pack_size: 1 + rng.below(3), liters: 1, store: :cold }, 50_000)
    :short_dated =>
      (Packing { pack_size: 1 + rng.below(8), liters: 1, store: draw_store(edit rng) }, 50_000)
  }

  arrives = days_after(january().today, rng.below(400))
  lot = Lot {
    id,
    supply,
    code: "L-{id}",
    packing,
    cartons: 1 + rng.below(most_cartons),
    arrives,
    expires: days_after(arrives, rng.below(700)),
    timing: Timing.all[rng.below(Timing.all.size)],
  }

  match style {
    :restless => Lot { ..lot, expires: days_after(lot.expires, 300), timing: :flexible }
    :short_dated => Lot { ..lot, expires: days_after(arrives, rng.below(300)), timing: :flexible }
    else => lot
  }
}

fn draw_store(edit rng: Rng) -> Store { Store.all[rng.below(Store.all.size)] }

fn days_after(date: Date, days: Int) -> Date { date.plus_days(days) else panic("that's a date") }

// Of each style's first 300 seeds, this is the slowest to weigh that has a lot split in three.
table slowest_seed(style: Style) -> u64 {
  :usual       => 87
  :tiny        => 165
  :one_supply  => 203
  :one_store   => 293
  :restless    => 207
  :short_dated => 12
}

// test/work.mjs and test/browser_time.mjs hold these to their limits.
pub fn slowest_offer(style: Style) -> List<Lot> { draw_offer(style, slowest_seed(style)) }

// Of the same seeds, this is the one whose first five lots are the slowest to weigh.
table slowest_short_seed(style: Style) -> u64 {
  :usual       => 46
  :tiny        => 234
  :one_supply  => 285
  :one_store   => 244
  :restless    => 118
  :short_dated => 13
}

pub fn slowest_short_offer(style: Style) -> List<Lot> {
  draw_offer(style, slowest_short_seed(style))[..5]
}

// With a margin the page searches twice, to say what the margin costs.
pub fn weigh_with_margin(lots: [Lot], margin: Margin) -> Assessment {
  _ = weigh(lots, limit: 3)
  weigh(lots, limit: 3, margins: Margins { offer: margin })
}

// If a change to the drawing made these easy, the limits on their time would mean nothing.
test "the slowest offers have lots that are cut, split and moved for others" {
  style = each(Style.all)
  advice = weigh(slowest_offer(style), limit: 3).advice
  expect advice.size == 20 and advice.any(it => it.obstacle is not none)
  expect advice.any(it => it.schedule.deliveries.size == 3)
  if style is :one_store | :short_dated { expect advice.any(it => not it.makes_way_for.is_empty()) }
}
