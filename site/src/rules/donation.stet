// All that the donor has entered, which is what the browser saves.
import json { Json }
import ./calendar { Calendar }
import ./example
import ./lot { Lot }
import ./margins { Margins }
import ./schedule { DeliveryLimit }

// The advice is worked out again at each change, and with more lots than this that gets slow.
pub const max_lots = 20

pub type Donation {
  pub readonly lots: List<Lot> = [],
  pub readonly next_id: Int = 1,
  pub delivery_limit: DeliveryLimit = 2,
  pub margins: Margins = Margins {},
  pub donor: Text = "",
  pub contact: Text = "",
}
  claim @lots.size <= max_lots
  // No two lots share an id, which is how advice finds its lot.
  claim every lot in @lots { lot.id < @next_id }
  // allow(slow-guard): the first claim keeps the list short.
  claim every later in 0..@lots.size {
    every earlier in 0..later { @lots[earlier].id != @lots[later].id }
  }

// Older saved offers still have a flag, `is_example`, that example.stet has replaced. Naming it
// here says that it's skipped on purpose, and keeps a new field from reusing the name.
pub Donation is Json { removed = ["is_example"] }

pub data TooManyLots {}

pub fn Donation.empty() -> Donation { Donation {} }

pub fn Donation.example(calendar: Calendar) -> Donation {
  var donation = Donation.empty()
  donation.add(example.lots(calendar)) catch _ { panic("the example is small") }
  donation
}

// Adds all of these lots, each under a new id, or else none of them.
pub fn Donation.add(edit self, lots: [Lot]) {
  claim fails == (old @lots.size + lots.size > max_lots)
  claim @lots.size == old @lots.size + if succeeds { lots.size } else { 0 }
  claim (old @lots).is_prefix_of(@lots)
  claim if succeeds {
    every at, lot in lots {
      @lots[old @lots.size + at] == Lot { ..lot, id: Int(old @next_id + at) }
    }
  }

  if @lots.size + lots.size > max_lots { fail TooManyLots {} }
  for lot in lots {
    @lots.push(Lot { ..lot, id: @next_id })
    @next_id += 1
  }
}

// Replaces the lot that has this id, or puts it back if another tab has removed it. A lot whose id
// was never given out is added.
pub fn Donation.put(edit self, lot: Lot) {
  spec is_there = (old @lots).any(other => other.id == lot.id)

  // No other lot is lost or changed.
  claim every other in old @lots { other.id == lot.id or @lots.has(other) }
  claim fails == (not is_there and old @lots.size == max_lots)
  claim @lots.size == old @lots.size + if is_there or fails { 0 } else { 1 }

  // A lot keeps its id for good, so it's never in the offer twice.
  claim if succeeds {
    if is_there or 1 <= lot.id < old @next_id {
      @lots.has(lot)
    } else {
      @lots == old @lots + [Lot { ..lot, id: old @next_id }]
    }
  }

  if @lots.find_where(other => other.id == lot.id) is some(at) {
    @lots[at] = lot
  } else if 1 <= lot.id < @next_id {
    @restore([lot])
  } else {
    @add([lot])
  }
}

// Returns the lots that were removed.
pub fn Donation.remove(edit self, ids: [Int]) -> List<Lot> {
  claim result == (old @lots).filter(lot => ids.has(lot.id))
  claim @lots == (old @lots).filter(lot => not ids.has(lot.id))

  removed = @lots.filter(lot => ids.has(lot.id))
  @lots.retain(lot => not ids.has(lot.id))
  removed
}

// Puts removed lots back where they were. Ids are given out in order, so that's by their ids.
pub fn Donation.restore(edit self, lots: [Lot]) {
  // Undo never loses or overwrites a lot that's been saved since.
  claim every lot in old @lots { @lots.has(lot) }
  claim every lot in @lots { (old @lots).has(lot) or lots.has(lot) }

  // Lots that are already back need no room.
  spec gone = lots.count(lot => not (old @lots).any(it => it.id == lot.id))
  claim fails == (old @lots.size + gone > max_lots)
  claim if fails { @lots == old @lots } else { @lots.size <= old @lots.size + gone }
  claim if succeeds {
    every lot in lots { lot.id >= @next_id or @lots.any(it => it.id == lot.id) }
  }

  missing = lots.filter(lot => not @lots.any(other => other.id == lot.id))
  if @lots.size + missing.size > max_lots { fail TooManyLots {} }
  for lot in missing {
    if lot.id < @next_id and not @lots.any(other => other.id == lot.id) { @lots.push(lot) }
  }

  @lots.sort_by(lot => lot.id)
}
