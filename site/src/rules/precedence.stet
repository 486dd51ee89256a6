// Which lot gets the first call on the need and the space. Nothing else decides that: the search
// takes the lots in this order, and settles each of its ties by it. So the order in which they were
// typed can't matter.
import time { Date }
import ./batch { Day }
import ./calendar { Calendar }
import ./lot { Lot }

part precedence_proofs

// These are compared from the top, and the lower goes first. Between them they have all of a lot's
// details.
data Rank {
  expires: Date,
  can_move: Bool,
  proposed: Day,
  timing: Int,
  supply: Int,
  minus_cartons: Int,
  minus_pack_size: Int,
  liters: Int,
  store: Int,
  typed: Date,
}

Rank is Ordered

fn rank(lot: Lot, calendar: Calendar) -> Rank {
  Rank {
    expires: lot.expires,
    can_move: lot.timing != :fixed,
    proposed: lot.proposed_day(calendar),
    timing: Int(lot.timing),
    supply: Int(lot.supply),
    minus_cartons: -Int(lot.cartons),
    minus_pack_size: -Int(lot.packing.pack_size),
    liters: lot.packing.liters,
    store: Int(lot.packing.store),
    typed: lot.arrives,
  }
}

pub fn in_order(lots: [Lot], calendar: Calendar) -> List<Lot> {
  claim is_permutation(result, lots)
  claim every at in 1..result.size { not goes_before(result[at], result[at - 1], calendar) }
  claim is_ranked(result, calendar)

  lots.sorted_by(lot => rank(lot, calendar))
}

// The lot that expires first does, then one that can't move, and then the one that's proposed
// earlier.
pub spec fn goes_before(a: Lot, b: Lot, calendar: Calendar) -> Bool {
  if a.expires != b.expires { return a.expires < b.expires }
  if (a.timing == :fixed) != (b.timing == :fixed) { return a.timing == :fixed }
  a.day_weighed_for(calendar) < b.day_weighed_for(calendar)
}
