// How much slower than the ministry's forecast the donor allows use to be.
import json { Json }
import ./catalog { Supply }

// A percentage of each month's use.
pub type Margin = Int where 0 <= it <= 50 and it % 10 == 0

pub const choices: List<Margin> = [0, 10, 20, 30, 40, 50]

// `own` has the supplies that were given a margin of their own. The rest follow the offer's.
pub data Margins { offer: Margin = 0, own: Map<Supply, Margin> = Map() }
pub Margins is Json

pub fn Margins.of(self, supply: Supply) -> Margin { @own.get(supply) else @offer }

// The offer's margin counts for nothing if every supply has set its own to 0.
pub fn Margins.slow_any_use(self) -> Bool {
  claim result == any supply: Supply { @of(supply) > 0 }

  Supply.all.any(supply => @of(supply) > 0)
}

pub fn Margins.differing(self) -> List<Supply> {
  claim every supply: Supply { result.has(supply) == (@of(supply) != @offer) }

  Supply.all.filter(supply => @of(supply) != @offer)
}

// With none, the supply goes back to following the offer.
pub fn Margins.set_own(edit self, supply: Supply, margin: Margin?) {
  claim @offer == old @offer and @own.get(supply) == margin
  claim every other: Supply { other == supply or @own.get(other) == (old @own).get(other) }

  if margin is some(own) { @own[supply] = own } else { _ = @own.swap_remove(supply) }
}
