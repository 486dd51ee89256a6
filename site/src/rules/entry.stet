// A lot while it's being typed, when any part of it may be missing or wrong.
import time { Date }
import unicode
import ./batch { CartonLiters, Cartons, PackSize, Packing }
import ./calendar { Calendar }
import ./catalog { Store, Supply }
import ./lot { Lot, Timing }
import ./ministry

// The parts of a lot's packing, which start as the supply's usual ones.
pub type Part = pack_size | liters | store

// `entered` has the parts that are the donor's own, even if they happen to be the usual.
pub data Entry {
  supply: Supply,
  code: Text = "",
  cartons: Int? = none,
  pack_size: Int?,
  liters: Int?,
  store: Store,
  arrives: Date? = none,
  expires: Date? = none,
  timing: Timing = :can_wait,
  entered: Set<Part> = Set(),
}

pub type Field = cartons | pack_size | liters | expires | arrives

pub data Problem { field: Field, message: Text }

pub fn Entry.blank(supply: Supply) -> Entry {
  usual = ministry.usual_packing(supply)
  Entry { supply, pack_size: usual.pack_size, liters: usual.liters, store: usual.store }
}

pub fn Entry.of(lot: Lot) -> Entry {
  claim result.describes(lot) and result.code == lot.code

  Entry {
    supply: lot.supply,
    code: lot.code,
    cartons: lot.cartons,
    pack_size: lot.packing.pack_size,
    liters: lot.packing.liters,
    store: lot.packing.store,
    arrives: lot.arrives,
    expires: lot.expires,
    timing: lot.timing,
    entered: Set.of(Part.all),
  }
}

// What the donor entered stays, and the rest becomes the new supply's usual packing.
pub fn Entry.change_supply(edit self, supply: Supply) {
  usual = ministry.usual_packing(supply)
  if not @entered.has(:pack_size) { @pack_size = usual.pack_size }
  if not @entered.has(:liters) { @liters = usual.liters }
  if not @entered.has(:store) { @store = usual.store }
  @supply = supply
}

// Returns none exactly when there are problems.
pub fn Entry.lot(self, id: Int, calendar: Calendar) -> Lot? {
  claim (result is not none) == @is_sound(calendar)
  claim (result is none) == not @problems(calendar).is_empty()

  // The lot is just what was typed.
  claim if result is some(lot) {
    @describes(lot) and lot.id == id and lot.code == unicode.trim(@code)
  }

  // The form never takes a lot that would then be left out of the advice.
  claim if result is some(lot) { lot.pledge(calendar) is not none }

  if not @problems(calendar).is_empty() { return none }

  Lot {
    id,
    supply: @supply,
    code: unicode.trim(@code),
    packing: Packing {
      pack_size: PackSize(try @pack_size),
      liters: CartonLiters(try @liters),
      store: @store,
    },
    cartons: Cartons(try @cartons),
    arrives: try @arrives,
    expires: try @expires,
    timing: @timing,
  }
}

spec fn Entry.describes(self, lot: Lot) -> Bool {
  (@supply, @store, @timing) == (lot.supply, lot.packing.store, lot.timing)
    and @cartons == some(Int(lot.cartons))
    and @pack_size == some(Int(lot.packing.pack_size))
    and @liters == some(Int(lot.packing.liters))
    and @arrives == some(lot.arrives)
    and @expires == some(lot.expires)
}

spec fn Entry.is_sound(self, calendar: Calendar) -> Bool {
  (@cartons is some(cartons) and 1 <= cartons <= 50_000)
    and (@pack_size is some(pack_size) and 1 <= pack_size <= 20_000)
    and (@liters is some(liters) and 1 <= liters <= 2_000)
    and (@arrives is some(arrives)
      and @expires is some(expires)
      and calendar.today <= arrives <= expires
      and arrives <= calendar.last_date())
}

// They're in the order of the form's fields.
pub fn Entry.problems(self, calendar: Calendar) -> List<Problem> {
  Field.all.filter_map(field => Problem { field, message: try @problem_with(field, calendar) })
}

pub fn Entry.problem_with(self, field: Field, calendar: Calendar) -> Text? {
  match field {
    :cartons => count_problem(@cartons, batch.max_cartons)
    :pack_size => count_problem(@pack_size, batch.max_pack_size)
    :liters => count_problem(@liters, batch.max_carton_liters)
    :expires => @expiry_problem(calendar)
    :arrives => @arrival_problem(calendar)
  }
}

fn count_problem(count: Int?, most: Int) -> Text? {
  if count is some(number) and 1 <= number <= most { return none }
  "Enter a whole number from 1 to {most.with_commas()}."
}

fn Entry.expiry_problem(self, calendar: Calendar) -> Text? {
  expires = @expires else return "Enter the expiry date."
  if expires < calendar.today { return "This lot has already expired." }
  if @arrives is some(arrives) and expires < arrives { return "It would expire before it arrives." }
  none
}

fn Entry.arrival_problem(self, calendar: Calendar) -> Text? {
  arrives = @arrives else return "Enter the arrival date."
  if arrives < calendar.today { return "That date has passed." }
  if arrives > calendar.last_date() { return "The ministry only plans two years ahead." }
  none
}
