// A batch is some identical cartons that arrive together and expire together.
import ./catalog { Store }

// These are far more than the stockpile could take, and keep a count of units within 32 bits.
pub const max_cartons = 50_000
pub const max_pack_size = 20_000
pub const max_carton_liters = 2_000

pub type Cartons = Int where 0 <= it <= max_cartons
pub type PackSize = Int where 1 <= it <= max_pack_size
pub type CartonLiters = Int where 1 <= it <= max_carton_liters

// A number of single gloves, dressings or kits.
pub type Units = Int where 0 <= it <= max_cartons * max_pack_size

// Days are counted from the start of the forecast, which is day 0.
pub type Day = Int where -4_000_000 <= it <= 4_000_000

// A batch is the ministry's own, or else comes from the donor's lot that has this id.
pub type Source = ministry | lot(Int)

pub data Packing { pack_size: PackSize, liters: CartonLiters, store: Store }

// It can be used on the day that it arrives, on the day that it expires, and in between.
pub data Batch { source: Source, packing: Packing, cartons: Cartons, arrives: Day, expires: Day }

pub fn Batch.units(self) -> Units { @cartons * @packing.pack_size }

pub fn Batch.is_donated(self) -> Bool { @source is not :ministry }

// The shelf space that some units take up. A carton that's been opened still takes up all of its.
pub fn Packing.liters_for(self, units: Units) -> Size {
  claim result % @liters == 0
  claim result / @liters * @pack_size >= units
  claim (result / @liters - 1) * @pack_size < units

  units.ceil_div(@pack_size) * @liters
}

test "an opened carton takes as much space as a full one" {
  packing = Packing { pack_size: 10, liters: 7, store: :main }
  expect packing.liters_for(0) == 0
  expect packing.liters_for(1) == 7
  expect packing.liters_for(10) == 7
  expect packing.liters_for(11) == 14
}
