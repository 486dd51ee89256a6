// Short ways to write the batches that the rules' tests use.
import ./batch { Batch, Cartons, Day, Packing }

// Ten units to a carton, which takes one liter of the main store.
pub const tens = Packing { pack_size: 10, liters: 1, store: :main }

pub fn own(cartons: Cartons, arrives: Day, expires: Day) -> Batch {
  Batch { source: :ministry, packing: tens, cartons, arrives, expires }
}

pub fn gift(cartons: Cartons, arrives: Day, expires: Day, lot: Int = 1) -> Batch {
  Batch { source: :lot(lot), packing: tens, cartons, arrives, expires }
}
