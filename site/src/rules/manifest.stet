// The final offer's facts: what to deliver and what that adds, and the deliveries as a CSV file.
import csv
import fields { Fields }
import time { Date }
import ./assessment { Advice, Assessment }
import ./calendar { Calendar }
import ./catalog { Supply }
import ./lot { Lot }
import ./plan { Plan }
import ./schedule { Schedule, cartons_in }

// One row of the final offer. `typed` is the arrival date that the donor entered for its lot, even
// if that has passed.
pub data Shipment {
  lot_id: Int,
  title: Text,
  date: Date,
  typed: Date,
  supply: Supply,
  code: Text,
  cartons: Int,
  pack_size: Int,
  units: Int,
  storage: Text,
  expires: Date,
}

pub Shipment is Fields

// Every recommended delivery, with the earliest first. Those of one day are in the donor's order,
// which is that of their lots' ids.
pub fn shipments(assessment: Assessment) -> List<Shipment> {
  spec calendar = assessment.calendar

  // Each of the plan's deliveries is listed once, and nothing else is.
  claim is_permutation(
    result.map(shipment => shipment.in_days(calendar)),
    assessment.plan.schedules.flat_map(listed),
  )
  claim every at in 1..result.size { result[at - 1].date <= result[at].date }

  // Each row is true to its lot, and has a date that the donor can make.
  claim every shipment in result {
    any advice in assessment.advice { shipment.is_from(advice.lot, calendar.today) }
  }

  // The ministry is never sent anything that has already expired.
  claim every shipment in result { shipment.date <= shipment.expires }

  // No row is on a Saturday or a Sunday, unless that's the very date that the donor typed.
  claim every shipment in result {
    shipment.date.weekday() <= 5 or shipment.date == shipment.typed
  }

  // The rows add up to the page's total, and their units to the fall in each supply's shortage at
  // the ministry's forecast.
  claim result.sum(shipment => shipment.cartons) == assessment.cartons_useful()
  claim every supply: Supply {
    units_of(result, supply)
      == assessment.at_forecast.baseline.forecast(supply).unmet.sum()
        - assessment.at_forecast.outcome.forecast(supply).unmet.sum()
  }

  var found = List<Shipment>()
  proof plan.arrives_in_time(assessment.plan)
  for at, advice in assessment.advice {
    spec done = assessment.plan.schedules[..at]

    invariant found.map(shipment => shipment.in_days(calendar)) == done.flat_map(listed)
    invariant every shipment in found { shipment.date <= shipment.expires }
    invariant every shipment in found {
      shipment.date.weekday() <= 5 or shipment.date == shipment.typed
    }

    invariant found.sum(shipment => shipment.cartons)
      == done.sum(schedule => cartons_in(schedule.deliveries))
    invariant every supply: Supply {
      units_of(found, supply) == done.sum(schedule => schedule.units_of(supply))
    }

    prove advice.schedule == assessment.plan.schedules[at]
    found += shipments_of(advice, assessment.calendar)
  }

  prove every supply: Supply {
    units_of(found, supply)
      == assessment.at_forecast.baseline.forecast(supply).unmet.sum()
        - assessment.at_forecast.outcome.forecast(supply).unmet.sum()
  } by {
    plan.every_unit_helps(assessment.at_forecast, supply)
    schedule.units_brought(assessment.plan.schedules, supply)
  }

  found.sorted_by(shipment => (shipment.date, shipment.lot_id))
}

spec fn Shipment.in_days(self, calendar: Calendar) -> (Int, Int, Int) {
  (@lot_id, calendar.day(@date), @cartons)
}

spec fn listed(schedule: Schedule) -> [(Int, Int, Int)] {
  schedule.deliveries.map(
    delivery => (schedule.pledge.lot, Int(delivery.day), Int(delivery.cartons))
  )
}

spec fn units_of(shipments: [Shipment], supply: Supply) -> Int {
  shipments.sum(shipment => if shipment.supply == supply { shipment.units } else { 0 })
}

spec fn Shipment.is_from(self, lot: Lot, today: Date) -> Bool {
  (@lot_id, @supply, @typed, @expires) == (lot.id, lot.supply, lot.arrives, lot.expires)
    and @title == lot.title()
    and @code == lot.code
    and @storage == lot.packing.store.condition
    and @pack_size == lot.packing.pack_size
    and 1 <= @cartons <= lot.cartons
    and @units == @cartons * @pack_size
    and lot.can_come_on(@date, today)
}

fn shipments_of(advice: Advice, calendar: Calendar) -> List<Shipment> {
  proved require advice.lot.is_pledged_as(advice.schedule.pledge, calendar)
  proved require every delivery in advice.schedule.deliveries {
    delivery.day <= advice.schedule.pledge.expires
      and advice.lot.suits_carrier(delivery.day, calendar)
  }

  claim result.map(shipment => shipment.in_days(calendar)) == listed(advice.schedule)
  claim every shipment in result { shipment.is_from(advice.lot, calendar.today) }
  claim every shipment in result { shipment.date <= shipment.expires }
  claim every shipment in result {
    shipment.date.weekday() <= 5 or shipment.date == shipment.typed
  }

  claim result.sum(shipment => shipment.cartons) == cartons_in(advice.schedule.deliveries)
  claim every supply: Supply { units_of(result, supply) == advice.schedule.units_of(supply) }

  lot = advice.lot
  advice.schedule.deliveries.map(delivery => Shipment {
    lot_id: lot.id,
    title: lot.title(),
    date: calendar.date(delivery.day),
    typed: lot.arrives,
    supply: lot.supply,
    code: lot.code,
    cartons: delivery.cartons,
    pack_size: lot.packing.pack_size,
    units: delivery.cartons * lot.packing.pack_size,
    storage: lot.packing.store.condition,
    expires: lot.expires,
  })
}

// How far the ministry is short of one supply over the forecast, without the offer and with it.
pub data Relief { key supply: Supply, short_before: Int, short_after: Int }

// Leaves out the supplies that the plan does nothing for.
pub fn relief(plan: Plan) -> List<Relief> {
  claim every it in result {
    it.short_before == plan.baseline.forecast(it.supply).unmet.sum()
      and it.short_after == plan.outcome.forecast(it.supply).unmet.sum()
  }

  claim every supply: Supply {
    result.count(it => it.supply == supply) == Int(
      plan.baseline.forecast(supply).unmet.sum() != plan.outcome.forecast(supply).unmet.sum()
    )
  }

  Supply.all
    .map(supply => Relief {
      supply,
      short_before: plan.baseline.forecast(supply).shortage(),
      short_after: plan.outcome.forecast(supply).shortage(),
    })
    .filter(it => it.short_after != it.short_before)
}

const headings: List<Text> = [
  "Deliver on", "Supply", "Lot number", "Cartons", "Units per carton", "Units", "Storage",
  "Expiry date",
]

pub fn as_csv(shipments: [Shipment]) -> Text {
  // The file reads back as the headings and then a row for each shipment, whatever a lot number has
  // in it, and no cell can run as a formula.
  claim result.starts_with("\u{feff}")
  claim csv.is_written_table(result.bytes[3..], [headings] + shipments.map(cells), ',', true)
  claim csv.is_formula_free(result.bytes[3..])

  rows: List<List<Text>> = [headings] + shipments.map(cells)
  var sheet = csv.Writer.for_people(',', [:general, :general, :words])
  for at, row in rows {
    invariant csv.is_written_table(sheet.pending_text(), rows[..at], ',', true)

    spec before = sheet.pending_text()
    sheet.write_row(row)
    proof csv.written_table_grows(sheet.pending_text(), before, rows, at, sheet)
  }

  // Without this mark, Excel garbles the degree sign.
  "\u{feff}{sheet.take_text()}"
}

fn cells(it: Shipment) -> List<Text> {
  // Each cell reads back as what its heading says.
  claim result.size == headings.size
  claim every at, cell in result { it.has_under(headings[at], cell) }

  [
    "{it.date}",
    it.supply.label,
    it.code,
    "{it.cartons}",
    "{it.pack_size}",
    "{it.units}",
    it.storage,
    "{it.expires}",
  ]
}

spec fn Shipment.has_under(self, heading: Str, cell: Str) -> Bool {
  match heading {
    "Deliver on" => Date.parse(cell) == some(@date)
    "Supply" => cell == @supply.label
    "Lot number" => cell == @code
    "Cartons" => cell.to_int() == some(@cartons)
    "Units per carton" => cell.to_int() == some(@pack_size)
    "Units" => cell.to_int() == some(@units)
    "Storage" => cell == @storage
    "Expiry date" => Date.parse(cell) == some(@expires)
    else => false
  }
}
