// The final offer's facts: what to deliver, what that adds, and what to keep back.
import csv
import fields { Fields }
import time { Date }
import ./assessment { Assessment }
import ./calendar { Calendar }
import ./catalog { Supply }
import ./lot { Lot }
import ./plan { Plan }

pub data Shipment {
  lot_id: Int,
  date: Date,
  proposed: Date,
  supply: Supply,
  code: Text,
  cartons: Int,
  pack_size: Int,
  units: Int,
  storage: Text,
  expires: Date,
}

pub Shipment is Fields

// Every recommended delivery, with the earliest first.
pub fn shipments(lots: [Lot], assessment: Assessment, calendar: Calendar) -> List<Shipment> {
  var found = List<Shipment>()
  for lot in lots {
    advice = assessment.advice_for(lot.id) else continue
    for delivery in advice.schedule.deliveries {
      found.push(Shipment {
        lot_id: lot.id,
        date: calendar.date(delivery.day),
        proposed: lot.arrives,
        supply: lot.supply,
        code: lot.code,
        cartons: delivery.cartons,
        pack_size: lot.packing.pack_size,
        units: delivery.cartons * lot.packing.pack_size,
        storage: lot.packing.store.condition,
        expires: lot.expires,
      })
    }
  }

  found.sorted_by(shipment => shipment.date)
}

// How far the ministry is short of one supply over the forecast, without the offer and with it.
pub data Relief { key supply: Supply, short_before: Int, short_after: Int }

// Leaves out the supplies that the plan does nothing for.
pub fn relief(plan: Plan) -> List<Relief> {
  Supply.all
    .map(supply => Relief {
      supply,
      short_before: plan.baseline.forecast(supply).shortage(),
      short_after: plan.outcome.forecast(supply).shortage(),
    })
    .filter(it => it.short_after != it.short_before)
}

pub fn as_csv(shipments: [Shipment]) -> Text {
  var sheet = csv.Writer.for_people(',', [:general, :general, :words])
  sheet.write_row([
    "Deliver on", "Supply", "Lot number", "Cartons", "Units per carton", "Units", "Storage",
    "Expiry date",
  ])
  for it in shipments {
    sheet.write_row([
      "{it.date}",
      it.supply.label,
      it.code,
      "{it.cartons}",
      "{it.pack_size}",
      "{it.units}",
      it.storage,
      "{it.expires}",
    ])
  }

  // Without this mark, Excel garbles the degree sign.
  "\u{feff}{sheet.take_text()}"
}
