// The final offer's sentences, which the page shows and also copies as plain text.
import locale
import time { Date }
import ./offer
import ./rules/lot { Lot }
import ./rules/manifest { Relief, Shipment }
import ./rules/ministry
import ./words

pub const title = "Offer of emergency supplies"

pub const weekend_note = "The delivery dates avoid weekends, except where the donor proposed one."

const promise = "By the ministry's made-up forecast, every unit here is used by its expiry date, no store overflows on any day, and none of the ministry's own stock is pushed into waste."

pub live assurance: Text = if offer.has_margin {
  "{promise} That holds at this offer's slower use too."
} else {
  promise
}

// An early delivery may not fit, and part of a late one may expire.
pub live terms = terms_until(ministry.last_date_of_figures(offer.calendar))

pub live margin_note: Text? = if offer.has_margin {
  "This offer allows for slower use than the ministry forecasts. The margin taken off each month's use is {words.margins(offer.margins)}."
} else {
  none
}

pub live shipments = manifest.shipments(offer.assessment)
pub live benefits = manifest.relief(offer.assessment.at_forecast).map(benefit)
pub live kept_back = offer.lots.filter_map(note_on)

pub live storage_warnings =
  offer.lots.filter(lot => @shipments.any(it => it.lot_id == lot.id)).filter_map(storage_warning)

pub live opening = opening_for(offer.donor.trim(), @shipments)

// The ministry never sees the list of lots, so the offer itself has to say what's made up.
pub live example_note = note_on_example(offer.example_ids.size)

pub live file_name = if @example_note is none {
  "donation-offer.csv"
} else {
  "example-donation-offer.csv"
}

fn terms_until(last_date: Date) -> Text {
  "This promise needs exactly these delivery dates, and rests on the ministry's figures for {locale.date(last_date, :month_and_year)}. The offer must be weighed again if it isn't agreed by {locale.date(last_date)}."
}

fn note_on_example(count: Int) -> Text? {
  if count == 0 { return none }
  "This offer counts {words.made_up_lots(count)} from the example."
}

fn opening_for(donor: Str, deliveries: [Shipment]) -> Text {
  subject: Text = if donor.is_empty() { "We offer" } else { "{donor} offers" }
  cartons = words.cartons(deliveries.sum(it => it.cartons))
  "{subject} the {ministry.name} {cartons}, in {deliveries.size.with_noun("delivery", "deliveries")}."
}

fn benefit(relief: Relief) -> Text {
  gained = words.units(relief.short_before - relief.short_after, relief.supply)
  "{relief.supply.label}: {gained}, which cuts the two-year shortage from {relief.short_before.with_commas()} to {relief.short_after.with_commas()}."
}

// A lot number is optional, so the expiry date helps to say which rows are meant.
fn storage_warning(lot: Lot) -> Text? {
  subject = "{lot.title()} (expiring {locale.date(lot.expires)})"
  words.storage_warning(subject, lot.supply, lot.packing.store)
}

// It's none for a lot that's all to be sent.
fn note_on(lot: Lot) -> Text? {
  advice = offer.assessment.advice_for(lot.id)
    else return "{lot.title()}: {words.cartons(lot.cartons)}. {words.why_left_out(lot, offer.calendar)}"

  reason = try words.why_cut(advice, offer.calendar, :ministry)
  "{lot.title()}: {words.cartons(advice.schedule.cartons_left())}. {reason}"
}

pub fn as_text() -> Text {
  var parts: List<Text> = ["{title}, {locale.date(offer.calendar.today, :long)}"]
  if @example_note is some(note) { parts.push(note) }
  parts.push(@opening)
  if @margin_note is some(note) { parts.push(note) }
  parts += @storage_warnings
  parts += [
    listed("Deliveries", @shipments.map(shipment_line)),
    weekend_note,
    listed("What this adds", @benefits),
  ]

  if not @kept_back.is_empty() { parts.push(listed("Not included", @kept_back)) }
  parts += [@assurance, @terms]
  if not offer.contact.is_blank() { parts.push("Contact: {offer.contact.trim()}") }
  parts.join("\n\n")
}

fn listed(heading: Str, lines: [Text]) -> Text {
  "{heading}\n{lines.map(line => "- {line}").join("\n")}"
}

fn shipment_line(it: Shipment) -> Text {
  lot = "{it.supply.label} {it.code}"
  "{locale.date(it.date)}: {lot.trim()}, {words.cartons(it.cartons)} of {it.pack_size.with_commas()}. {it.storage}. Expires {locale.date(it.expires)}."
}
