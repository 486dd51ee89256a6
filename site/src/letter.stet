// The final offer, as one list of parts. The page draws those, and they're copied as plain text.
import locale
import time { Date }
import ./offer
import ./rules/lot { Lot }
import ./rules/manifest { Relief, Shipment }
import ./rules/margins { Margins }
import ./rules/ministry
import ./words

// Paragraphs and lists that have no lines are left out.
pub type Part =
  | title(name: Text, date: Text)
  | paragraphs(style: Style, lines: List<Text>)
  | deliveries(heading: Text)
  | list(heading: Text, lines: List<Text>)
  | promise(assurance: Text, terms: Text)

// How a paragraph looks on the screen and in print. The copied text has only its words.
pub type Style = plain | opening | example | margins | storage

const weekend_note = "The delivery dates avoid weekends, except where the donor proposed one."

const promise = "By the ministry's made-up forecast, every unit here is used by its expiry date, no store overflows on any day, and none of the ministry's own stock is pushed into waste."

pub live parts: List<Part> = [
  :title("Offer of emergency supplies", locale.date(offer.calendar.today, :long)),
  @example_note,
  :paragraphs(:opening, [opening(offer.donor.trim(), @shipments)]),
  @margin_note,
  :paragraphs(:storage, @storage_warnings),
  :deliveries("Deliveries"),
  :paragraphs(:plain, [weekend_note]),
  :list("What this adds", @benefits),
  @not_included,
  :promise(@assurance, @terms),
  :paragraphs(:plain, contact_lines(offer.contact)),
]

pub live shipments = manifest.shipments(offer.assessment)

// The ministry never sees the list of lots, so the offer itself has to say what's made up.
pub live example_note = Part.paragraphs(:example, example_lines(offer.example_ids.size))

pub live margin_note = Part.paragraphs(:margins, margin_lines(offer.margins))
pub live not_included = Part.list("Not included", offer.lots.filter_map(note_on))

live storage_warnings =
  offer.lots.filter(lot => @shipments.any(it => it.lot_id == lot.id)).filter_map(storage_warning)

live benefits = manifest.relief(offer.assessment.at_forecast).map(benefit)

live assurance: Text = if offer.has_margin {
  "{promise} That holds at this offer's slower use too."
} else {
  promise
}

// An early delivery may not fit, and part of a late one may expire.
live terms = terms_until(ministry.last_date_of_figures(offer.calendar))

pub live file_name = if offer.example_ids.is_empty() {
  "donation-offer.csv"
} else {
  "example-donation-offer.csv"
}

fn example_lines(count: Int) -> List<Text> {
  if count == 0 { return [] }
  ["This offer counts {words.made_up_lots(count)} from the example."]
}

fn opening(donor: Str, deliveries: [Shipment]) -> Text {
  subject: Text = if donor.is_empty() { "We offer" } else { "{donor} offers" }
  cartons = words.cartons(deliveries.sum(it => it.cartons))
  "{subject} the {ministry.name} {cartons}, in {deliveries.size.with_noun("delivery", "deliveries")}."
}

fn margin_lines(margins: Margins) -> List<Text> {
  if not margins.slow_any_use() { return [] }
  [
    "This offer allows for slower use than the ministry forecasts. The margin taken off each month's use is {words.margins(margins)}.",
  ]
}

// A lot number is optional, so the expiry date helps to say which rows are meant.
fn storage_warning(lot: Lot) -> Text? {
  subject = "{lot.title()} (expiring {locale.date(lot.expires)})"
  words.storage_warning(subject, lot.supply, lot.packing.store)
}

fn benefit(relief: Relief) -> Text {
  gained = words.units(relief.short_before - relief.short_after, relief.supply)
  "{relief.supply.label}: {gained}, which cuts the two-year shortage from {relief.short_before.with_commas()} to {relief.short_after.with_commas()}."
}

// It's none for a lot that's all to be sent.
fn note_on(lot: Lot) -> Text? {
  advice = offer.assessment.advice_for(lot.id)
    else return "{lot.title()}: {words.cartons(lot.cartons)}. {words.why_left_out(lot, offer.calendar)}"

  reason = try words.why_cut(advice, offer.calendar, :ministry)
  "{lot.title()}: {words.cartons(advice.schedule.cartons_left())}. {reason}"
}

fn terms_until(last_date: Date) -> Text {
  "This promise needs exactly these delivery dates, and rests on the ministry's figures for {locale.date(last_date, :month_and_year)}. The offer must be weighed again if it isn't agreed by {locale.date(last_date)}."
}

fn contact_lines(contact: Str) -> List<Text> {
  if contact.is_blank() { [] } else { ["Contact: {contact.trim()}"] }
}

pub fn as_text() -> Text { @parts.flat_map(paragraphs_of).join("\n\n") }

fn paragraphs_of(part: Part) -> List<Text> {
  match part {
    :title(name, date) => ["{name}, {date}"]
    :paragraphs(_, lines) => lines
    :deliveries(heading) => listed(heading, @shipments.map(shipment_line))
    :list(heading, lines) => listed(heading, lines)
    :promise(assurance, terms) => [assurance, terms]
  }
}

fn listed(heading: Str, lines: [Text]) -> List<Text> {
  if lines.is_empty() { return [] }
  ["{heading}\n{lines.map(line => "- {line}").join("\n")}"]
}

fn shipment_line(it: Shipment) -> Text {
  "{locale.date(it.date)}: {it.title}, {words.cartons(it.cartons)} of {it.pack_size.with_commas()}. {it.storage}. Expires {locale.date(it.expires)}."
}
