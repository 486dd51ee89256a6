// How the page words its figures and its advice.
import locale
import ./rules/assessment { Advice }
import ./rules/calendar { Calendar }
import ./rules/catalog { Store, Supply }
import ./rules/entry { Field, Problem }
import ./rules/lot { Lot, Timing }
import ./rules/margins { Margin, Margins }
import ./rules/ministry
import ./rules/plan { Obstacle }
import ./rules/schedule { Schedule }
import ./rules/stockpile { Overflow }

pub fn cartons(count: Int) -> Text { count.with_noun("carton", "cartons") }

pub fn units(count: Int, supply: Supply) -> Text { count.with_noun(supply.unit, supply.units) }

pub fn made_up_lots(count: Int) -> Text { count.with_noun("made-up lot", "made-up lots") }

// A table gives a number as bare digits.
pub fn grouped(cell: Str) -> Text { cell.to_int()?.with_commas() else cell }

pub fn volume(liters: Int) -> Text { "{liters.with_commas()} L" }

pub fn day(number: Int, calendar: Calendar) -> Text { locale.date(calendar.date(number)) }

pub fn store_name(store: Store) -> Text { store.label.lower_ascii() }

// It's none for a lot that would be kept where the ministry keeps that supply.
pub fn storage_warning(subject: Str, supply: Supply, store: Store) -> Text? {
  own = ministry.usual_packing(supply).store
  if store == own { return none }
  "{subject} would be kept in the {store_name(store)} ({store.condition}), but the ministry keeps its own in the {store_name(own)} ({own.condition})."
}

pub fn margin(percent: Margin) -> Text {
  if percent == 0 { "None" } else { "{percent}%" }
}

pub fn differing_margins(chosen: Margins) -> Text? {
  names = chosen.differing().map(supply => "{supply.label} ({margin(chosen.of(supply))})")
  if names.is_empty() { return none }
  "The margin differs for {locale.list(names)}."
}

// Such as "none for exam gloves and 50% for every other supply".
pub fn margins(chosen: Margins) -> Text {
  differing = chosen.differing()
  var parts =
    differing.map(supply => "{margin(chosen.of(supply)).lower_ascii()} for {supply.plural}")
  if differing.size < Supply.all.size {
    rest = if differing.is_empty() { "every supply" } else { "every other supply" }
    parts.push("{margin(chosen.offer).lower_ascii()} for {rest}")
  }

  locale.list(parts)
}

pub table Verdict | label: Str                     | tone: Literal {
  as_offered      | "Send it all"                  | "success"
  moved           | "Send it all, on another date" | "primary"
  split           | "Send it all, in stages"       | "primary"
  in_part         | "Send part"                    | "warning"
  declined        | "Keep it back"                 | "danger"
}

pub fn verdict(schedule: Schedule) -> Verdict {
  first = schedule.deliveries.first() else return :declined
  if schedule.cartons_left() > 0 { return :in_part }
  if schedule.deliveries.size > 1 { return :split }
  if first.day == schedule.pledge.proposed { :as_offered } else { :moved }
}

// Such as "Deliver 170 cartons on Mar 15, 2027, then 130 on Jul 1, 2027." It's none for a lot that
// has no deliveries.
pub fn instruction(schedule: Schedule, calendar: Calendar) -> Text? {
  first = try schedule.deliveries.first()
  later = schedule.deliveries[1..].map(
    delivery => ", then {delivery.cartons.with_commas()} on {day(delivery.day, calendar)}"
  )

  "Deliver {cartons(first.cartons)} on {day(first.day, calendar)}{later.join("")}."
}

// Names the lots, of all those in the offer, that one has made way for.
pub fn way_made(helped_ids: [Int], lots: [Lot]) -> Text {
  names = lots.filter(lot => helped_ids.has(lot.id)).map(lot => name_among(lot, lots))
  "This timing lets more of {locale.list(names)} be used."
}

// A lot number is optional, and needn't be unique, so a title alone may not say which lot is meant.
fn name_among(lot: Lot, lots: [Lot]) -> Text {
  title = lot.title()
  if not lot.code.is_empty() and lots.count(other => other.title() == title) == 1 { return title }
  "{title} ({cartons(lot.cartons)}, expiring {locale.date(lot.expires)})"
}

// The donor reads the lots' cards, and the ministry reads the final offer.
pub table Reader | another_lot: Str {
  donor          | "another of your lots"
  ministry       | "another lot in this offer"
}

// Why no more of a lot is asked for. It's none for a lot that's all to be sent.
pub fn why_cut(advice: Advice, calendar: Calendar, reader: Reader) -> Text? {
  harm = reason(advice.schedule, try advice.obstacle, calendar, reader)
  if not advice.is_cut_by_margin { return harm }
  "{harm} The margin for slower use holds this lot back: at the ministry's forecast, more of it could be sent."
}

// What would go wrong with one more carton.
fn reason(schedule: Schedule, obstacle: Obstacle, calendar: Calendar, reader: Reader) -> Text {
  subject = if schedule.deliveries.is_empty() { "Even one carton" } else { "One more carton" }
  outcome: Text = match obstacle {
    :expires_unused => "would expire before it was used up"
    :outlasts_forecast => "wouldn't be used up in the two years that the ministry plans for"
    :displaces_stock => "would push the ministry's own stock into waste"
    :displaces_gift => "would leave part of {reader.another_lot} unused"
    :no_room(store, when) => "wouldn't fit in the {store_name(store)} on {day(when, calendar)}"
  }

  "{subject} {outcome}."
}

pub fn overflow(found: Overflow, calendar: Calendar) -> Text {
  (first, last) = (day(found.first, calendar), day(found.last, calendar))
  when = if found.first == found.last { "on {first}" } else { "from {first} to {last}" }
  "The {store_name(found.store)} would overflow by up to {volume(found.liters)}, {when}."
}

pub table leeway(timing: Timing) -> Str {
  :fixed    => " only"
  :can_wait => " or later"
  :flexible => ", or sooner or later"
}

table field_name(field: Field) -> Str {
  :cartons   => "the cartons"
  :pack_size => "the units per carton"
  :liters    => "the liters per carton"
  :expires   => "the expiry date"
  :arrives   => "the arrival date"
}

// Why a lot can't be previewed yet. A field that can't be read looks the same as a blank one.
pub fn waiting_for(problems: [Problem]) -> Text {
  names = problems.map(problem => Text(field_name(problem.field)))
  "Once you've entered or corrected {locale.list(names)}, you'll see here how much of this lot could be used."
}

pub fn date_passed(lot: Lot, schedule: Schedule, calendar: Calendar) -> Text {
  "{locale.date(lot.arrives)} has passed, so this lot is weighed as if it were proposed for {day(schedule.pledge.proposed, calendar)}."
}

pub fn why_left_out(lot: Lot, calendar: Calendar) -> Text {
  fault = if lot.arrives < calendar.today { "has passed" } else { "is over two years away" }
  "This lot is left out, since its arrival date {fault}."
}
