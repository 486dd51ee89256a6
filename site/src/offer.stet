// The donor's offer, which is saved in the browser, and all that's worked out from it.
import locale
import storage
import time { Date }
import widgets/toasts
import ./rules/assessment as assessing
import ./rules/calendar as dates
import ./rules/catalog { Supply }
import ./rules/donation { Donation }
import ./rules/example
import ./rules/lot { Lot }
import ./rules/margins { Margin }
import ./rules/outlook as outlooks
import ./rules/schedule { DeliveryLimit }

var today = local_today()

pub live calendar = dates.Calendar { today: @today }
live saved = storage.slot("donation", Donation.example(@calendar))

pub live lots = @saved.value.lots
pub live example_ids = @lots.filter(example.has).map(lot => lot.id)
pub live is_unreadable = @saved.is_unreadable
pub live is_full = @lots.size >= donation.max_lots
pub live delivery_limit = @saved.value.delivery_limit
pub live margins = @saved.value.margins
pub live donor = @saved.value.donor
pub live contact = @saved.value.contact

pub live has_margin = @margins.slow_any_use()
pub live outlook = outlooks.Outlook(@calendar, @margins)

// The stockpile with no donation and no margin.
pub live ministry_forecast = @outlook.forecast

// This doesn't read the margins, so choosing another takes one search and not two.
pub live without_margins =
  assessing.assess(@calendar, outlooks.Outlook(@calendar), @lots, @delivery_limit)

pub live assessment = if @has_margin {
  assessing.assess(@calendar, @outlook, @lots, @delivery_limit)
} else {
  @without_margins
}

fn local_today() -> Date {
  locale.local_date(Clock.now()) else panic("the clock is within the calendar")
}

// A page that's left open overnight mustn't recommend yesterday.
task follow_the_date {
  loop {
    await sleep(1m)
    @today = local_today()
  }
}

// A lot whose id isn't in the offer is added. Returns false, having said why, if there's no room.
pub fn save_lot(lot: Lot) -> Bool {
  @saved.change(it => it.put(lot)) catch _ { return refuse() }
  true
}

// The advice that this lot would get, alongside the others.
pub fn advice_if_saved(lot: Lot) -> assessing.Advice? {
  var trial = copy @saved.value
  trial.put(lot) catch _ { return none }

  // A new lot only gets its id from `put`, which gives it `next_id` and moves that on.
  id = if trial.next_id == @saved.value.next_id { lot.id } else { trial.next_id - 1 }
  assessing.assess(@calendar, @outlook, trial.lots, @delivery_limit).advice_for(id)
}

pub fn load_example() {
  lots_to_add = example.lots(@calendar)
  @saved.change(it => it.add(lots_to_add)) catch _ { _ = refuse() }
}

pub action remove_lots(ids: List<Int>, notice: Text) {
  overlap if running

  removed = @saved.change(it => it.remove(ids))
  if removed.is_empty() or not await toasts.show_with_button(notice, "Undo") { return }

  // This is the last copy of those lots, so it's kept until there's room or the donor gives it up.
  no_room = "An offer can have at most {donation.max_lots} lots. Remove some, and try again."
  while not restore(removed) {
    if not await toasts.show_with_button(no_room, "Undo", kind: :error, duration: 0s) { return }
  }
}

fn restore(removed: [Lot]) -> Bool {
  @saved.change(it => it.restore(removed)) catch _ { return false }
  true
}

pub fn set_delivery_limit(limit: DeliveryLimit) { @saved.change(it => it.delivery_limit = limit) }

pub fn set_margin(margin: Margin) { @saved.change(it => it.margins.offer = margin) }

pub fn set_own_margin(supply: Supply, margin: Margin?) {
  @saved.change(it => it.margins.set_own(supply, margin))
}

pub fn set_donor(name: Str) { @saved.change(it => it.donor = name) }

pub fn set_contact(address: Str) { @saved.change(it => it.contact = address) }

fn refuse() -> Bool {
  toasts.show("An offer can have at most {donation.max_lots} lots.", kind: :error)
  false
}
