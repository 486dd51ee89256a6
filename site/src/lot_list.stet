// The donor's lots, each with its advice.
import icons { Icon }
import locale
import ./advice_view { AdviceView }
import ./lot_editor
import ./margin_fields { OfferMargin }
import ./offer
import ./results
import ./rules/lot { Lot }
import ./words

pub view LotList() {
  <section class="lots" aria-labelledby="lots-heading" tabindex="-1">
    <header>
      <h2 id="lots-heading">"Your lots"</h2>
      <button class="primary" disabled={offer.is_full} on.click={lot_editor.open_to_add(:gloves)}>
        <Icon name={icons.plus}/>"Add a lot"
      </button>
    </header>
    if offer.is_unreadable {
      <p class="alert warning" role="alert">
        "The offer that was saved in this browser couldn't be read."
      </p>
    }
    <Options/>
    <ExampleNote/>
    if offer.lots.is_empty() {
      <div class="empty">
        <p>"There are no lots yet. Add what you could give, one lot number at a time."</p>
        <button on.click={offer.load_example()}>"Show me an example"</button>
      </div>
    } else {
      <ul>
        for lot in offer.lots { <LotCard lot={lot}/> }
      </ul>
      <Footer/>
      <button class="primary" on.click={results.show_final_offer()}>"See the final offer"</button>
    }
  </section>
}

fn remove_all() {
  offer.remove_lots(offer.lots.map(lot => lot.id), "Removed all the lots.")
}

view ExampleNote() {
  count = offer.example_ids.size

  if count == 0 { return }

  if count == offer.lots.size {
    <p class="note">
      "These lots are an example. Change any of them, or "
      <button class="link" on.click={remove_all()}>"start your own offer"</button>"."
    </p>
  } else {
    <p class="alert warning" role="note">
      <span>
        "This offer still counts {words.made_up_lots(count)} from the example. "
        <button
          class="link"
          on.click={offer.remove_lots(offer.example_ids, "Removed the example.")}
        >
          "Remove the example"
        </button>
      </span>
    </p>
  }
}

view LotCard(lot: Lot) {
  packing = lot.packing

  <li class="lot">
    <header>
      <h3>"{lot.supply.label} " <small>{lot.code}</small></h3>
      <button
        class="ghost icon small"
        aria-label="Show the forecast for {lot.title()}"
        data-tip="Show its forecast"
        on.click={results.show_forecast_of(lot.supply)}
      >
        <Icon name={icons.chart_area}/>
      </button>
      <button
        class="ghost icon small"
        aria-label="Change {lot.title()}"
        data-tip="Change"
        on.click={lot_editor.open_to_change(lot)}
      >
        <Icon name={icons.pencil}/>
      </button>
      <button
        class="ghost icon small"
        aria-label="Remove {lot.title()}"
        data-tip="Remove"
        on.click={offer.remove_lots([lot.id], "Removed {lot.title()}.")}
      >
        <Icon name={icons.trash_2}/>
      </button>
    </header>
    <p class="facts">
      <span>
        "{words.cartons(lot.cartons)} of {packing.pack_size.with_commas()}, for the {words.store_name(packing.store)}"
      </span>
      <span>"Arrives {locale.date(lot.arrives)}{words.leeway(lot.timing)}"</span>
      <span>"Expires {locale.date(lot.expires)}"</span>
    </p>
    if words.storage_warning("This lot", lot.supply, packing.store) is some(warning) {
      <p class="alert warning storage-warning">{warning}</p>
    }
    if offer.assessment.advice_for(lot.id) is some(advice) {
      if lot.arrives < offer.calendar.today {
        <p class="alert">{words.date_passed(lot, advice.schedule, offer.calendar)}</p>
      }
      <AdviceView advice={advice}/>
    } else {
      <p class="alert warning">"{words.why_left_out(lot, offer.calendar)} Give it a new one."</p>
    }
  </li>
}

view Options() {
  <div class="options">
    <label>
      "Deliveries for each lot"
      <select value={offer.delivery_limit} on.change={offer.set_delivery_limit(value)}>
        <option value="1">"Just one"</option>
        <option value="2">"Up to two"</option>
        <option value="3">"Up to three"</option>
      </select>
    </label>
    <OfferMargin/>
  </div>
}

view Footer() {
  <footer><button class="ghost" on.click={remove_all()}>"Remove all"</button></footer>
  if offer.is_full {
    <p class="note">"That's as many lots as one offer can have."</p>
  }
}
