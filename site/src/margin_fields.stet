// The choices of margin: the offer's, and each supply's own.
import ./offer
import ./rules/catalog { Supply }
import ./rules/margins
import ./words

pub view OfferMargin() {
  <label>
    "Allow for slower use"
    <select
      aria-describedby="differing-margins"
      value={offer.margins.offer}
      on.change={offer.set_margin(value)}
    >
      <MarginOptions/>
    </select>
  </label>
  if words.differing_margins(offer.margins) is some(note) {
    <small id="differing-margins">{note}</small>
  }
}

pub view SupplyMargins() {
  <div class="supply-margins">
    for supply in Supply.all {
      <label>
        {supply.label}
        <select
          aria-label="Margin for {supply.label}"
          value={offer.margins.own.get(supply)}
          on.change={offer.set_own_margin(supply, value)}
        >
          <option value="">"Same as the offer"</option>
          <MarginOptions/>
        </select>
      </label>
    }
  </div>
}

view MarginOptions() {
  for margin in margins.choices { <option value="{margin}">{words.margin(margin)}</option> }
}
