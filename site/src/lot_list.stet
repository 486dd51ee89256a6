// The donor's lots, each with its advice.
import locale
import ./advice_view { AdviceView }
import ./offer
import ./rules/lot { Lot }
import ./words

pub view LotList() {
  <section class="lots" aria-labelledby="lots-heading">
    <header><h2 id="lots-heading">"Your lots"</h2></header>
    <ul>
      for lot in offer.lots { <LotCard lot={lot}/> }
    </ul>
  </section>
}

view LotCard(lot: Lot) {
  packing = lot.packing

  <li class="lot">
    <header>
      <h3>"{lot.supply.label} " <small>{lot.code}</small></h3>
    </header>
    <p class="facts">
      <span>
        "{words.cartons(lot.cartons)} of {packing.pack_size.with_commas()}, for the {words.store_name(packing.store)}"
      </span>
      <span>"Arrives {locale.date(lot.arrives)}, expires {locale.date(lot.expires)}"</span>
    </p>
    if offer.assessment.advice_for(lot.id) is some(advice) { <AdviceView advice={advice}/> }
  </li>
}
