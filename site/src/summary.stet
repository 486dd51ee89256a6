// The answer in one sentence, and the figures behind it.
import ./offer
import ./words

pub view Summary() {
  offered = offer.assessment.cartons_offered()
  useful = offer.assessment.cartons_useful()
  unmoved = offer.assessment.cartons_if_unmoved()

  <div class="summary">
    <div>
      <p class="headline" role="status">{headline(useful, offered)}</p>
      if offer.has_margin {
        <p class="cost" role="status">{cost(offer.without_margins.cartons_useful() - useful)}</p>
      }
      <p class="lead">
        "Supplies that expire on the shelf are a burden, and not a gift. This form plays your lots forward against the ministry's stock, use and space, and finds what's worth sending, and when."
      </p>
    </div>
    if offered > 0 {
      <dl>
        <Figure name="Useful on your dates" cartons={unmoved} class="on-time"/>
        <Figure name="Added by better dates" cartons={useful - unmoved} class="rescued"/>
        <Figure name="Better kept back" cartons={offered - useful} class="kept"/>
      </dl>
    }
  </div>
}

fn headline(useful: Int, offered: Int) -> Text {
  if offered == 0 { return "How much of your donation would be used?" }
  if offered == 1 {
    return if useful == 1 {
      "Your carton can be put to use."
    } else {
      "Your carton can't be put to use."
    }
  }

  if useful == offered { return "All {words.cartons(offered)} can be put to use." }

  share: Text = if useful == 0 { "None" } else { useful.with_commas() }
  "{share} of your {words.cartons(offered)} can be put to use."
}

// The search isn't perfect, so it may even find fewer cartons with no margin.
fn cost(more: Int) -> Text {
  if more <= 0 { return "The margin for slower use costs nothing." }
  "{more.with_noun("more carton", "more cartons")} would be recommended with no margin."
}

view Figure(name: Str, cartons: Int, ...div) {
  <div ...><dt>{name}</dt><dd>{cartons.with_commas()}</dd></div>
}
