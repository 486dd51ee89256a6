// What would become of one lot as it's offered, and what to do instead.
import ./offer
import ./rules/assessment { Advice }
import ./rules/catalog { Supply }
import ./rules/gain { Fate }
import ./words

pub view AdviceView(advice: Advice) {
  schedule = advice.schedule
  verdict = words.verdict(schedule)

  <div class="as-offered">
    <h4 class="eyebrow">
      if advice.overflow is none { "As offered" } else { "As offered, if room were found" }
    </h4>
    <FateBar fate={advice.fate} supply={schedule.pledge.supply}/>
    if advice.overflow is some(overflow) {
      <p class="overflow">{words.overflow(overflow, offer.calendar)}</p>
    }
  </div>
  <div class="recommended {verdict.name}">
    <h4 class="verdict">{verdict.label}</h4>
    if words.instruction(schedule, offer.calendar) is some(instruction) {
      <p class="instruction">{instruction}</p>
    }
    if not advice.makes_way_for.is_empty() {
      <p class="way-made">{words.way_made(advice.makes_way_for, offer.lots)}</p>
    }
    if words.why_cut(advice, offer.calendar, :donor) is some(reason) {
      <p class="reason">{reason}</p>
    }
  </div>
}

data Share { key ink: Literal, units: Int, outcome: Text }

view FateBar(fate: Fate, supply: Supply) {
  shares = [
    Share { ink: "ink-gift", units: fate.gained, outcome: "gained" },
    Share { ink: "ink-displaced", units: fate.displacing, outcome: "displacing older stock" },
    Share { ink: "ink-expired", units: fate.expired, outcome: "expired" },
    Share { ink: "ink-left_over", units: fate.left_over, outcome: "left after two years" },
  ].filter(share => share.units > 0)

  <div class="bar" aria-hidden="true">
    for share in shares {
      <span class={share.ink} style.width="{100.0 * F64(share.units) / F64(fate.total())}%"></span>
    }
  </div>
  <ul class="legend">
    for share in shares {
      <li class={share.ink}>"{words.units(share.units, supply)} {share.outcome}"</li>
    }
  </ul>
}
