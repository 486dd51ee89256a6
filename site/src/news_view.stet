// A caption that tells the latest thing to have happened, and steps to the others.
import icons { Icon }
import ./offer
import ./playback
import ./rules/events as history { Happening }
import ./words

live events = history.events_in(playback.stockpile)
live latest = @events.last_where(event => event.day <= playback.day)?.day
live previous = @events.last_where(event => event.day < playback.day)?.day
live next = @events.first_where(event => event.day > playback.day)?.day

pub view NewsView() {
  <div class="news">
    <p>
      <b>"{words.day(@latest else 0, offer.calendar)}: "</b>
      if @latest is some(day) {
        {@events.filter(event => event.day == day).map(event => tell(event.what)).join(" ")}
      } else {
        "The ministry counts its stock."
      }
    </p>
    <Step label="Previous event" icon={icons.chevron_left} day={@previous}/>
    <Step label="Next event" icon={icons.chevron_right} day={@next}/>
  </div>
}

view Step(label: Str, icon: icons.Drawing, day: Int?) {
  <button
    class="ghost icon small"
    aria-label={label}
    data-tip={label}
    disabled={day is none}
    on.click={if day is some(target) { playback.go_to(target) }}
  >
    <Icon name={icon}/>
  </button>
}

fn tell(what: Happening) -> Text {
  match what {
    :gift_arrives(supply, cartons) => "You deliver {words.cartons(cartons)} of {supply.plural}."
    :order_arrives(supply, cartons) =>
      "The ministry gets {words.cartons(cartons)} of {supply.plural} that it ordered."
    :gift_expires(supply, units) =>
      "Of your {supply.plural}, {units.with_noun("expires", "expire")} unused."
    :stock_expires(supply, units) =>
      "Of the ministry's {supply.plural}, {units.with_noun("expires", "expire")} unused."
    :runs_out(supply) => "The ministry runs out of {supply.plural}."
    :overflows(store) => "The {words.store_name(store)} overflows."
  }
}
