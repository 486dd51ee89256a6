// Which future is being shown, at which use, which day of it, and which supply.
import ./offer
import ./rules/assessment { Advice }
import ./rules/batch { Day }
import ./rules/catalog { Supply }
import ./rules/space

const days_a_second = 45.0

pub table Scenario | label: Str {
  no_donation      | "No donation"
  as_offered       | "As offered"
  recommended      | "As recommended"
}

pub table Pace | label: Str {
  forecast     | "Forecast use"
  slower       | "Slower use"
}

pub var scenario = Scenario.as_offered
pub var is_playing = false
var chosen_pace = Pace.forecast
var chosen_day: Day? = none
var chosen_supply: Supply? = none

pub live pace = if offer.has_margin { @chosen_pace } else { Pace.forecast }

live plan = match @pace {
  :forecast => offer.assessment.at_forecast
  :slower => offer.assessment.plan
}

live as_offered = match @pace {
  :forecast => offer.assessment.as_offered
  :slower => offer.assessment.as_offered_at_slower_use()
}

// The stockpile with no donation, at the use that's being shown.
pub live baseline = @plan.baseline

pub live stockpile = match @scenario {
  :no_donation => @baseline
  :as_offered => @as_offered
  :recommended => @plan.outcome
}

pub live last_day = offer.ministry_forecast.days - 1

// Until the donor picks a day, they're shown the one that most needs their attention.
live opening_day = space.worst_day(@as_offered) else offer.calendar.day(offer.calendar.today)

pub live day = Day(min(@chosen_day else @opening_day, @last_day))

pub live supply = @chosen_supply else opening_supply(offer.assessment.advice_on(offer.lots))

// That's the supply of the first lot that would cause waste, or else just of the first lot. It
// goes by the cards, so the same supply stays in view while the two uses are compared.
fn opening_supply(advice: [Advice]) -> Supply {
  wasteful: read Advice? = advice.first_where(it => it.fate.gained < it.fate.total())
  wasteful?.schedule.pledge.supply else advice.first()?.schedule.pledge.supply else :gloves
}

pub fn show(next: Scenario) { @scenario = next }

pub fn show_pace(next: Pace) { @chosen_pace = next }

pub fn show_supply(next: Supply) { @chosen_supply = next }

pub fn go_to(target: Int) {
  @is_playing = false
  @chosen_day = target.clamp(0, @last_day)
}

pub fn play_or_pause() {
  if not @is_playing and (@chosen_day is none or @day == @last_day) { @chosen_day = 0 }
  @is_playing = not @is_playing
}

task play {
  run while @is_playing

  var position = F64(@day), last_frame = await Window.next_frame()
  while @day < @last_day {
    now = await Window.next_frame()

    // A hidden tab gets no frames, so a long gap mustn't skip months.
    position += min(now - last_frame, 250.0) / 1000.0 * days_a_second
    last_frame = now
    @chosen_day = position.to_int_clamped(0, @last_day)
  }

  @is_playing = false
}
