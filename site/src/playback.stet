// Which future is being shown, and which day of it.
import ./offer
import ./rules/batch { Day }
import ./rules/space

const days_a_second = 45.0

pub table Scenario | label: Str {
  no_donation      | "No donation"
  as_offered       | "As offered"
  recommended      | "As recommended"
}

pub var scenario = Scenario.as_offered
pub var is_playing = false
var chosen_day: Day? = none

pub live stockpile = match @scenario {
  :no_donation => offer.baseline
  :as_offered => offer.assessment.as_offered
  :recommended => offer.assessment.plan.outcome
}

pub live last_day = offer.baseline.days - 1

// Until the donor picks a day, they're shown the one that most needs their attention.
live opening_day =
  space.worst_day(offer.assessment.as_offered) else offer.calendar.day(offer.calendar.today)

pub live day = Day(min(@chosen_day else @opening_day, @last_day))

pub fn show(next: Scenario) { @scenario = next }

pub fn go_to(target: Int) {
  @is_playing = false
  @chosen_day = target.clamp(0, @last_day)
}

pub fn play_or_pause() {
  if not @is_playing and (@chosen_day is none or @day == @last_day) { @chosen_day = 0 }
  @is_playing = not @is_playing
}

task play {
  run while @is_playing

  var position = F64(@day), last_frame = await Window.next_frame()
  while @day < @last_day {
    now = await Window.next_frame()

    // A hidden tab gets no frames, so a long gap mustn't skip months.
    position += min(now - last_frame, 250.0) / 1000.0 * days_a_second
    last_frame = now
    @chosen_day = position.to_int_clamped(0, @last_day)
  }

  @is_playing = false
}
