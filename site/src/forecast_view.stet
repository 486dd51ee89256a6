// The next two years at the stockpile, to play through or scrub.
import icons { Icon }
import ./news_view { NewsView }
import ./offer
import ./playback { Pace, Scenario }
import ./stores_view { StoresView }
import ./supply_view { SupplyView }
import ./words

pub view ForecastView() {
  <div class="forecast">
    <div class="controls">
      <div class="segmented" role="group" aria-label="Future to show">
        for scenario in Scenario.all {
          <button aria-pressed={scenario == playback.scenario} on.click={playback.show(scenario)}>
            {scenario.label}
          </button>
        }
      </div>
      <Player/>
      if offer.has_margin { <PaceChoice/> }
    </div>
    <section aria-label="Storage space"><NewsView/><StoresView/></section>
    <section id="supply-charts" aria-label="Stock and use"><SupplyView/></section>
  </div>
}

view PaceChoice() {
  <div class="pace">
    <div class="segmented" role="group" aria-label="Use to show">
      for pace in Pace.all {
        <button aria-pressed={pace == playback.pace} on.click={playback.show_pace(pace)}>
          {pace.label}
        </button>
      }
    </div>
    <p>
      match playback.pace {
        :forecast => "Shown at the use that the ministry forecasts."
        :slower => "Shown at slower use: the forecast less each supply's margin."
      }
    </p>
  </div>
}

view Player() {
  date = words.day(playback.day, offer.calendar)

  <div class="player">
    <button
      class="primary icon"
      aria-label={if playback.is_playing { "Pause" } else { "Play" }}
      on.click={playback.play_or_pause()}
    >
      <Icon name={if playback.is_playing { icons.pause } else { icons.play }}/>
    </button>
    <input
      type="range"
      aria-label="Day"
      aria-valuetext={date}
      min="0"
      max={playback.last_day}
      value={Int(playback.day)}
      on.input={playback.go_to(value)}
    />
    <span class="date">{date}</span>
  </div>
}
