// The tabs beside the donor's lots.
import widgets/tabs
import ./forecast_view { ForecastView }
import ./letter_view { LetterView }
import ./ministry_view { MinistryView }
import ./playback
import ./rules/catalog { Supply }

table Tab     | label: Str {
  forecast    | "Forecast"
  final_offer | "Final offer"
  ministry    | "Ministry's stock"
}

var tab = Tab.forecast

pub view Results() {
  <div id="results-pane" class="results">
    <tabs.Tabs
      id="results"
      class="tabs"
      aria-label="Results"
      items={Tab.all}
      selected={@tab}
      on.select={@tab = value}
    >
      view label(item) { {item.label} }
    </tabs.Tabs>
    <tabs.Panel id="results" class="panel">
      match @tab {
        :forecast => <ForecastView/>
        :final_offer => <LetterView/>
        :ministry => <MinistryView/>
      }
    </tabs.Panel>
  </div>
}

pub action show_forecast_of(supply: Supply) {
  restart if running

  @tab = :forecast
  playback.show_supply(supply)
  await next_draw()
  Window.scroll_into_view("supply-charts")
}

pub fn show_final_offer() {
  @tab = :final_offer
  Window.scroll_to("results-pane")
}
