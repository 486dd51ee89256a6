// One supply over the two years: what's on the shelf, and how each month's need is met.
import locale
import extra/data_table
import ./offer
import ./playback
import ./plot { Band, Bands, Gridlines, MonthAxis, Plot }
import ./rules/catalog { Supply }
import ./rules/gain
import ./rules/shelf { Destiny, Portion }
import ./words

live baseline = playback.baseline.forecast(playback.supply)
live forecast = playback.stockpile.forecast(playback.supply)
live portions = Destiny.all.map(destiny => shelf.portion(destiny, @baseline, @forecast))
live months = offer.calendar.months().map(month => shelf.figures_for(month, @forecast))

pub view SupplyView() {
  <div class="supplies" role="group" aria-label="Supply to show">
    for supply in Supply.all {
      <button
        class="small"
        aria-pressed={supply == playback.supply}
        on.click={playback.show_supply(supply)}
      >
        {supply.label}
      </button>
    }
  </div>
  <NetGain/>
  <ShelfChart/>
  <UseChart/>
  <details>
    <summary>"Month by month, in figures"</summary>
    <MonthTable/>
  </details>
}

view NetGain() {
  fate = gain.fate_of_gifts(@baseline, @forecast)

  if @forecast.gifts.is_empty() {
    <p class="sum quiet">
      "With none donated, the ministry is {words.units(@forecast.shortage(), playback.supply)} short over the two years."
    </p>
  } else {
    <p class="sum">
      <span><b>{(fate.gained + fate.displacing).with_commas()}</b>" of yours used "</span>
      <span>"− "<b>{fate.displacing.with_commas()}</b>" pushed into waste "</span>
      <span class="result" class.nothing={fate.gained == 0}>
        "= "<b>{words.units(fate.gained, playback.supply)}</b>" gained"
      </span>
    </p>
  }
}

table ink_of(destiny: Destiny) -> Literal {
  :own       => "ink-own"
  :gift      => "ink-gift"
  :own_waste => "ink-own_waste"
  :displaced => "ink-displaced"
  :expired   => "ink-expired"
  :left_over => "ink-left_over"
}

fn held_on(portions: [Portion], day: Int) -> Int { portions.sum(portion => portion.on_shelf[day]) }

view ShelfChart() {
  live peak = List.filled_by(@forecast.days(), day => held_on(@portions, day)).max() else 0
  live top = plot.round_top(@peak)
  live bands =
    @portions.map(portion => Band { ink: ink_of(portion.destiny), values: portion.on_shelf })

  <figure class="shelf">
    <figcaption>
      <h3 class="eyebrow">"On the shelf"</h3>
      <span class="reading">
        "{words.units(held_on(@portions, playback.day), playback.supply)} on {words.day(playback.day, offer.calendar)}"
      </span>
    </figcaption>
    <div class="chart">
      <Plot
        class="tall"
        label="Stock on the shelf, which peaks at {words.units(@peak, playback.supply)}"
      >
        <Gridlines top={@top}/>
        <Bands bands={@bands} top={@top}/>
      </Plot>
      <MonthAxis/>
    </div>
    <ul class="legend">
      for portion in @portions key portion.destiny {
        if portion.units == 0 { continue }
        <li class={ink_of(portion.destiny)}>
          "{portion.destiny.label}: {portion.units.with_commas()}"
        </li>
      }
    </ul>
  </figure>
}

view UseChart() {
  top = plot.round_top(@months.map(month => month.needed).max() else 0)

  <figure class="use">
    <figcaption><h3 class="eyebrow">"Needed each month"</h3></figcaption>
    <div class="chart">
      <Plot class="short" label="How each month's need is met. The figures are in the table below.">
        <Gridlines top={top}/>
        <div class="months">
          for month in @months key month.month {
            <div style.flex-grow={month.month.year_month().last_day().day}>
              <span class="ink-unmet" style.height="{plot.percent(month.unmet, top)}%"></span>
              <span class="ink-gift" style.height="{plot.percent(month.gift_used, top)}%"></span>
              <span class="ink-own" style.height="{plot.percent(month.own_used, top)}%"></span>
            </div>
          }
        </div>
      </Plot>
      <MonthAxis/>
    </div>
    <ul class="legend">
      <li class="ink-own">
        "From the ministry's stock: {@months.sum(month => month.own_used).with_commas()}"
      </li>
      <li class="ink-gift">"From yours: {@months.sum(month => month.gift_used).with_commas()}"</li>
      <li class="ink-unmet">"Not covered: {@months.sum(month => month.unmet).with_commas()}"</li>
    </ul>
  </figure>
}

view MonthTable() {
  live columns = [
    data_table.column("month", "Month", sortable: false),
    data_table.column("needed", "Needed", sortable: false),
    data_table.column("own_used", "Ministry's used", sortable: false),
    data_table.column("gift_used", "Yours used", sortable: false),
    data_table.column("unmet", "Not covered", sortable: false),
    data_table.column("own_expired", "Ministry's expired", sortable: false),
    data_table.column("gift_expired", "Yours expired", sortable: false),
  ]
  live table = data_table.table(@months, row => "{row.month}", @columns)

  <data_table.Table table={@table} label="{playback.supply.label}, month by month" cards={false}>
    view cell(row, field) {
      if field == "month" {
        {locale.date(row.month, :month_and_year)}
      } else {
        {words.grouped(@table.cell_text(row, field))}
      }
    }
  </data_table.Table>
}
