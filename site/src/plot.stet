// What the charts over time have in common. Each is drawn in days across and percent up, and is
// stretched to fit its box, so its words are HTML that lies over it.
import locale
import ./offer
import ./playback

// One band of a stacked chart, with a value for each day.
pub data Band { key ink: Literal, values: List<Int> }

pub fn percent(part: Int, whole: Int) -> F64 { 100.0 * F64(part) / F64(max(1, whole)) }

// How far across a chart a day begins.
pub fn across(day: Int) -> F64 { percent(day, offer.ministry_forecast.days) }

// Pressing or dragging on a plot picks a day.
pub view Plot(label: Str, children: view(), ...div) {
  var is_dragging = false

  fn pick(event: PointerEvent) {
    day = event.x / event.width * F64(offer.ministry_forecast.days)
    playback.go_to(day.to_int_clamped(0, playback.last_day))
  }

  <div
    class="plot"
    role="img"
    aria-label={label}
    on.pointerdown={
      @is_dragging = event.button == 0
      // A finger may be about to scroll the page, so it only counts once it moves sideways or
      // lifts.
      if @is_dragging and not event.touch { pick(event) }
    }
    on.pointermove={
      if @is_dragging and (not event.touch or event.dx.abs() > event.dy.abs()) { pick(event) }
    }
    on.pointerup={
      if @is_dragging { pick(event) }
      @is_dragging = false
    }
    on.pointercancel={@is_dragging = false}
    ...
  >
    children()
    <Cursor/>
  </div>
}

view Cursor() {
  <span class="cursor" style.left="{across(playback.day)}%"></span>
}

// The first band is at the bottom, and `top` is the value at the top of the chart.
pub view Bands(bands: List<Band>, top: Int) {
  live shapes = outlines(bands, top)

  <svg viewBox="0 0 {offer.ministry_forecast.days} 100" preserveAspectRatio="none">
    for ink, outline in @shapes key ink { <path class={ink} d={outline}/> }
  </svg>
}

fn outlines(bands: [Band], top: Int) -> Map<Literal, Text> {
  var found = Map<Literal, Text>()
  var floor = List.filled(bands.first()?.values.size else 0, 0)
  for band in bands {
    if band.values.all(value => value == 0) { continue }
    ceiling = List.filled_by(floor.size, day => floor[day] + band.values[day])
    found[band.ink] = "M{(edge(ceiling, top) + edge(floor, top).reversed()).join("L")}Z"
    floor = ceiling
  }

  found
}

fn edge(values: [Int], top: Int) -> List<Text> {
  List.filled_by(values.size, day => "{day} {(100.0 - percent(values[day], top)).to_fixed(2)}")
}

// A round number that's at least this much, for the top of a chart.
pub fn round_top(value: Int) -> Int {
  var scale = 1
  while scale * 100 < value { scale *= 10 }
  scale * ([10, 12, 16, 20, 30, 40, 50, 60, 80].first_where(step => step * scale >= value) else 100)
}

expect [0, 11, 100, 101, 45_000, 80_001].map(round_top) == [10, 12, 100, 120, 50_000, 100_000]

pub view Gridlines(top: Int) {
  for level in [top / 2, top] {
    <span class="gridline" style.bottom="{percent(level, top)}%">
      <span>{locale.compact(level)}</span>
    </span>
  }
}

// Every third month is named, and the first of each year has its year too.
pub view MonthAxis() {
  <div class="axis" aria-hidden="true">
    for at, month in offer.calendar.months() key at {
      if at % 3 != 0 { continue }
      <span style.left="{across(month.first)}%">
        {locale.month_name(month.name.month, short: true)}
        if at == 0 or month.name.month <= 3 { <b>" {month.name.year}"</b> }
      </span>
    }
  </div>
}
