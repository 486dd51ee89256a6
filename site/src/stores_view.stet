// The three stores as they stand on the chosen day, each with its load over the two years.
import ./playback
import ./plot { Band, Bands, Plot }
import ./rules/catalog { Store }
import ./rules/space as spaces { Space }
import ./rules/stockpile { Stockpile }
import ./words

const shelves = 4
const boxes_on_a_shelf = 10
const boxes_in_a_store = shelves * boxes_on_a_shelf
const yard_columns = 3
const boxes_in_the_yard = 18

pub view StoresView() {
  <div class="stores">
    for store in Store.all { <StoreView store={store}/> }
  </div>
  <ul class="legend">
    <li class="ink-own">"The ministry's cartons"</li>
    <li class="ink-gift">"Your cartons"</li>
    <li class="ink-expired">"No room"</li>
  </ul>
}

view StoreView(store: Store) {
  live capacity = playback.stockpile.capacity(store)
  live space = spaces.space_on(playback.stockpile, store, playback.day)

  <figure class="store {store.name}">
    <Building boxes={boxes_for(@space, @capacity)}/>
    <figcaption>
      <strong>{store.label}</strong>
      <span class="load">
        "{@space.total().with_commas()} " <span>"of {words.volume(@capacity)}"</span>
      </span>
      if @space.excess > 0 {
        <span class="excess">"{words.volume(@space.excess)} over"</span>
      }
    </figcaption>
    <LoadChart store={store}/>
  </figure>
}

// Each box that's drawn stands for a fortieth of the store. They're rounded up, so that even a
// little stock, or a little excess, can be seen.
fn boxes_for(space: Space, capacity: Int) -> Space {
  inside = ((space.own + space.donated) * boxes_in_a_store).ceil_div(capacity)
  donated = (space.donated * boxes_in_a_store).ceil_div(capacity)
  excess = (space.excess * boxes_in_a_store).ceil_div(capacity)
  Space { own: inside - donated, donated, excess: min(excess, boxes_in_the_yard) }
}

view Building(boxes: Space) {
  <svg viewBox="0 0 222 122" aria-hidden="true">
    <path class="walls" d="M6 120V24L85 5L164 24V120"/>
    <path class="roof" d="M2 25L85 5L168 25"/>
    for shelf in 0..shelves { <path class="shelf" d="M10 {116 - shelf * 22}H160"/> }
    for box in 0..boxes.own + boxes.donated {
      <Box
        x={11 + box % boxes_on_a_shelf * 15}
        y={100 - box / boxes_on_a_shelf * 22}
        ink={if box < boxes.own { "ink-own" } else { "ink-gift" }}
      />
    }
    for box in 0..boxes.excess {
      row = box / yard_columns
      <Box x={172 + box % yard_columns * 15 + row % 2 * 3} y={104 - row * 16} ink="ink-expired"/>
    }
    <path class="ground" d="M0 120H222"/>
  </svg>
}

view Box(x: Int, y: Int, ink: Literal) {
  <g class="box {ink}">
    <rect x={x} y={y} width="13" height="15" rx="1.5"/>
    <rect class="tape" x={x + 5} y={y} width="3" height="6"/>
  </g>
}

view LoadChart(store: Store) {
  live capacity = playback.stockpile.capacity(store)
  live peak = playback.stockpile.load(store).max() else 0
  live top = max(@peak, @capacity * 5 / 4)
  live bands = load_bands(playback.stockpile, store)

  <Plot
    class="load-chart"
    label="Over two years, the {words.store_name(store)} has to hold up to {words.volume(@peak)}"
  >
    <Bands bands={@bands} top={@top}/>
    <span class="capacity" style.bottom="{plot.percent(@capacity, @top)}%">"full"</span>
  </Plot>
}

fn load_bands(stockpile: Stockpile, store: Store) -> List<Band> {
  days = List.filled_by(stockpile.days, day => spaces.space_on(stockpile, store, day))
  [
    Band { ink: "ink-own", values: days.map(space => space.own) },
    Band { ink: "ink-gift", values: days.map(space => space.donated) },
    Band { ink: "ink-expired", values: days.map(space => space.excess) },
  ]
}
