// The ministry's made-up stock and use, which every lot is weighed against.
import locale
import extra/data_table
import ./lot_editor
import ./margin_fields { SupplyMargins }
import ./offer
import ./rules/catalog { Store }
import ./rules/ministry
import ./rules/needs
import ./words

pub view MinistryView() {
  <div class="ministry">
    <section class="needs">
      <h2>"What it will run short of"</h2>
      <p>"With no donation, through {locale.date(offer.calendar.last_date(), :month_and_year)}."</p>
      <NeedTable/>
    </section>
    <section>
      <h2>"Allow for slower use of each supply"</h2>
      if offer.has_margin { <p>"The tables here stay at the ministry's forecast."</p> }
      <SupplyMargins/>
    </section>
    <section class="stock">
      <h2>"What it has"</h2>
      <p>
        "As counted on {words.day(0, offer.calendar)}, with the orders that are on their way. The ministry's figures start over each month."
      </p>
      <StockTable/>
    </section>
    <section>
      <h2>"Where it's kept"</h2>
      <dl class="stats">
        for store in Store.all {
          <div>
            <dt>{store.label}</dt>
            <dd>{words.volume(offer.ministry_forecast.capacity(store))}</dd>
            <dd>{store.condition}</dd>
          </div>
        }
      </dl>
    </section>
  </div>
}

view NeedTable() {
  live columns = [
    data_table.column("supply", "Supply"),
    data_table.column("monthly_use", "Average monthly use"),
    data_table.column("runs_short", "First runs short"),
    data_table.column("shortage", "Units short"),
    data_table.actions_column("Offer", width: 96),
  ]
  live rows = needs.needs(offer.ministry_forecast, offer.calendar)
  live table =
    data_table.table(@rows, need => need.supply.name, @columns, default_sort: "runs_short")

  <data_table.Table table={@table} label="Needs">
    view cell(need, field) {
      match field {
        "supply" => <span>
          "{need.supply.label} " <small>{ministry.use_of(need.supply).season.label}</small>
        </span>
        "runs_short" => "{need.runs_short.map(date => locale.date(date)) else "Never"}"
        "actions" => {
          <button
            class="small"
            aria-label="Offer {need.supply.label}"
            disabled={offer.is_full}
            on.click={lot_editor.open_to_add(need.supply)}
          >
            "Offer"
          </button>
        }
        else => "{words.grouped(@table.cell_text(need, field))}"
      }
    }
  </data_table.Table>
}

view StockTable() {
  live columns = [
    data_table.column("supply", "Supply"),
    data_table.column("cartons", "Cartons"),
    data_table.column("units", "Units"),
    data_table.column("due", "Arrives"),
    data_table.column("expires", "Expires"),
    data_table.column("wasted", "Will expire unused"),
  ]
  live rows = needs.stock_lines(offer.ministry_forecast, offer.calendar)
  live table = data_table.table(@rows, line => "{line.supply.name} {line.expires}", @columns)

  <data_table.Table table={@table} label="Stock">
    view cell(line, field) {
      match field {
        "supply" => "{line.supply.label}"
        "due" => "{line.due.map(date => locale.date(date)) else "In stock"}"
        "expires" => "{locale.date(line.expires)}"
        else => "{words.grouped(@table.cell_text(line, field))}"
      }
    }
  </data_table.Table>
}
