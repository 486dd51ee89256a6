// The final offer, to print, copy or download.
import browser
import icons { Icon }
import locale
import extra/data_table
import widgets/toasts
import ./letter { Part, Style }
import ./offer
import ./rules/manifest { Shipment }
import ./words

pub view LetterView() {
  if letter.shipments.is_empty() {
    <div class="sheet">
      <h2>"There's nothing to offer yet"</h2>
      <PartView part={letter.example_note}/>
      <p>
        if offer.lots.is_empty() {
          "Add a lot, and the part of it that's useful will be written up here."
        } else {
          "No part of these lots can be recommended, for the reasons below."
        }
      </p>
      <PartView part={letter.margin_note}/>
      <PartView part={letter.not_included}/>
    </div>
  } else {
    <Sender/>
    <Buttons/>
    <article class="sheet">
      for at, part in letter.parts key at { <PartView part={part}/> }
    </article>
  }
}

view Sender() {
  <div class="sender">
    <label>
      "Your organization"
      <input autocomplete="organization" value={offer.donor} on.input={offer.set_donor(value)}/>
    </label>
    <label>
      "How to reach you"
      <input autocomplete="email" value={offer.contact} on.input={offer.set_contact(value)}/>
    </label>
  </div>
}

view PartView(part: Part) {
  match part {
    :title(name, date) => <header><h2>{name}</h2><span>{date}</span></header>
    :paragraphs(style, lines) => for at, line in lines key at {
      <Paragraph style={style} text={line}/>
    }
    :deliveries(heading) => <Deliveries label={heading}/>
    :list(heading, lines) => <Notes heading={heading} lines={lines}/>
    :promise(assurance, terms) => <div class="promise">
      <p class="assurance">{assurance}</p><p>{terms}</p>
    </div>
  }
}

view Paragraph(style: Style, text: Str) {
  match style {
    :plain => <p>{text}</p>
    :opening => <p class="opening">{text}</p>
    :example => <p class="alert warning" role="note">{text}</p>
    :margins => <p class="margins">{text}</p>
    :storage => <p class="alert warning storage-warning" role="note">{text}</p>
  }
}

view Deliveries(label: Str) {
  live columns = [
    data_table.column("date", "Deliver on", sortable: false),
    data_table.column("supply", "Lot", sortable: false, cell_class: "wrap"),
    data_table.column("cartons", "Cartons", sortable: false),
    data_table.column("units", "Units", sortable: false),
    data_table.column("storage", "Storage", sortable: false),
    data_table.column("expires", "Expires", sortable: false),
  ]

  // One page has room for every delivery that an offer can have.
  live table = data_table.table(
    letter.shipments,
    it => "{it.lot_id} {it.date}",
    @columns,
    data_table.Query { page_size: 100 },
  )

  <data_table.Table table={@table} label={label} class="in-pane">
    view cell(shipment, field) {
      match field {
        "date" => <DeliveryDate shipment={shipment}/>
        "supply" => <span>"{shipment.supply.label} " <small>{shipment.code}</small></span>
        "expires" => "{locale.date(shipment.expires)}"
        else => "{words.grouped(@table.cell_text(shipment, field))}"
      }
    }
  </data_table.Table>
}

view DeliveryDate(shipment: Shipment) {
  <span>
    <b>"{locale.date(shipment.date)} "</b>
    if shipment.date != shipment.typed {
      <small class="moved">"moved from {locale.date(shipment.typed)}"</small>
    }
  </span>
}

view Notes(heading: Str, lines: List<Text>) {
  if lines.is_empty() { return }

  <section class="notes" aria-label={heading}>
    <h3 class="eyebrow">{heading}</h3>
    <ul>
      for at, line in lines key at { <li>{line}</li> }
    </ul>
  </section>
}

view Buttons() {
  <div class="buttons">
    <button class="primary" on.click={Window.print()}><Icon name={icons.printer}/>"Print"</button>
    <button on.click={copy_letter()}><Icon name={icons.clipboard}/>"Copy as text"</button>
    <button on.click={Files.download(File([manifest.as_csv(letter.shipments)], letter.file_name))}>
      <Icon name={icons.download}/>"Download CSV"
    </button>
    <span>"This page sends nothing to anyone."</span>
  </div>
}

action copy_letter() {
  skip if running

  if await Clipboard.write(letter.as_text()) {
    toasts.show("Copied the offer.", kind: :success)
  } else {
    toasts.show("This browser wouldn't copy it.", kind: :error)
  }
}
