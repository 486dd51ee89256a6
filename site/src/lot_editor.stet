// The dialog for adding a lot, or changing one.
import time { Date }
import widgets/dialog
import ./advice_view { AdviceView }
import ./arrival_chart { ArrivalChart }
import ./lot_fields { LotFields }
import ./offer
import ./rules/catalog { Supply }
import ./rules/entry as entries { Entry }
import ./rules/lot as lots { Lot }
import ./words

// No saved lot has this id.
const new_id = 0

const lots_in_a_short_offer = 8

data Editing { id: Int, start: Entry }

var editing: Editing? = none

pub fn open_to_add(supply: Supply) {
  @editing = Editing { id: new_id, start: Entry.blank(supply) }
}

pub fn open_to_change(lot: Lot) { @editing = Editing { id: lot.id, start: Entry.of(lot) } }

fn close() { @editing = none }

pub view LotEditor() {
  if @editing is some(open) {
    <Editor key={open.id} id={open.id} start={open.start}/>
  }
}

view Editor(id: Int, start: Entry) {
  var entry = copy start

  // A new form isn't scolded for being empty until the donor tries to save it.
  var shows_problems = id != new_id

  live finished = @entry.lot(id, offer.calendar)

  fn save() {
    if @finished is some(lot) {
      if offer.save_lot(lot) { close() }
    } else if @entry.problems(offer.calendar).first() is some(first) {
      @shows_problems = true
      Window.focus("lot-{first.field.name}")
    }
  }

  // A click outside doesn't close this kind of dialog, so it can't lose what's been typed.
  <dialog.AlertDialog class="editor" aria-labelledby="editor-heading" on.close={close()}>
    // The browser's own check would stop an unreadable entry before save could say what's wrong.
    <form novalidate on.submit={save()}>
      <h2 id="editor-heading">
        if id == new_id { "Add a lot" } else { "Change this lot" }
      </h2>
      <LotFields entry={edit @entry} shows_problems={@shows_problems}/>
      <aside aria-label="Preview">
        if @finished is some(lot) {
          <Preview key={id} lot={Lot { ..lot, code: "" }} on.pick={@entry.arrives = value}/>
        } else {
          <p class="waiting">{words.waiting_for(@entry.problems(offer.calendar))}</p>
        }
      </aside>
      <footer>
        <button type="button" on.click={close()}>"Cancel"</button>
        <button class="primary">"Save lot"</button>
      </footer>
    </form>
  </dialog.AlertDialog>
}

// It isn't given the lot's number, so that typing one doesn't work everything out again.
view Preview(lot: Lot, on.pick: Date) {
  var settled = copy lot

  live advice = offer.advice_if_saved(@settled)

  // A long offer takes a noticeable time to weigh, so that waits for a pause in the typing.
  task settle {
    restart on lot

    if offer.lots.size > lots_in_a_short_offer { await sleep(400ms) }
    @settled = lot
  }

  <ArrivalChart lot={lot} on.pick={on.pick(value)}/>
  if @advice is some(advice) { <AdviceView advice={advice}/> }
}
