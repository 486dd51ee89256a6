// The fields that describe a lot.
import time { Date }
import ./offer
import ./rules/catalog { Store, Supply }
import ./rules/entry as entries { Entry, Field }
import ./rules/lot { Timing }
import ./words

pub view LotFields(edit entry: Entry, shows_problems: Bool) {
  fn problem(field: Field) -> Text? {
    if shows_problems { @entry.problem_with(field, offer.calendar) } else { none }
  }

  <div class="fields">
    <div class="line">
      <label>
        "Supply"
        <select value={@entry.supply} on.change={@entry.change_supply(value)}>
          for supply in Supply.all { <option value={supply.name}>{supply.label}</option> }
        </select>
      </label>
      <label>
        "Lot number"
        <input placeholder="Optional" maxlength="40" autocomplete="off" value={edit @entry.code}/>
      </label>
    </div>
    <div class="line">
      <CountField
        label="Cartons"
        field={:cartons}
        count={edit @entry.cartons}
        problem={problem(:cartons)}
      />
      <CountField
        label="Units per carton"
        field={:pack_size}
        count={edit @entry.pack_size}
        problem={problem(:pack_size)}
        on.input={@entry.entered.add(:pack_size)}
      />
      <CountField
        label="Liters per carton"
        field={:liters}
        count={edit @entry.liters}
        problem={problem(:liters)}
        on.input={@entry.entered.add(:liters)}
      />
    </div>
    <label>
      "Storage"
      <select value={edit @entry.store} on.change={@entry.entered.add(:store)}>
        for store in Store.all {
          <option value={store.name}>"{store.label}: {store.condition}"</option>
        }
      </select>
    </label>
    if words.storage_warning("This lot", @entry.supply, @entry.store) is some(warning) {
      <p class="alert warning storage-warning" role="alert">{warning}</p>
    }
    <div class="line">
      <DateField
        label="Expiry date"
        field={:expires}
        date={edit @entry.expires}
        problem={problem(:expires)}
      />
      <DateField
        label="Arrival date"
        field={:arrives}
        date={edit @entry.arrives}
        problem={problem(:arrives)}
      />
    </div>
    <label>
      "It can arrive"
      <select value={edit @entry.timing}>
        for timing in Timing.all { <option value={timing.name}>{timing.label}</option> }
      </select>
    </label>
  </div>
}

view CountField(label: Str, field: Field, edit count: Int?, problem: Text?, ...input) {
  <Checked label={label} field={field} problem={problem}>
    <input
      id="lot-{field.name}"
      inputmode="numeric"
      autocomplete="off"
      aria-invalid={problem is not none}
      aria-describedby="problem-{field.name}"
      value={edit @count}
      ...
    />
  </Checked>
}

view DateField(label: Str, field: Field, edit date: Date?, problem: Text?) {
  <Checked label={label} field={field} problem={problem}>
    <input
      id="lot-{field.name}"
      type="date"
      aria-invalid={problem is not none}
      aria-describedby="problem-{field.name}"
      value={edit @date}
    />
  </Checked>
}

view Checked(label: Str, field: Field, problem: Text?, children: view()) {
  <div>
    <label>{label} children()</label>
    if problem is some(message) {
      <small id="problem-{field.name}" class="field-error">{message}</small>
    }
  </div>
}
