// Fields for choosing a pumpkin by typing part of its name.
import calls
import editing { Draft }
import widgets/combobox { Option }
import ../../src/registry
import ../../src/summary { Summary }

// `on.pick` is given the pumpkin's id.
pub view PumpkinSearch(label: Str, on.pick: Text) {
  var typed = ""
  live found = Server.registry.suggest(@typed)
  live shown = calls.keep_previous(@found)

  <combobox.Combobox
    aria-label={label}
    placeholder="{label} by weight, grower or year"
    text={@typed}
    options={@shown.value else []}
    no_options="No pumpkin has that name."
    on.input={@typed = value}
    on.pick={
      @typed = ""
      on.pick(value.id)
    }
  >
    view row(pumpkin) { {pumpkin.name} }
  </combobox.Combobox>
}

// `saved` is the parent that the record has now, which the field shows at first.
pub view ParentField(label: Str, hint: Str, edit value: Draft<Text?>, saved: Summary?) {
  var typed = ""
  live found = Server.registry.suggest(@typed)

  <div>
    <label>
      {label}
      <combobox.SelectField
        aria-label={label}
        placeholder="Unknown"
        value={edit @value}
        options={@found?.map(as_option)}
        saved={saved.map(as_option)}
        no_options="No pumpkin has that name."
        not_an_option="Choose a pumpkin from the list, or leave this blank."
        on.search={@typed = value}
      />
      <small>{hint}</small>
    </label>
  </div>
}

fn as_option(pumpkin: Summary) -> Option { Option { value: pumpkin.id, label: pumpkin.name } }
