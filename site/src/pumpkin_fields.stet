// The fields of the forms that record and correct a pumpkin.
import editing { Draft }
import ../../src/details { Color, Details }
import ../../src/summary { Summary }
import ./layout { Field }
import ./pumpkin_picker { ParentField }
import ./pumpkin_views { PumpkinArt }

pub view NameFields(edit draft: Draft<Details>) {
  <div class="field-row">
    <Field
      label="Weight in pounds"
      inputmode="decimal"
      placeholder="1810.5"
      value={edit @draft.weight}
      required
    />
    <Field label="Grower's surname" value={edit @draft.grower_name} required/>
    <Field label="Year" inputmode="numeric" value={edit @draft.year} required/>
  </div>
}

pub view ParentFields(
  edit draft: Draft<Details>,
  mother: Summary? = none,
  pollinator: Summary? = none,
) {
  live is_same_parent = @draft.mother.value() is some(id) and @draft.pollinator.value() == id

  <div class="field-row">
    <ParentField
      label="Mother"
      hint="The pumpkin whose seed grew the plant that bore this one."
      value={edit @draft.mother}
      saved={mother}
    />
    <ParentField
      label="Pollinator"
      hint="The pumpkin whose seed grew the pollen plant. If it was selfed or sibbed, choose the mother again."
      value={edit @draft.pollinator}
      saved={pollinator}
    />
  </div>
  if @is_same_parent {
    <fieldset>
      <legend>"Was it selfed or sibbed?"</legend>
      <label>
        <input type="radio" value="selfed" checked={edit @draft.if_same_parent}/>
        "Selfed: one plant"
      </label>
      <label>
        <input type="radio" value="sibbed" checked={edit @draft.if_same_parent}/>
        "Sibbed: two plants from its seeds"
      </label>
    </fieldset>
  }
}

pub view DescriptionFields(edit draft: Draft<Details>) {
  <fieldset class="colors">
    <legend>"Color"</legend>
    for color in Color.all {
      <label>
        <input type="radio" value={color.name} checked={edit @draft.color}/>
        <PumpkinArt color={color}/>
        {color.name}
      </label>
    }
  </fieldset>
  <div>
    <label>
      "Notes"
      <textarea
        placeholder="Where it was weighed, its shape, how it went to the chart…"
        value={edit @draft.notes}
      ></textarea>
    </label>
  </div>
}
