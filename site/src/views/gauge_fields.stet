// The part of the form that's for one place on the panel.
import ../form
import ../rules/draft { Draft }
import ../rules/instrument { Face }
import ../rules/place { Place }
import ../rules/setup { check }
import ../words { title_of }

fn reason_at(drafts: [Draft], place: Place) -> Text? {
  _ = check(drafts, place) catch fault { return fault.reason }
  none
}

pub view GaugeFields(place: Place) {
  live draft = form.drafts[Int(place)]
  live reason = reason_at(form.drafts, place)

  fn set(changed: Draft) { form.change(place, changed) }

  <fieldset id="fields-{place.name}" class.is-bad={@reason is not none}>
    <legend>{title_of(place)}</legend>
    <Field label="Name" text={@draft.name} on.type={set(Draft { ..@draft, name: value })}/>
    <Field label="Unit" text={@draft.unit} on.type={set(Draft { ..@draft, unit: value })}/>
    <label data-field="Face">
      "Face"
      <select value={@draft.face} on.change={set(Draft { ..@draft, face: value })}>
        for face in Face.all { <option value={face.name}>{face.name}</option> }
        if Face.from_name(@draft.face) is none {
          <option value={@draft.face}>{@draft.face}</option>
        }
      </select>
    </label>
    <Field label="Start" text={@draft.start} on.type={set(Draft { ..@draft, start: value })}/>
    <Field label="End" text={@draft.end} on.type={set(Draft { ..@draft, end: value })}/>
    <Field
      label="Tick's worth"
      text={@draft.worth}
      on.type={set(Draft { ..@draft, worth: value })}
    />
    <Field label="Low limit" text={@draft.low} on.type={set(Draft { ..@draft, low: value })}/>
    <Field label="High limit" text={@draft.high} on.type={set(Draft { ..@draft, high: value })}/>
    <label data-field="Out of service">
      <input
        type="checkbox"
        checked={@draft.is_tagged}
        on.change={set(Draft { ..@draft, is_tagged: checked })}
      />
      "Out of service"
    </label>
    if @reason is some(reason) { <small class="reason danger">{reason}</small> }
  </fieldset>
}

view Field(label: Str, text: Text, on.type: Text) {
  <label data-field={label}>
    {label}
    <input autocomplete="off" spellcheck="false" value={text} on.input={on.type(value)}/>
  </label>
}
