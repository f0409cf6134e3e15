// A form's field, whose hint gives way to advice if the mistake is in it.
import ../text/mistake { Field, Mistake }

pub view Input(field: Field, label: Str, edit text: Text, mistake: Mistake?, hint: Str = "") {
  live is_wrong = mistake?.field == field

  <label>
    {label}
    <input
      id="entry-{field.name}"
      aria-label={label}
      aria-describedby="hint-{field.name}"
      aria-invalid={@is_wrong}
      autocomplete="off"
      value={edit @text}
    />
    <small id="hint-{field.name}" class.danger={@is_wrong}>
      if mistake is some(it) and @is_wrong { {it.advice} } else { {hint} }
    </small>
  </label>
}

pub fn focus_on(mistake: Mistake) {
  if mistake.field is some(field) { Window.focus("entry-{field.name}") }
}
