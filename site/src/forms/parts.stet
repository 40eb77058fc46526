// What the three forms share.
import widgets/dialog
import ./entries { Metres }

// A form in a dialog. A click outside does nothing, so that it can't lose what has been typed.
pub view FormDialog(
  title: Str,
  mistake: Text?,
  children: view(),
  on.apply,
  on.close,
  is_wide: Bool = false,
) {
  <dialog.AlertDialog aria-label={title} class="editor" class.wide={is_wide} on.close={on.close()}>
    <form on.submit={on.apply()}>
      <h2>{title}</h2>
      children()
      <footer>
        if mistake is some(message) { <p class="mistake failing" role="alert">{message}</p> }
        <button type="button" on.click={on.close()}>"Cancel"</button>
        <button class="primary">"Apply"</button>
      </footer>
    </form>
  </dialog.AlertDialog>
}

pub view NumberField(label: Str, edit number: Int?, unit: Str = "kg", hint: Str = "") {
  <label>
    {label}
    <span class="input">
      <input inputmode="numeric" aria-label={label} value={edit @number}/>{unit}
    </span>
    if not hint.is_empty() { <small>{hint}</small> }
  </label>
}

pub view LengthField(label: Str, edit length: Metres?, hint: Str = "") {
  <label>
    {label}
    <span class="input">
      <input inputmode="decimal" aria-label={label} value={edit @length}/>"m"
    </span>
    if not hint.is_empty() { <small>{hint}</small> }
  </label>
}
