// What the three forms share.
import router
import widgets/dialog

const discard_question = "Discard what you've typed?"

// A form in a dialog. Only Cancel drops what has been typed into `draft` without asking.
// `subject` is the part of the job that Apply replaces, as it stands now.
pub view FormDialog<Subject: Copy + Equal + Owned, Draft: Copy + Equal + Owned>(
  title: Str,
  subject: Subject,
  draft: Draft,
  mistake: Text?,
  children: view(),
  on.apply,
  on.close,
  is_wide: Bool = false,
) {
  var first_subject = copy subject
  var first_draft = copy draft

  task guard_typing {
    run while draft != @first_draft

    await router.ask_before_leaving(discard_question)
  }

  action dismiss() {
    skip if running

    if draft == @first_draft or await may_discard() { await on.close() }
  }

  action apply() {
    skip if running

    if subject == @first_subject or await may_overwrite() { await on.apply() }
  }

  <dialog.AlertDialog aria-label={title} class="editor" class.wide={is_wide} on.close={dismiss()}>
    <form on.submit={apply()}>
      <h2>{title}</h2>
      children()
      <footer>
        if mistake is some(message) { <p class="mistake failing" role="alert">{message}</p> }
        <button type="button" on.click={on.close()}>"Cancel"</button>
        <button class="primary">"Apply"</button>
      </footer>
    </form>
  </dialog.AlertDialog>
}

fn may_discard() -> Bool {
  await dialog.confirm(
    discard_question,
    accept: "Discard",
    decline: "Keep editing",
    is_destructive: true,
  )
}

fn may_overwrite() -> Bool {
  await dialog.confirm(
    "Replace another tab's changes?",
    detail: "Since you opened this form, another tab has changed or removed what it shows.",
    accept: "Replace them",
    decline: "Keep editing",
    is_destructive: true,
  )
}

// What a field takes. `keys` is the keyboard that a phone shows for it.
pub table Figure | unit: Str | keys: Literal | placeholder: Str? {
  count          | ""        | "numeric"     | none
  weight         | "kg"      | "numeric"     | none
  limit          | "kg"      | "numeric"     | "no limit"
  length         | "m"       | "decimal"     | none
}

pub view FigureField(label: Str, kind: Figure, edit text: Text, hint: Str = "") {
  <label>
    {label}
    <span class="input">
      <input
        inputmode={kind.keys}
        aria-label={label}
        placeholder={kind.placeholder}
        value={edit @text}
      />
      {kind.unit}
    </span>
    if not hint.is_empty() { <small>{hint}</small> }
  </label>
}
