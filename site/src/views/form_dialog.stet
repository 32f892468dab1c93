import form_state
import router
import widgets/dialog

// Only one form is open at a time.
const form_id: HtmlName = "open-form"

const question = "Discard what you’ve typed?"

// A form in a dialog, with its heading, Cancel and Save. A click outside does nothing, and once the
// form has been edited, Escape and a reload both ask first.
pub view FormDialog(
  heading: Str,
  // What a screen reader calls the dialog, if that isn't its heading.
  label: Str? = none,
  on.close,
  children: view(),
  other_buttons: view(),
  ...form,
) {
  live is_edited = form_state.is_dirty(form_id)

  task guard_against_leaving {
    run while @is_edited

    await router.ask_before_leaving(question)
  }

  action dismiss() {
    skip if running

    if @is_edited {
      is_agreed = await dialog.confirm(
        question,
        accept: "Discard",
        decline: "Keep editing",
        is_destructive: true,
      )
      if not is_agreed { return }
    }

    await on.close()
  }

  <dialog.AlertDialog class="roomy" aria-label={label else heading} on.close={dismiss()}>
    <form id={form_id} ...>
      <h2>{heading}</h2>
      children()
      <footer>
        other_buttons()
        <button type="button" class="end" on.click={on.close()}>"Cancel"</button>
        <button class="primary">"Save"</button>
      </footer>
    </form>
  </dialog.AlertDialog>
}
