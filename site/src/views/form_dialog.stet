import form_state
import router
import widgets/dialog

const question = "Discard what you’ve typed?"

// A dialog round the form that has this id. A click outside does nothing, and once the form has
// been edited, Escape and a reload both ask first.
pub view FormDialog(label: Str, form_id: Str, on.close, children: view()) {
  live is_edited = form_state.is_dirty(form_id)

  task guard_against_leaving {
    run while @is_edited

    await router.ask_before_leaving(question)
  }

  action dismiss() {
    skip if running

    if @is_edited {
      is_agreed = await dialog.confirm(
        question,
        accept: "Discard",
        decline: "Keep editing",
        is_destructive: true,
      )
      if not is_agreed { return }
    }

    await on.close()
  }

  <dialog.AlertDialog class="roomy" aria-label={label} on.close={dismiss()}>
    children()
  </dialog.AlertDialog>
}
