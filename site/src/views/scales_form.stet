import calls
import editing { Draft }
import form_state
import ../rules/scoring { Scales }
import ../state
import ./field { Field }
import ./form_dialog { FormDialog }

pub view ScalesForm(on.close) {
  var draft = Draft.of(state.plan.scales)

  fn save(change: calls.Edit<Scales>) {
    state.set_scales(form_state.typed(change))
    on.close()
  }

  <FormDialog
    key="scales"
    heading="What’s cheap, dear and too far?"
    label="Scales"
    edits={edit @draft}
    on.submit={save(form)}
    on.close={on.close()}
  >
    <div class="fields thirds">
      <Field label="Price that gets 10">
        <input inputmode="decimal" value={edit @draft.good_price}/>
      </Field>
      <Field label="Price that gets 0">
        <input inputmode="decimal" value={edit @draft.worst_price}/>
      </Field>
      <Field label="Walk that gets 0 (m)">
        <input inputmode="numeric" value={edit @draft.worst_walk}/>
      </Field>
    </div>
  </FormDialog>
}
