import calls
import editing { Draft }
import form_state
import ../rules/tour { Currency, Tour }
import ../state
import ./field { Field }
import ./form_dialog { FormDialog }

pub view TourForm(on.close) {
  var draft = Draft.of(state.plan.tour)

  fn save(change: calls.Edit<Tour>) {
    state.set_tour(form_state.typed(change))
    on.close()
  }

  <FormDialog
    key="tour"
    heading="The two fixed days"
    edits={edit @draft}
    on.submit={save(form)}
    on.close={on.close()}
  >
    <div class="fields">
      <Field label="Tour"><input value={edit @draft.title} maxlength="60"/></Field>
      <Field label="Prices are in">
        <select value={edit @draft.currency}>
          for choice in Currency.all { <option value={choice.name}>{choice.label}</option> }
        </select>
      </Field>
    </div>
    <div class="fields thirds">
      <Field label="Passengers">
        <input inputmode="numeric" value={edit @draft.passengers}/>
      </Field>
      <Field label="Passengers sleeping alone">
        <input inputmode="numeric" value={edit @draft.alone}/>
      </Field>
      <Field label="Crew"><input inputmode="numeric" value={edit @draft.crew}/></Field>
    </div>
    <h3>"Day 1"</h3>
    <div class="fields">
      <Field label="Last sight of the day">
        <input value={edit @draft.first_day.place} maxlength="60"/>
      </Field>
      <Field label="Driver’s duty starts">
        <input type="time" value={edit @draft.first_day.duty_starts}/>
      </Field>
      <Field label="Coach leaves for the hotel">
        <input type="time" value={edit @draft.first_day.leaves}/>
      </Field>
      <Field label="Driving done by then (h:mm)">
        <input value={edit @draft.first_day.driving}/>
      </Field>
      <Field label="Driving since the last break">
        <input aria-describedby="since-break-hint" value={edit @draft.first_day.since_break}/>
      </Field>
      <small id="since-break-hint" class="hint">
        "Up to leaving for the hotel, as h:mm. If it’s blank, breaks are assumed to fall at the best times."
      </small>
    </div>
    <h3>"Day 2"</h3>
    <div class="fields thirds">
      <Field label="Group can leave from">
        <input type="time" value={edit @draft.earliest_departure}/>
      </Field>
      <Field label="Morning booking">
        <input value={edit @draft.second_day.booking} maxlength="60"/>
      </Field>
      <Field label="Must be there by">
        <input type="time" value={edit @draft.second_day.booked_for}/>
      </Field>
      <Field label="Sights after it">
        <input value={edit @draft.second_day.place} maxlength="60"/>
      </Field>
      <Field label="Driving after it (h:mm)">
        <input value={edit @draft.second_day.driving}/>
      </Field>
      <Field label="Driver’s duty ends">
        <input type="time" value={edit @draft.second_day.duty_ends}/>
      </Field>
    </div>
    <div class="fields">
      <Field label="Driving before the next break">
        <input aria-describedby="before-break-hint" value={edit @draft.second_day.before_break}/>
      </Field>
      <small id="before-break-hint" class="hint">
        "From the booking onward, as h:mm. If it’s blank, breaks are assumed to fall at the best times."
      </small>
    </div>
  </FormDialog>
}
