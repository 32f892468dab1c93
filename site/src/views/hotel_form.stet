import calls
import editing { Draft }
import form_state
import widgets/toasts
import ../rules/tour { Hotel, Luggage, Parking, Quote }
import ../state
import ./field { Field }
import ./form_dialog { FormDialog }

data Entry { hotel: Hotel, is_booked: Bool = false }

// One hotel of the plan, which another tab may change or remove while its form is open.
helper follow_hotel(id: Str) {
  // This is none for a new hotel, and for one that has been removed.
  pub live in_plan: Entry? =
    state.plan.hotels.get(id).map(hotel => Entry { hotel, is_booked: state.plan.is_booked(id) })

  // This outlasts a removal, so that the form's fields do too.
  pub var last_known: Entry? = @in_plan
  pub live is_removed = @in_plan is none and @last_known is not none

  task follow {
    run while @in_plan is not none
    restart on @in_plan

    @last_known = @in_plan
  }
}

// Edits the hotel that has this id, or adds it if it isn't in the plan.
pub view HotelForm(id: Str, on.close) {
  live saved = follow_hotel(id)

  // A new hotel's draft is switched on, so that saving it untouched shows what's missing.
  var draft = Draft.of(@saved.last_known).preset((edit new) => new.switch(true))
  var opened_with_quote = @saved.in_plan is some(entry) and entry.hotel.quote != Quote {}

  // Passing `form` to this has Stet check it, and end the handler if there's something to show: a
  // mistake, or an edit from another tab that this Save would overwrite.
  fn checked(change: calls.Edit<Entry?>) -> Entry? { form_state.typed(change) }

  // A removed hotel has no edits left to overwrite, so it skips that check unless it has a mistake.
  fn brought_back() -> Entry? {
    if @saved.is_removed { @draft.value() } else { none }
  }

  fn save(entry: Entry) {
    state.save_hotel(id, entry.hotel, entry.is_booked)
    on.close()
  }

  <FormDialog
    key={id}
    heading={if @saved.in_plan is some(entry) { "Edit {entry.hotel.name}" } else { "Add a hotel" }}
    edits={edit @draft}
    on.submit={save(brought_back() else checked(form) else return)}
    on.close={on.close()}
  >
    <MainFields entry={edit @draft}/>
    // It's folded away unless it has entries, so that a hotel with just a price is quick to add.
    <details open={@opened_with_quote}>
      <summary>"Supplements, fees and rooms held (optional)"</summary>
      <QuoteFields quote={edit @draft.hotel.quote}/>
    </details>
    view other_buttons() {
      if @saved.in_plan is some(entry) {
        <RemoveButton id={id} hotel={entry.hotel} on.click={on.close()}/>
      }
    }
  </FormDialog>
}

view MainFields(edit entry: Draft<Entry?>) {
  <div class="fields">
    <Field label="Name"><input value={edit @entry.hotel.name} maxlength="60"/></Field>
    <Field label="Town or village">
      <input value={edit @entry.hotel.place} maxlength="60"/>
    </Field>
  </div>
  <label><input type="checkbox" checked={edit @entry.is_booked}/>"Already booked"</label>
  <h3>"Times, in minutes on clear roads"</h3>
  <div class="fields">
    <Field label="Drive from {state.plan.tour.first_day.place}">
      <input inputmode="numeric" value={edit @entry.hotel.evening_drive}/>
    </Field>
    <Field label="Drive to {state.plan.tour.second_day.booking}">
      <input inputmode="numeric" value={edit @entry.hotel.morning_drive}/>
    </Field>
    <Field label="Bags and parking, each way">
      <input inputmode="numeric" value={edit @entry.hotel.handling}/>
    </Field>
    <Field label="Dinner time, if it’s booked">
      <input type="time" value={edit @entry.hotel.dinner}/>
    </Field>
  </div>
  <h3>"What it’s scored on"</h3>
  <div class="fields">
    <Field label="Price per passenger sharing ({state.plan.tour.currency.symbol})">
      <input inputmode="decimal" value={edit @entry.hotel.price}/>
    </Field>
    <Field label="Walk from coach to door (m)">
      <input inputmode="numeric" value={edit @entry.hotel.walk}/>
    </Field>
    <Field label="Coach parking">
      <select value={edit @entry.hotel.parking}>
        for choice in Parking.all { <option value={choice.name}>{choice.label}</option> }
      </select>
    </Field>
    <Field label="Luggage handling">
      <select value={edit @entry.hotel.luggage}>
        for choice in Luggage.all { <option value={choice.name}>{choice.label}</option> }
      </select>
    </Field>
  </div>
}

view QuoteFields(edit quote: Draft<Quote>) {
  symbol = state.plan.tour.currency.symbol

  <div class="fields">
    <Field label="Single supplement ({symbol})">
      <input inputmode="decimal" value={edit @quote.single_supplement}/>
    </Field>
    <Field label="Twin-for-one supplement ({symbol})">
      <input
        inputmode="decimal"
        placeholder="Same as the single supplement"
        value={edit @quote.twin_supplement}
      />
    </Field>
    <Field label="Crew room, each ({symbol})">
      <input inputmode="decimal" value={edit @quote.crew_room}/>
    </Field>
    <Field label="Porterage per passenger ({symbol})">
      <input inputmode="decimal" value={edit @quote.porterage}/>
    </Field>
    <Field label="Parking fee ({symbol})">
      <input inputmode="decimal" value={edit @quote.parking_fee}/>
    </Field>
    <Field label="One free place for every (paying passengers)">
      <input inputmode="numeric" placeholder="No free places" value={edit @quote.one_free_per}/>
    </Field>
    <Field label="Twins held">
      <input
        inputmode="numeric"
        placeholder="As many as are needed"
        value={edit @quote.twins_held}
      />
    </Field>
    <Field label="Singles held">
      <input
        inputmode="numeric"
        placeholder="As many as are needed"
        value={edit @quote.singles_held}
      />
    </Field>
  </div>
}

view RemoveButton(id: Str, hotel: Hotel, ...button) {
  <button type="button" class="ghost danger" on.click={remove(id, hotel)} ...>"Remove"</button>
}

action remove(id: Text, hotel: Hotel) {
  overlap if running

  state.remove_hotel(id)
  is_wanted = await toasts.show_with_button("Removed {hotel.name}.", "Put it back")
  if is_wanted { state.put_back(id, hotel) }
}

// A hotel's times belong to its own tour, so the offer to put it back ends if that changes.
task withdraw_offers {
  restart on state.plan.tour

  remove.stop()
}
