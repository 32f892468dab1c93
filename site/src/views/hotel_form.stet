import calls
import editing { Draft }
import form_state
import widgets/toasts
import ../rules/tour { Hotel, Luggage, Parking, Quote }
import ../state
import ./field { Field }
import ./form_dialog { FormDialog }

data Entry { hotel: Hotel, is_booked: Bool = false }

// Edits the hotel that has this id, or adds one if there's none.
pub view HotelForm(id: Str, on.close) {
  live saved: Entry? =
    state.plan.hotels.get(id).map(hotel => Entry { hotel, is_booked: state.plan.is_booked(id) })

  // If another tab removes the hotel, the form keeps what it had, and saving brings it back.
  var last_saved: Entry? = @saved
  live edited = if @saved is none { @last_saved } else { @saved }

  task remember {
    restart on @saved

    if @saved is not none { @last_saved = @saved }
  }

  var opened_with_quote = @saved is some(entry) and entry.hotel.quote != Quote {}

  // A new hotel's draft is switched on, so that saving it untouched shows what's missing.
  var draft = Draft.of(@edited).preset((edit new) => new.switch(true))

  fn save_checked(change: calls.Edit<Entry?>) { save(form_state.typed(change) else return) }

  fn save(entry: Entry) {
    state.save_hotel(id, entry.hotel, entry.is_booked)
    on.close()
  }

  title = if @saved is some(entry) { "Edit {entry.hotel.name}" } else { "Add a hotel" }

  <FormDialog
    key={id}
    heading={title}
    edits={edit @draft}
    on.submit={
      // Reading `form` stops once over another tab's edits, but a removed hotel has none to lose.
      is_removed = @saved is none and @last_saved is not none
      if is_removed and @draft.value() is some(entry) { save(entry) } else { save_checked(form) }
    }
    on.close={on.close()}
  >
    <div class="fields">
      <Field label="Name"><input value={edit @draft.hotel.name} maxlength="60"/></Field>
      <Field label="Town or village">
        <input value={edit @draft.hotel.place} maxlength="60"/>
      </Field>
    </div>
    <label><input type="checkbox" checked={edit @draft.is_booked}/>"Already booked"</label>
    <h3>"Times, in minutes on clear roads"</h3>
    <div class="fields">
      <Field label="Drive from {state.plan.tour.first_day.place}">
        <input inputmode="numeric" value={edit @draft.hotel.evening_drive}/>
      </Field>
      <Field label="Drive to {state.plan.tour.second_day.booking}">
        <input inputmode="numeric" value={edit @draft.hotel.morning_drive}/>
      </Field>
      <Field label="Bags and parking, each way">
        <input inputmode="numeric" value={edit @draft.hotel.handling}/>
      </Field>
      <Field label="Dinner time, if it’s booked">
        <input type="time" value={edit @draft.hotel.dinner}/>
      </Field>
    </div>
    <h3>"What it’s scored on"</h3>
    <div class="fields">
      <Field label="Price per passenger sharing ({state.plan.tour.currency.symbol})">
        <input inputmode="decimal" value={edit @draft.hotel.price}/>
      </Field>
      <Field label="Walk from coach to door (m)">
        <input inputmode="numeric" value={edit @draft.hotel.walk}/>
      </Field>
      <Field label="Coach parking">
        <select value={edit @draft.hotel.parking}>
          for choice in Parking.all { <option value={choice.name}>{choice.label}</option> }
        </select>
      </Field>
      <Field label="Luggage handling">
        <select value={edit @draft.hotel.luggage}>
          for choice in Luggage.all { <option value={choice.name}>{choice.label}</option> }
        </select>
      </Field>
    </div>
    // It's folded away unless it has entries, so that a hotel with just a price is quick to add.
    <details open={@opened_with_quote}>
      <summary>"Supplements, fees and rooms held (optional)"</summary>
      <QuoteFields quote={edit @draft.hotel.quote}/>
    </details>
    view other_buttons() {
      if @saved is some(entry) {
        <button
          type="button"
          class="ghost danger"
          on.click={
            remove(id, entry.hotel)
            on.close()
          }
        >
          "Remove"
        </button>
      }
    }
  </FormDialog>
}

view QuoteFields(edit quote: Draft<Quote>) {
  symbol = state.plan.tour.currency.symbol

  <div class="fields">
    <Field label="Single supplement ({symbol})">
      <input inputmode="decimal" value={edit @quote.single_supplement}/>
    </Field>
    <Field label="Twin-for-one supplement ({symbol})">
      <input
        inputmode="decimal"
        placeholder="Same as the single supplement"
        value={edit @quote.twin_supplement}
      />
    </Field>
    <Field label="Crew room, each ({symbol})">
      <input inputmode="decimal" value={edit @quote.crew_room}/>
    </Field>
    <Field label="Porterage per passenger ({symbol})">
      <input inputmode="decimal" value={edit @quote.porterage}/>
    </Field>
    <Field label="Parking fee ({symbol})">
      <input inputmode="decimal" value={edit @quote.parking_fee}/>
    </Field>
    <Field label="One free place for every (paying passengers)">
      <input inputmode="numeric" placeholder="No free places" value={edit @quote.one_free_per}/>
    </Field>
    <Field label="Twins held">
      <input
        inputmode="numeric"
        placeholder="As many as are needed"
        value={edit @quote.twins_held}
      />
    </Field>
    <Field label="Singles held">
      <input
        inputmode="numeric"
        placeholder="As many as are needed"
        value={edit @quote.singles_held}
      />
    </Field>
  </div>
}

action remove(id: Text, hotel: Hotel) {
  overlap if running

  state.remove_hotel(id)
  is_wanted = await toasts.show_with_button("Removed {hotel.name}.", "Put it back")
  if is_wanted { state.put_back(id, hotel) }
}

// A hotel's times belong to its own tour, so the offer to put it back ends if that changes.
task withdraw_offers {
  restart on state.plan.tour

  remove.stop()
}
