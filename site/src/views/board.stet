// The hotels in their columns. Each control sits beside the row that it changes.
import icons { Icon }
import ../rules/clock { length_text }
import ../rules/comparison { Column }
import ../state
import ../wording { breach_text, cause_text, spare_delay_text, shortage_cause_text, shortage_text }
import ./dialogs
import ./limits { LimitFields }
import ./row { Row }
import ./scores { ScoreRows }
import ./strip { Axis, Legend, Strip }
import ./tabbing { reveal_on_tab }
import ./tide { Tide, TideControls }

pub view Board() {
  <table class="board" aria-label="Hotels compared" style.--hotels="{state.columns.size}">
    <thead>
      <tr>
        <th scope="col" class="corner">
          <div class="controls">
            <h2>"Hotels along the road"</h2>
            <small>"Nearest to {state.plan.tour.first_day.place} first"</small>
          </div>
        </th>
        for i, column in state.columns { <Heading column={column} position={i}/> }
      </tr>
    </thead>
    <tbody>
      <Row>
        <div class="beside-axis">
          <h2>"The driver’s two days"</h2>
          <LimitFields/>
          <Legend/>
        </div>
        <Axis/>
        view cell(column) { <Strip trial={column.trial}/> }
      </Row>
      <Row>
        <TideControls/>
        view cell(column) {
          <Tide column={column}/>
          <Outcome column={column}/>
        }
      </Row>
      <ScoreRows/>
    </tbody>
  </table>
}

pub view EmptyBoard() {
  <div class="empty">
    <Icon name={icons.bed_double}/>
    <p>
      "Set the two fixed days under Edit tour, and then add each hotel that you’re considering."
    </p>
    <button class="primary" on.click={dialogs.add_hotel()}>"Add the first hotel"</button>
  </div>
}

view Heading(column: Column, position: Int) {
  hotel = column.hotel
  drive = length_text(hotel.evening_drive)

  <th
    id="hotel-{position}"
    scope="col"
    class="hotel"
    class.wins={state.winner_ids.has(column.id)}
    class.out={not column.trial.works()}
    on.keyup={reveal_on_tab(event, "hotel-{position}")}
  >
    <h3>
      <button
        class="link"
        aria-label="Timetable for {hotel.name}"
        data-tip="See the full timetable"
        on.click={dialogs.open(:timetable(column.id))}
      >
        {hotel.name}
      </button>
    </h3>
    <button
      class="ghost icon small screen-only"
      aria-label="Edit {hotel.name}"
      data-tip="Edit or remove"
      on.click={dialogs.open(:hotel(column.id))}
    >
      <Icon name={icons.pencil}/>
    </button>
    <div class="badges">
      <span class="rank" class.best={column.ranks_best()}>
        match column.rank {
          none => "Out"
          some(1) => "Best"
          some(rank) => "No. {rank}"
        }
      </span>
      if state.plan.is_booked(column.id) { <span class="booked">"Booked"</span> }
    </div>
    <small>
      if hotel.place.is_blank() { {drive} } else { "{hotel.place} · {drive}" }
    </small>
  </th>
}

view Outcome(column: Column) {
  tour = state.plan.tour

  <div class="outcome">
    if column.trial.works() {
      <strong class="works"><Icon name={icons.check}/>"Works"</strong>
      <small class="spare-delay">{spare_delay_text(column, state.plan)}</small>
    }
    for breach in column.trial.breaches() {
      <p class="breach">
        <strong>{breach_text(breach, tour)}</strong>
        <small>{cause_text(breach, column.trial.days, tour)}</small>
      </p>
    }
    if column.trial.rooms.missing_twins > 0 {
      <p class="breach">
        <strong>{shortage_text(column.trial.rooms)}</strong>
        <small>{shortage_cause_text(column.trial.rooms)}</small>
      </p>
    }
  </div>
}
