// Each hotel's total, and beneath it the contributions that make it up.
import ../rules/comparison { Column }
import ../rules/scoring { Group, Measure, max_weight }
import ../state
import ../wording { money_text, points_text }
import ./dialogs
import ./row { Row }
import ./slider { Slider }
import ./steady_button { SteadyButton }
import ./tabbing { reveal_on_tab }

live best_total = state.plan.weights.best_total()

pub view ScoreRows() {
  <Row>
    <h2>"Total, weighted for your group"</h2>
    <GroupButtons/>
    view cell(column) { <Total column={column}/> }
  </Row>
  for measure in Measure.all {
    <Row data-measure={measure}>
      <WeightSlider measure={measure}/>
      view cell(column) { <Part column={column} measure={measure}/> }
    </Row>
  }
}

view GroupButtons() {
  <div class="segmented" role="group" aria-label="Kind of group">
    for group in Group.all {
      <SteadyButton
        id="group-{group.name}"
        class="small"
        aria-pressed={state.plan.weights == group.weights}
        on.click={state.set_weights(group.weights)}
      >
        {group.label}
      </SteadyButton>
    }
  </div>
}

view WeightSlider(measure: Measure) {
  live weight = state.plan.weights.get(measure)

  <div class="weight">
    <span class="measure">{measure.label}</span>
    <Slider
      class="weight-slider"
      aria-label="{measure.label} weight"
      max={max_weight}
      position={@weight}
      on.slide={state.set_weight(measure, value)}
    />
    <b>"× {@weight}"</b>
  </div>
}

view Total(column: Column) {
  <div class="score" class.void={column.rank is none}>
    <b class="total">{points_text(column.score.total)}</b>
    <span class="possible">" of {@best_total / 10}"</span>
    <div class="bar" aria-hidden="true">
      for part in column.score.contributions {
        if part.points() == 0 { continue }
        percent = 100.0 * F64(part.points()) / F64(@best_total)
        <i data-measure={part.measure} style.width="{percent}%"></i>
      }
    </div>
  </div>
}

view Part(column: Column, measure: Measure) {
  part = column.score.contributions[Int(measure)]

  <div class="part">
    <span class="fact">
      if measure == :cost { <BillButton column={column}/> } else { {fact_text(column, measure)} }
    </span>
    <small class="working">"{points_text(part.mark)} × {part.weight}"</small>
    <b class="points">{points_text(part.points())}</b>
  </div>
}

view BillButton(column: Column) {
  figures = fact_text(column, :cost)

  <SteadyButton
    id="bill-{column.id}"
    class="link"
    aria-label="Bill for {column.hotel.name}: {figures}"
    data-tip="See the bill"
    on.click={dialogs.open(:bill(column.id))}
    on.keyup={reveal_on_tab(event, "bill-{column.id}")}
  >
    {figures}
  </SteadyButton>
}

fn fact_text(column: Column, measure: Measure) -> Text {
  (hotel, bill) = (column.hotel, column.bill)
  currency = state.plan.tour.currency
  match measure {
    :cost => "{money_text(bill.per_passenger, currency)} each · {money_text(bill.total, currency)}"
    :parking => hotel.parking.label
    :luggage => hotel.luggage.label
    :walk => "{hotel.walk.with_commas()} m to the door"
  }
}
