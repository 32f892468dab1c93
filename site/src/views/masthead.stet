// The top of the page, with the tour and the answer.
import icons { Icon }
import ../state
import ../verdict { verdict }
import ./toolbar { Toolbar }

pub view Masthead() {
  live summary = verdict(state.compared)
  tour = state.plan.tour

  <header class="masthead pinned">
    <div class="tour">
      <p class="product"><Icon name={icons.bus}/>"Overnight Stop Comparison"</p>
      <h1>{tour.title}</h1>
      <p class="route">
        "{tour.passengers.with_noun("passenger", "passengers")} · {tour.first_day.place} → {tour.second_day.place}"
      </p>
    </div>
    <div class="verdict" class.stuck={state.winner_ids.is_empty()} role="status">
      <h2>{@summary.headline}</h2>
      <p>{@summary.detail}</p>
    </div>
    <Toolbar/>
  </header>
}
