// The strip of both days, which runs down each column. All of them share one scale.
import ../rules/checks { Check, Trial }
import ../rules/clock { length_text, time_text }
import ../rules/strip_layout { Scale, deadline_height, night_height, place_labels }
import ../rules/timeline { Activity, stretches }
import ../state
import ../wording { moment_text }

const minutes_between_ticks = 3 * 60

live tour = state.plan.tour
live scale = Scale(@tour)

fn percent(ten_thousandths: Int) -> F64 { F64(ten_thousandths) / 100.0 }

fn percent_high(minutes: Int) -> F64 { percent(@scale.height(minutes)) }

fn percent_down(moment: Int) -> F64 { percent(@scale.place(moment)) }

pub view Strip(trial: Trial) {
  days = trial.days
  labels = place_labels(@tour, trial.reading(:dinner)?.allowed, days.rest_ends)
  is_within_rest = @scale.place(days.rest_starts) <= labels.night
    and labels.night + night_height <= @scale.place(days.rest_ends)

  <div class="strip">
    for i, stretch in stretches(days, state.plan.limits) key i {
      <div
        class="stretch"
        data-activity={stretch.activity}
        data-tip="{stretch.activity.label}, {time_text(stretch.from)} to {time_text(stretch.to)}"
        style.top="{percent_down(stretch.from)}%"
        style.height="{percent_high(stretch.to - stretch.from)}%"
      ></div>
    }
    if labels.dinner is some(top) {
      <Deadline trial={trial} check={:dinner} label="Dinner" place={top + deadline_height / 2}/>
    }
    // A day's figures bring their ground with them, since a late night can run beneath them.
    <dl class="figures first-day" data-activity={Activity.sightseeing} aria-label="Day 1">
      <Usage trial={trial} check={:first_driving} label="Driving"/>
      <Usage trial={trial} check={:first_duty} label="Duty"/>
    </dl>
    <dl
      class="figures night"
      class.displaced={not is_within_rest}
      style.top="{percent(labels.night)}%"
    >
      <div><dt>"Arrives"</dt><dd>{moment_text(days.reaches_hotel, 1)}</dd></div>
      <div><dt>"Rest from"</dt><dd>{moment_text(days.rest_starts, 1)}</dd></div>
      <div><dt>"Rest ends"</dt><dd>{moment_text(days.rest_ends, 2)}</dd></div>
      <div><dt>"Leaves"</dt><dd>{moment_text(days.leaves_hotel, 2)}</dd></div>
    </dl>
    <Deadline trial={trial} check={:booking} label={@tour.second_day.booking}/>
    <dl class="figures second-day" data-activity={Activity.sightseeing} aria-label="Day 2">
      <Usage trial={trial} check={:second_driving} label="Driving"/>
      <Usage trial={trial} check={:second_duty} label="Duty"/>
    </dl>
  </div>
}

view Usage(trial: Trial, check: Check, label: Str) {
  reading = trial.reading(check) else return

  <div class.over={reading.is_breach()}>
    <dt>{label}</dt>
    <dd>{length_text(reading.actual)} <span>" / {length_text(reading.allowed)}"</span></dd>
  </div>
}

view Deadline(trial: Trial, check: Check, label: Str, place: Int? = none) {
  reading = trial.reading(check) else return
  true_place = @scale.place(reading.allowed)
  drawn_at = place else true_place

  <div
    class="deadline"
    class.missed={reading.is_breach()}
    class.displaced={drawn_at != true_place}
    data-check={check}
    style.top="{percent(drawn_at)}%"
  >
    <span>"{time_text(reading.allowed)} {label}"</span>
  </div>
}

pub view Axis() {
  <div class="axis" aria-hidden="true">
    for tick in @scale.start.ceil_div(minutes_between_ticks)..=@scale.end / minutes_between_ticks {
      moment = tick * minutes_between_ticks
      is_midnight = moment % clock.minutes_a_day == 0
      <span class.midnight={is_midnight} style.top="{percent_down(moment)}%">
        if is_midnight { "Day {moment / clock.minutes_a_day + 1}" } else { {time_text(moment)} }
      </span>
    }
  </div>
}

pub view Legend() {
  <ul class="legend" aria-label="Key to the strips">
    for activity in Activity.all {
      <li><i data-activity={activity}></i>{activity.label}</li>
    }
  </ul>
}
