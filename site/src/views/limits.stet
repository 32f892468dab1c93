// The planner's own limits on the driver's hours. Each applies at Enter, or when its field is left.
import widgets/toasts
import ../rules/clock { Hours, Minutes }
import ../rules/tour { Limits, Stint }
import ../state
import ../wording { break_notices }

table Limit     | label: Str            | unit: Str | wanted: Str {
  daily_driving | "Most driving a day"  | "h"       | "up to 24 hours, such as 9 or 9:30"
  daily_duty    | "Most duty a day"     | "h"       | "up to 24 hours, such as 13 or 12:30"
  night_rest    | "Least rest at night" | "h"       | "up to 24 hours, such as 11 or 9:30"
  stint         | "Break after driving" | "h"       | "from 0:15 to 24 hours, such as 4:30"
  break_length  | "Length of a break"   | "min"     | "up to 1440 minutes, such as 45"
}

fn shown(limits: Limits, limit: Limit) -> Text {
  match limit {
    :daily_driving => "{limits.daily_driving}"
    :daily_duty => "{limits.daily_duty}"
    :night_rest => "{limits.night_rest}"
    :stint => "{limits.stint}"
    :break_length => "{limits.break_length}"
  }
}

// This is none if the text doesn't suit that limit.
fn with_entry(limits: Limits, limit: Limit, text: Str) -> Limits? {
  match limit {
    :daily_driving => Limits { ..limits, daily_driving: try Hours.read(text) }
    :daily_duty => Limits { ..limits, daily_duty: try Hours.read(text) }
    :night_rest => Limits { ..limits, night_rest: try Hours.read(text) }
    :stint => Limits { ..limits, stint: try Stint.of(try Hours.read(text)) }
    :break_length => Limits { ..limits, break_length: try Minutes.of(try text.trim().to_int()) }
  }
}

pub view LimitFields() {
  <fieldset>
    <legend>"Enter your own limits."</legend>
    for limit in Limit.all { <LimitField limit={limit}/> }
  </fieldset>
  <div class="assumed" role="status">
    for notice in break_notices(state.plan.tour, state.plan.limits) { <p>{notice}</p> }
  </div>
}

view LimitField(limit: Limit) {
  fn enter(text: Str) {
    state.catch_up()
    if with_entry(state.plan.limits, limit, text) is some(limits) {
      state.set_limits(limits)
    } else {
      toasts.show(
        "“{limit.label}” wasn’t changed. Enter {limit.wanted}.",
        kind: :error,
        duration: 10s,
      )
    }
  }

  <label>
    <span>{limit.label}</span>
    <input value={shown(state.plan.limits, limit)} on.change={enter(value)}/>
    <small>{limit.unit}</small>
  </label>
}
