// The traffic delay, drawn as a tide that rises across the columns. Each hotel is a pillar as tall
// as the delay that it can take, so the shortest goes under first.
import widgets/toasts
import ../rules/comparison { Column }
import ../rules/traffic { Delay, Period, max_delay }
import ../state
import ./drag_area { DragArea }
import ./slider { Slider }

live delay = state.plan.traffic.delay

fn percent_up(minutes: Int) -> F64 { (10_000.0 * F64(minutes) / F64(max_delay)).round() / 100.0 }

pub view TideControls() {
  <div class="tide-controls">
    <div>
      <h2>"Traffic delay"</h2>
      <label class="delay">
        <DelayField/>
        <span>
          if state.plan.traffic.period == :both { "min on each drive" } else { "min" }
        </span>
      </label>
      <div class="segmented" role="group" aria-label="Which drive is delayed">
        for period in Period.all {
          <button
            class="small"
            aria-pressed={state.plan.traffic.period == period}
            on.click={state.set_period(period)}
          >
            {period.label}
          </button>
        }
      </div>
    </div>
    <Slider
      class="delay-slider"
      aria-label="Traffic delay"
      aria-valuetext="{@delay} minutes"
      is_upright={true}
      max={max_delay}
      position={@delay}
      on.slide={state.set_delay(value)}
    />
    <small>
      <b>"Drag the orange line upward. "</b>
      "Each pillar is as tall as the delay that its hotel can take. One that’s under can’t win."
    </small>
  </div>
}

view DelayField() {
  // An entry that's turned down stays to be corrected, until the field is left or the line moves.
  var refused: Text? = none

  task follow_the_line {
    restart on @delay

    @refused = none
  }

  fn enter(text: Str) {
    if text.trim().to_int() is some(number) and Delay.of(number) is some(minutes) {
      @refused = none
      state.set_delay(minutes)
    } else {
      @refused = text
      toasts.show(
        "The delay wasn’t changed. Enter from 0 to {max_delay} minutes, such as 30.",
        kind: :error,
        duration: 10s,
      )
    }
  }

  <input
    aria-label="Minutes of delay"
    inputmode="numeric"
    aria-invalid={@refused is not none}
    value={@refused else "{@delay}"}
    on.change={enter(value)}
    on.blur={@refused = none}
  />
}

pub view Tide(column: Column) {
  <DragArea class="tide" on.drag={drag_to(value)}>
    <Pillar column={column}/>
    <div class="water" style.height="{percent_up(@delay)}%"><i class="grip" data-grip=""></i></div>
  </DragArea>
}

fn drag_to(share_down: F64) {
  state.set_delay(((1.0 - share_down) * F64(max_delay)).round().to_int_clamped(0, max_delay))
}

view Pillar(column: Column) {
  (minutes, label) = match column.breaking_point {
    none => (max_delay, "{max_delay}+ min")
    some(0) => (0, "Out even on clear roads")
    some(breaks_at) => (breaks_at - 1, "{breaks_at - 1} min")
  }

  <div
    class="pillar"
    class.under={not column.trial.works()}
    class.tall={minutes > max_delay * 3 / 4}
    style.height="{percent_up(minutes)}%"
  >
    <span>{label}</span>
  </div>
}
