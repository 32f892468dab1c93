// One hotel's two days in full, to read through or hand to the driver.
import fields
import extra/data_table
import ../rules/checks { Check, Reading }
import ../rules/clock { length_text, minutes_a_day, time_text }
import ../rules/comparison { Column }
import ../rules/timeline { Stretch, stretches }
import ../rules/traffic { Traffic }
import ../state
import ../wording { moment_text }
import ./print_dialog { PrintDialog }

data Entry is fields.Fields { time: Text, activity: Text, length: Text }

data Margin is fields.Fields {
  check: Text,
  planned: Text,
  allowed: Text,
  left: Text,
  is_breach: Bool,
}

const entry_columns = [
  data_table.column("time", "From", sortable: false, width: 112),
  data_table.column("activity", "What", sortable: false, cell_class: "wrap"),
  data_table.column("length", "For", sortable: false, width: 72, numeric: true),
]

const margin_columns = [
  data_table.column("check", "Limit or booking", sortable: false, cell_class: "wrap"),
  data_table.column("planned", "Planned", sortable: false),
  data_table.column("allowed", "Allowed", sortable: false),
  data_table.column("left", "Margin", sortable: false, numeric: true),
]

pub view Timetable(column: Column, on.close) {
  live entries = stretches(column.trial.days, state.plan.limits).map(it => entry(it, column))
  live entry_table = data_table.table(@entries, row => row.time, entry_columns, is_paged: false)
  live margins = column.trial.readings.filter(is_listed)
    .sorted_by(reading => Int(reading.check))
    .map(it => margin(it))
  live margin_table = data_table.table(@margins, row => row.check, margin_columns)

  <PrintDialog heading="A night at {column.hotel.name}" label="Timetable" on.close={on.close()}>
    <p class="muted">{traffic_text(state.plan.traffic)}</p>
    <data_table.Table class="margins" table={@margin_table} label="Margins">
      view cell(row, field) {
        <span class.danger={row.is_breach}>{@margin_table.cell_text(row, field)}</span>
      }
    </data_table.Table>
    <data_table.Table class="entries" table={@entry_table} label="The two days" cards={false}/>
  </PrintDialog>
}

fn traffic_text(traffic: Traffic) -> Text {
  if traffic.delay == 0 { return "On clear roads." }
  drive = if traffic.period == :both { "each" } else { "the {traffic.period.name}" }
  "With {traffic.delay} min of delay on {drive} drive."
}

fn entry(stretch: Stretch, column: Column) -> Entry {
  tour = state.plan.tour
  is_first_day = stretch.from < column.trial.days.rest_starts
  is_late = column.trial.reading(:booking)?.is_breach() else false
  activity: Text = match stretch.activity {
    :sightseeing if is_first_day => "Sightseeing, ending at {tour.first_day.place}"
    :sightseeing if is_late => "Too late for {tour.second_day.booking}"
    :sightseeing => "{tour.second_day.booking}, then {tour.second_day.place}"
    :driving if is_first_day => "Drive to {column.hotel.name}"
    :driving => "Drive to {tour.second_day.booking}"
    :handling if is_first_day => "Unload and park"
    :handling => "Fetch and load the coach"
    else => stretch.activity.label
  }

  Entry {
    time: "Day {stretch.from / minutes_a_day + 1}, {time_text(stretch.from)}",
    activity,
    length: length_text(stretch.to - stretch.from),
  }
}

table check_label(check: Check) -> Str {
  :dinner          => "Dinner"
  :first_driving   => "Day 1 driving"
  :first_duty      => "Day 1 duty"
  :first_breaks    => "Day 1 sightseeing’s breaks"
  :first_unbroken  => "Day 1 unbroken driving"
  :booking         => "Morning booking"
  :second_driving  => "Day 2 driving"
  :second_duty     => "Day 2 duty"
  :second_breaks   => "Day 2 sightseeing’s breaks"
  :second_unbroken => "Day 2 unbroken driving"
}

// The page doesn't plan the sightseeing's breaks, so they're listed only when they break a limit.
fn is_listed(reading: Reading) -> Bool {
  reading.is_breach()
    or reading.check is not :first_breaks | :second_breaks | :first_unbroken | :second_unbroken
}

fn margin(reading: Reading) -> Margin {
  over = reading.minutes_over()
  is_deadline = reading.check is :dinner | :booking
  left = if reading.is_breach() {
    if is_deadline { "{over} min late" } else { "{over} min over" }
  } else if is_deadline and over == 0 {
    "On time"
  } else {
    "{-over} min spare"
  }

  Margin {
    check: check_label(reading.check),
    planned: figure_text(reading.check, reading.actual),
    allowed: figure_text(reading.check, reading.allowed),
    left,
    is_breach: reading.is_breach(),
  }
}

fn figure_text(check: Check, minutes: Int) -> Text {
  match check {
    :dinner => moment_text(minutes, 1)
    :booking => moment_text(minutes, 2)
    else => length_text(minutes)
  }
}
