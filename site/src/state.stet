// The plan that's open, which is saved in the browser. Other files can change it only by calling
// the functions here.
import storage
import extra/undo { History }
import ./rules/advice { winners }
import ./rules/comparison { Comparison }
import ./rules/plan { Plan }
import ./rules/sample
import ./rules/scoring { Measure, Scales, Weight, Weights }
import ./rules/tour { Hotel, Limits, Tour }
import ./rules/traffic { Delay, Period }

// What the planner adjusts a little at a time, whether by dragging or by typing.
type Setting = delay | weight(Measure)

// Earlier versions saved the plan in an area that a crash can set back. It's only read now.
live earlier_store = storage.slot("plan", sample.plan())

// Undo would erase another tab's work, so a change from there ends the history.
live store =
  storage.slot("plan", @earlier_store.value, area: :unsent, on.outside_change: forget_history())

var history = History<Plan>.new(max_steps: 200)
var last_setting: Setting? = none

pub live plan = @store.value
pub live compared = Comparison(@plan)
pub live columns = @compared.columns
pub live winner_ids = Set.of(winners(@compared).map(column => column.id))

pub live is_unreadable =
  @store.is_unreadable or (@store.found is none and @earlier_store.is_unreadable)

pub live can_undo = @history.can_undo()
pub live can_redo = @history.can_redo()

// A tab that's asleep misses other tabs' saves, so this comes before anything builds on the plan.
pub fn catch_up() { @store.read_again() }

// Changes in a row to one setting are a single step for Undo.
fn change(make_change: pure fn(edit Plan), setting: Setting? = none) {
  catch_up()
  var changed = copy @plan
  make_change(edit changed)
  if changed == @plan { return }
  if setting is none or setting != @last_setting { @history.record(@plan) }
  @last_setting = setting
  @store.change(make_change)
}

fn forget_history() {
  @history.clear()
  @last_setting = none
}

pub fn undo() {
  catch_up()
  var earlier = copy @plan
  if @history.undo(edit earlier) { @store.set(earlier) }
  @last_setting = none
}

pub fn redo() {
  catch_up()
  var later = copy @plan
  if @history.redo(edit later) { @store.set(later) }
  @last_setting = none
}

pub fn set_weight(measure: Measure, weight: Weight) {
  change(it => it.weights.set(measure, weight), setting: :weight(measure))
}

pub fn set_weights(weights: Weights) { change(it => it.weights = weights) }

pub fn set_delay(delay: Delay) { change(it => it.traffic.delay = delay, setting: :delay) }

pub fn set_period(period: Period) { change(it => it.traffic.period = period) }

pub fn set_limits(limits: Limits) { change(it => it.limits = limits) }

pub fn save_hotel(id: Str, hotel: Hotel, is_booked: Bool) {
  change(it => it.save_hotel(id, hotel, is_booked))
}

pub fn remove_hotel(id: Str) { change(it => it.remove_hotel(id)) }

pub fn put_back(id: Str, hotel: Hotel) { change(it => it.put_back(id, hotel)) }

pub fn set_tour(tour: Tour) { change(it => it.tour = tour) }

pub fn set_scales(scales: Scales) { change(it => it.scales = scales) }

pub fn remove_all_hotels() { change(it => it.hotels.clear()) }

pub fn replace_plan(other: Plan) { change(it => it = other) }
