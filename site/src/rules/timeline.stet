// Cuts a schedule into the stretches that a strip shows.
import ./schedule { Leg, Schedule }
import ./tour { Limits }

pub table Activity | label: Str {
  sightseeing      | "Sightseeing"
  driving          | "Driving"
  traffic          | "In traffic"
  pause            | "Break"
  handling         | "Bags, parking"
  rest             | "Night’s rest"
  spare            | "Time in hand"
}

pub data Stretch { activity: Activity, from: Int, to: Int }

// The stretches follow each other with no gap or overlap, and none is empty.
type Timeline { stretches: List<Stretch> = [], now: Int }
  claim every stretch in @stretches { stretch.from < stretch.to }
  claim every i in 1..@stretches.size { @stretches[i - 1].to == @stretches[i].from }
  claim if @stretches.last() is some(last) { last.to == @now }

fn Timeline.spend(edit self, activity: Activity, minutes: Int) {
  require minutes >= 0

  if minutes == 0 { return }
  @stretches.push(Stretch { activity, from: @now, to: @now + minutes })
  @now += minutes
}

fn Timeline.spend_until(edit self, activity: Activity, moment: Int) {
  @spend(activity, moment - @now)
}

// Nobody knows where the traffic will be, so it's drawn at the end of the drive.
fn Timeline.drive(edit self, leg: Leg, limits: Limits) {
  var driven = 0
  for stint in 0..=leg.breaks {
    if stint > 0 { @spend(:pause, limits.break_length) }
    used_up = if stint == 0 { leg.driven_before } else { 0 }
    at_the_wheel = min(leg.driving() - driven, limits.stint.minutes - used_up)
    moving = (leg.clear_road - driven).clamp(0, at_the_wheel)
    @spend(:driving, moving)
    @spend(:traffic, at_the_wheel - moving)
    driven += at_the_wheel
  }
}

pub fn stretches(days: Schedule, limits: Limits) -> List<Stretch> {
  var timeline = Timeline { now: days.duty_starts }
  timeline.spend_until(:sightseeing, days.leaves_sight)
  timeline.drive(days.evening, limits)
  timeline.spend_until(:handling, days.rest_starts)
  timeline.spend_until(:rest, days.rest_ends)
  timeline.spend_until(:spare, days.back_on_duty)
  timeline.spend_until(:handling, days.leaves_hotel)
  timeline.drive(days.morning, limits)
  timeline.spend_until(:sightseeing, days.duty_ends)
  timeline.stretches
}
