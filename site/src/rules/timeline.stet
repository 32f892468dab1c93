// Cuts a schedule into the stretches that a strip shows.
import ./checks { try_hotel }
import ./definitions { after_spending, keeps_to_stints, longest_unbroken, unbroken_after }
import ./schedule { Leg, Schedule }
import ./tour { Hotel, Limits, Tour }
import ./traffic { Traffic }

pub table Activity | label: Str {
  sightseeing      | "Sightseeing"
  driving          | "Driving"
  traffic          | "In traffic"
  pause            | "Break"
  handling         | "Bags, parking"
  rest             | "Night’s rest"
  spare            | "Time in hand"
}

pub data Stretch { activity: Activity, from: Int, to: Int }

// The stretches follow each other with no gap or overlap, and none is empty.
type Timeline { stretches: List<Stretch> = [], now: Int }
  claim every stretch in @stretches { stretch.from < stretch.to }
  claim every i in 1..@stretches.size { @stretches[i - 1].to == @stretches[i].from }
  claim if @stretches.last() is some(last) { last.to == @now }

fn Timeline.spend(edit self, activity: Activity, minutes: Int) {
  require minutes >= 0

  claim every start: Size {
    unbroken = after_spending(activity, minutes, unbroken_after(old @stretches, start))
    longest = max(longest_unbroken(old @stretches, start), unbroken)
    unbroken_after(@stretches, start) == unbroken and longest_unbroken(@stretches, start) == longest
  }

  if minutes == 0 { return }
  @stretches.push(Stretch { activity, from: @now, to: @now + minutes })
  @now += minutes
}

fn Timeline.spend_until(edit self, activity: Activity, moment: Int) {
  @spend(activity, moment - @now)
}

// The driving that comes after a drive's last break.
spec fn last_stint(leg: Leg, limits: Limits) -> Int {
  max(leg.driven_before + leg.driving() - leg.breaks * limits.stint.minutes, 0)
}

// Nobody knows where the traffic will be, so it's drawn at the end of the drive.
fn Timeline.drive(edit self, leg: Leg, limits: Limits) {
  claim every start: Size {
    if keeps_to_stints(old @stretches, start, leg.driven_before, limits) {
      keeps_to_stints(@stretches, start, last_stint(leg, limits), limits)
    }
  }

  spec most = limits.stint.minutes
  var driven = 0
  for stint in 0..=leg.breaks {
    invariant driven
      == if stint == 0 { 0 } else { min(leg.driving(), stint * most - leg.driven_before) }
    invariant every start: Size {
      used = max(leg.driven_before + driven - max(stint - 1, 0) * most, 0)
      if keeps_to_stints(old @stretches, start, leg.driven_before, limits) {
        keeps_to_stints(@stretches, start, used, limits)
      }
    }

    if stint > 0 { @spend(:pause, limits.break_length) }
    used_up = if stint == 0 { leg.driven_before } else { 0 }
    at_the_wheel = min(leg.driving() - driven, limits.stint.minutes - used_up)
    moving = (leg.clear_road - driven).clamp(0, at_the_wheel)
    @spend(:driving, moving)
    @spend(:traffic, at_the_wheel - moving)
    driven += at_the_wheel
  }
}

pub fn stretches(days: Schedule, limits: Limits) -> List<Stretch> {
  claim every start: Size {
    if start <= days.evening.driven_before <= limits.stint.minutes
        and days.rest_starts < days.rest_ends {
      keeps_to_stints(result, start, last_stint(days.morning, limits), limits)
    }
  }

  var timeline = Timeline { now: days.duty_starts }
  timeline.spend_until(:sightseeing, days.leaves_sight)
  timeline.drive(days.evening, limits)
  timeline.spend_until(:handling, days.rest_starts)
  timeline.spend_until(:rest, days.rest_ends)
  timeline.spend_until(:spare, days.back_on_duty)
  timeline.spend_until(:handling, days.leaves_hotel)
  timeline.drive(days.morning, limits)
  timeline.spend_until(:sightseeing, days.duty_ends)
  timeline.stretches
}

// At a hotel that works, a driver who follows the timetable never goes longer than a stint without
// a break or a rest, counting the driving that the planner entered on each side of the night.
pub proof fn no_stint_is_too_long(tour: Tour, limits: Limits, hotel: Hotel, traffic: Traffic) {
  spec trial = try_hotel(tour, limits, hotel, traffic)
  spec before = tour.first_day.since_break?.minutes else 0
  spec after = tour.second_day.before_break?.minutes else 0

  require trial.works() and limits.night_rest.minutes > 0

  claim if stretches(trial.days, limits) returns timetable {
    keeps_to_stints(timetable, before, limits.stint.minutes - after, limits)
  }
}
