// Decides where a strip's moments and labels go, so that no label hides another.
import ./clock { minutes_a_day }
import ./schedule { booking_moment, second_day_moment }
import ./tour { Tour }

// Places and heights are in ten-thousandths of the strip, from its top.
const whole_strip = 10_000

// The room that each label needs in the shortest strip. strip.tests holds strip.css to these.
pub const day_height = 1300
pub const night_height = 2150
pub const deadline_height = 520

// Wherever dinner is, the night's figures then fit on one side of it.
const highest_booking = day_height + deadline_height + 2 * night_height
const lowest_booking = whole_strip - day_height - deadline_height

// Each end of a strip keeps this many minutes free for that day's figures, even on a short day.
const room_for_figures = 7 * 60

// The moments at the top and the foot of every strip.
pub data Scale { start: Int, end: Int } where -minutes_a_day <= start < end <= 3 * minutes_a_day

pub fn Scale.new(tour: Tour) -> Scale {
  // Both days fit, with room for the labels on each side of the booking.
  claim result.start <= tour.first_day.duty_starts.minutes
  claim result.end >= minutes_a_day + tour.second_day.duty_ends.minutes
  spec booking_line = result.place(minutes_a_day + tour.second_day.booked_for.minutes)
  claim booking_line >= highest_booking
  claim booking_line + deadline_height + day_height <= whole_strip

  (first_day, booking) = (tour.first_day, booking_moment(tour))
  before = booking - min(first_day.duty_starts.minutes, first_day.leaves.minutes - room_for_figures)
  after = max(second_day_moment(tour.second_day.duty_ends) - booking, room_for_figures)

  // If one side of the booking is very long, the other grows to keep its share of the strip.
  Scale {
    start: booking - max(before, (after * highest_booking).ceil_div(whole_strip - highest_booking)),
    end: booking + max(after, (before * (whole_strip - lowest_booking)).ceil_div(lowest_booking)),
  }
}

pub fn Scale.height(self, minutes: Int) -> Int {
  span = @end - @start
  (minutes * whole_strip + span / 2).floor_div(span)
}

pub fn Scale.place(self, moment: Int) -> Int { @height(moment - @start) }

// The tops of the two labels that move. Day 1's figures are at the top of the strip, day 2's are at
// its foot, and the booking's label hangs from its line.
pub data Labels { dinner: Int?, night: Int }

// Dinner's label goes on its line, and the night's figures go at the end of the rest, if they can.
pub fn place_labels(tour: Tour, dinner_time: Int?, rest_ends: Int) -> Labels {
  // Both are below day 1's figures and above the booking, and neither covers the other.
  spec booking_line = Scale(tour).place(minutes_a_day + tour.second_day.booked_for.minutes)
  claim day_height <= result.night and result.night + night_height <= booking_line
  claim (result.dinner is none) == (dinner_time is none)
  claim if result.dinner is some(top) {
    day_height <= top and top + deadline_height <= booking_line
  }

  claim if result.dinner is some(top) {
    top + deadline_height <= result.night or result.night + night_height <= top
  }

  scale = Scale(tour)
  booking = scale.place(booking_moment(tour))
  night = max(min(scale.place(rest_ends), booking) - night_height, day_height)
  dinner_line = scale.place(dinner_time else return Labels { dinner: none, night })
  dinner = (dinner_line - deadline_height / 2).clamp(day_height, booking - deadline_height)
  (above, below) = (dinner - night_height, dinner + deadline_height)
  if night <= above or night >= below { return Labels { dinner, night } }
  Labels { dinner, night: if below + night_height <= booking { below } else { above } }
}
