// Explains the marks, the booked hotel's rule, the times, the rooms and the bill.
import ../rules/advice { leeway_percent }
import ../rules/scoring { Measure, luggage_mark, parking_mark }
import ../rules/tour { Luggage, Parking }
import ../state
import ../wording { money_text }
import ./dialogs
import ./steady_button { SteadyButton }

pub view Method() {
  <div class="method pinned">
    <section>
      <h2>"How the marks are given"</h2>
      <p>
        "Each measure gets a mark out of 10. Mark × weight gives its points, and the points add up "
        "to the total. The scales don’t depend on which other hotels you list. Room cost is the whole "
        "bill divided by all the passengers, to the nearest penny. Fees change no other mark."
      </p>
      <ul class="scales">
        for measure in Measure.all {
          <li data-measure={measure}><b>"{measure.label}. "</b>{scale_text(measure)}</li>
        }
      </ul>
      <SteadyButton id="change-scales" class="small screen-only" on.click={dialogs.open(:scales)}>
        "Change the price and walk scales"
      </SteadyButton>
      <p class="booked-hotel">
        <b>"A hotel that’s already booked "</b>
        "wins unless it’s out, or the hotel ranked Best beats its total by more than "
        "{leeway_percent}% of the possible total, which is {2 * leeway_percent} points out of 200. So "
        "it wins a tie, alone. The hotel that takes over as the delay rises is chosen by the same "
        "rule. The badges still go by totals."
      </p>
    </section>
    <section>
      <h2>"How the times are worked out"</h2>
      <ul>
        <li>"Rest starts once the bags are off and the coach is parked. It’s never cut short."</li>
        <li>
          "The coach leaves just in time for the booking, allowing for any morning delay, but not "
          "before the driver and the group are ready."
        </li>
        <li>
          "Time in traffic counts as driving. Day 1’s driving since the last break runs on into the "
          "evening drive, and the morning drive into day 2’s driving before the next break. Breaks "
          "are added to those drives as they’re needed."
        </li>
        <li>
          "If you leave one of those entries blank, that day has as many breaks as fit, at the best "
          "times. An entry can’t make a break that the day has no time for, and one that’s over your "
          "limit rules out every hotel."
        </li>
        <li>
          "Only the limits that you enter are checked. Weekly hours, and when the sightseeing’s "
          "other breaks really fall, are yours to check."
        </li>
      </ul>
    </section>
    <section>
      <h2>"How the rooms are given out"</h2>
      <ul>
        <li>
          "Passengers share twins in pairs, apart from those who sleep alone and an odd one out. Crew "
          "sleep alone, and aren’t passengers."
        </li>
        <li>
          "Singles go to lone passengers first, and then to crew. Whoever is left takes a twin alone, "
          "and a pair is never split."
        </li>
        <li>
          "A hotel with too few twins is out. It’s billed and scored as though it had them. If you "
          "leave its twins or singles blank, it has as many as are needed."
        </li>
      </ul>
    </section>
    <section>
      <h2>"How the bill is worked out"</h2>
      <ul>
        <li>
          "Every passenger is charged the sharing price and porterage. A free place takes off only the "
          "sharing price, and a free passenger doesn’t count as a paying one."
        </li>
        <li>
          "A lone passenger adds the single supplement in a single, or the twin-for-one supplement in "
          "a twin. If that’s blank, it’s the same as the single supplement."
        </li>
        <li>
          "Each of the crew adds a crew room, in either kind of room. Parking is charged once."
        </li>
      </ul>
    </section>
  </div>
}

fn scale_text(measure: Measure) -> Text {
  scales = state.plan.scales
  good_price = money_text(scales.good_price, state.plan.tour.currency)
  worst_price = money_text(scales.worst_price, state.plan.tour.currency)
  match measure {
    :cost => "10 at {good_price} a passenger, falling evenly to 0 at {worst_price}."
    :parking => Parking.all.map(it => "{it.label}: {parking_mark(it) / 10}.").join(" ")
    :luggage => Luggage.all.map(it => "{it.label}: {luggage_mark(it) / 10}.").join(" ")
    :walk => "10 at the door, falling evenly to 0 at {scales.worst_walk.with_commas()} m."
  }
}
