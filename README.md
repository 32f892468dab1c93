# Overnight Stop Comparison

A web page for choosing where a coach party sleeps between two fixed sightseeing days. Each hotel has a column, with a strip of the driver's two days above its weighted score. There's no server, and the tour is saved in the browser. It's written in Stet, whose pages are experimental, and has been tried only in Chromium.

    stet run --watch    # serves it at http://127.0.0.1:8080, and needs Node 22.15 or later
    stet prove
    stet test
    stet release        # writes the site to site/dist

## Using it

1. **Enter your limits** on driving, duty, rest and breaks, beside the strips.
2. **Drag the orange line upward** to add a traffic delay, in the evening, the morning or both. Each hotel is a pillar as tall as the delay that it can take, so the shortest goes under first.
3. **Set the weights,** or pick a kind of group. The top of the page names the winner, and the hotel to fall back on.
4. **Click a hotel's name** for its timetable, or its pencil to edit or remove it.
5. **Click a hotel's Room cost** for its bill and the rooms to book.
6. **Tick Already booked** in a hotel's form, to keep it unless another is clearly better.

The sample runs from Edinburgh to the Oban ferry, and its hotels and times are invented. For your own tour, use Edit tour and Add hotel. File saves, opens, prints and clears. Undo takes back the last 200 changes, until the page is reloaded or another tab changes the tour. Escape or a reload asks before it discards an edited form.

Open a file, Restore the sample and Remove all hotels ask first, naming the tour and how many hotels would go. Cancel or Escape changes nothing. They don't ask if the plan is the untouched sample, or if nothing would change. If another tab changes the plan while the question is open, a yes brings up the question again, about the new plan.

## The driver's breaks

Breaks count as duty. A stint is the most driving that's allowed without one, which is the limit "Break after driving". Edit tour has two optional entries, each from 0:00 to that day's sightseeing driving. The form refuses more, and a file with more isn't opened.

- Day 1's **Driving since the last break** shares a stint with the evening drive.
- Day 2's **Driving before the next break** shares a stint with the morning drive. So that drive may end with a break, which has to be over by the booking.

The sample has 0:00 for both, and a tour that was saved without them opens with both blank.

| If | Then |
|-|-|
| An entry is blank | The driver is taken to have as many whole breaks as fit into the time that the coach stands still that day, at the best times. The driving that they don't set apart shares the stint. The page says so beside the limits, naming the day. |
| An entry is less than a blank would count | The larger figure is used, since the day has no time for that break. The page gives the figure beside the limits. |
| An entry is more than a stint | Every hotel is out by the excess, alongside any other reasons. The times count the entry as one whole stint. |
| A day's sightseeing has no time for its own breaks | Every hotel is out. |
| A break's length is 0 | The entries have no effect, and neither notice shows. |

The night's rest always ends a stint, even if it's set shorter than a break.

## Rooms and the bill

**The party** is in Edit tour. It has **Passengers sleeping alone**, from 0 up to the passengers, and **Crew**, from 0 to 9. The other passengers share twins in pairs, and an odd one out sleeps alone too. Crew sleep alone, aren't passengers, and don't affect the driver's hours.

**A quote** is a hotel's price per passenger sharing, and these optional entries. Amounts are from 0 to 99,999. The forms refuse an entry that's out of range and say why, and a file with one isn't opened.

| Entry | Counts | A blank means |
|-|-|-|
| Single supplement | for each passenger in a single | 0 |
| Twin-for-one supplement | instead, for each passenger alone in a twin | the single supplement |
| Crew room | for each of the crew, in either kind of room | 0 |
| Porterage | for each passenger | 0 |
| Parking fee | once | 0 |
| One free place for every N paying passengers, from 1 to 999 | off the sharing price only. A free passenger isn't a paying one, so at 1 for 20 the second comes with 42 passengers | none |
| Twins held and Singles held, from 0 to 999 | as the most that can be booked | as many as are needed |

**Rooms.** Singles go to lone passengers first, and then to crew. Whoever is left takes a twin alone, and a pair is never split. A hotel with too few twins is out, even on clear roads. Its column says "Short of N rooms" after any other reasons, with the twins needed and held. It's billed and scored as though it had the missing twins.

**The bill** has a line for all the passengers at the sharing price, the free places (taken off), each supplement, crew rooms, porterage and parking. A line that comes to 0 is left out. The cost per passenger is the bill divided by all the passengers, to the nearest penny, with halves going up, and Room cost takes its mark from that. Fees don't change the marks for parking or luggage. The printed page has each winner's bill.

The sample has 6 alone and 1 crew, and only Harbour Lights has a full quote. A tour that was saved without these entries opens with nobody entered as alone, no crew, blank quotes and the same figures.

## A hotel that's already booked

At most one hotel is booked. Saving a hotel's form with **Already booked** ticked unbooks any other, in the same step of Undo. Its heading says "Booked" as well as its rank, on screen and in print. Booking a hotel never changes a time, a bill, a total or a rank.

**The booked hotel wins,** alone, unless the hotel ranked Best beats its total by more than 5% of the possible total, which is 10 points out of 200. The hotel that takes over as the delay rises is chosen in the same way. **A booked hotel that's out never wins,** whatever its total, since the brief says that of every hotel.

The badges go by totals, so Best keeps its gold badge. The gold column and the printed bill go to the winner. When that's the booked hotel, the headline is "Keep" and its name, and if it trails, the exact gap follows the bill. When it isn't, the verdict doesn't mention the booking.

Removing the booked hotel leaves none booked. "Put it back" restores its booking, unless another hotel has been booked since. That counts one that has since been unticked or removed, but not a booking that Undo took back. To know this, the tour remembers the removed hotel's id, so opening another file ends that memory.

The booking is saved with the tour, and in its file. The sample has none booked, and nor does a tour that was saved before there were bookings.

## The rules that it keeps

These are proved for every plan. What counts as breaking a limit, and by how much, what counts as having enough beds, and what each line of a bill charges, is set out in rules/definitions.stet, which uses the planner's entries and none of the page's code. The files are in site/src.

| Rule | File |
|-|-|
| A hotel that breaks a limit, misses a booking or is short of rooms has no rank, so it can't win, whatever the weights or the delay. Every other hotel is ranked. | rules/comparison.stet |
| A rank is one more than the number of working hotels with a higher total. There's a winner whenever some hotel works. | rules/comparison.stet |
| Each hotel has one column, in road order. Its times, reasons, breaking point, rooms, bill and score are that hotel's, under this plan. | rules/comparison.stet |
| A column's hotel works at every delay below its breaking point, and at none from there up. | rules/comparison.stet |
| Changing the weights changes nothing in a column but its score and rank, so no time or price. | rules/comparison.stet |
| Changing the weights or the delay never changes a bill or a count of rooms. | rules/comparison.stet |
| Booking a hotel changes nothing in any column, so no time, bill, total or rank. | rules/comparison.stet |
| No plan has two booked hotels, however it was edited or opened. Saving a hotel ticked unbooks any other. Saving one unticked, removing one or putting one back never changes whether another is booked. A removed hotel isn't booked. | rules/plan.stet |
| A ranked hotel has a bed for every passenger and all the crew, within the rooms that it holds. | rules/comparison.stet |
| Singles go to lone passengers and then to crew, no pair is split, and no room is booked to stand empty. A hotel is short only if there's no way to fit the party in, and the twins that it lacks are exact. | rules/rooms.stet |
| A bill's total is the sum of its lines, and is never below 0. Each charge that isn't 0 has one line, with its exact quantity, rate and amount, and there are no others. | rules/billing.stet |
| The cost per passenger is the bill's share to the nearest penny, with halves going up. With a blank quote it's just the price, and the bill is the price times the passengers. | rules/billing.stet |
| The free places are the most that the paying passengers earn. | rules/definitions.stet |
| Changing the party, a price or a quote never changes a time in the driver's two days, or a figure that's held to a limit or a booking. | rules/checks.stet |
| Filling in or raising either entry about breaks never makes a hotel work that was out, and never changes a price or a total. | rules/comparison.stet |
| Each broken limit and missed booking is a reason once, with its exact minutes, and nothing else is. The figures for those that are kept are exact too. | rules/checks.stet |
| Each day's duty is long enough for its driving and the bags. If the hotel works, it's also long enough for every break that the whole day's driving needs. | rules/checks.stet |
| A hotel with enough beds isn't ruled out if leaving it at some other time would have worked. | rules/checks.stet |
| Every time in the two days is exact. The rest is given in full, each drive gets just the number of breaks that it needs (see The driver's breaks, above), and the delay falls on just the chosen drives. | rules/schedule.stet |
| The coach is never early for the morning booking, and never late if it could have left sooner. | rules/schedule.stet |
| Unless a break's length is 0, the days that are picked for a notice are just those whose entry is blank, or less than the figure that's used, and that figure is exact. | rules/schedule.stet |
| In a working hotel's timetable, the driver never drives for more than a stint without a break or the night's rest, counting the driving that was entered on each side of the night. This leaves out plans whose break or rest has a length of 0. | rules/timeline.stet |
| Each total is the sum of mark × weight for its four measures, and each mark comes from its own measure's scale. | rules/scoring.stet |
| A hotel that's no better on any measure never scores more. | rules/scoring.stet |
| The booked hotel is picked as winning or taking over, alone, just when it works at that delay and no working hotel beats it by more than 5% of the possible total. Otherwise those that are picked as winning, tying or taking over are just the best that work at that delay. A hotel that's out never wins, booked or not. The gap behind the best is exact. "No hotel works" is picked only when none does. | rules/advice.stet |
| A headline that says "Stay at" names a hotel that works, and that no working hotel outscores. It says "Keep" just when the booked hotel wins, and names that hotel. The sentence about the gap follows the bill just when that hotel trails. A lone winner is always named, and so is a lone hotel that takes over. The bill that it gives is the winner's. It says "No hotel works" only when none does. | verdict.stet |
| The places that are set aside for a strip's labels are inside it, and don't overlap. | rules/strip_layout.stet |

### Where the proofs stop

No claim says what the page draws, and a claim covers only a call that doesn't panic. These are only tested:

- **The board.** Ranks, the night's times, pillars, reasons, bills, points and totals are read back for 40 varied plans and 20 more with a hotel booked, and compared with a slow model (rules/model.tests). So is which columns are gold. Other page tests use answers that were worked out by hand.
- **The bills that are shown.** For 12 varied plans, each bill is opened and added up, and its total is compared with the model, the column, the verdict and the printed page. How an amount is written is only tested. That the largest bill isn't cut off is measured in Chromium, from 320 to 1,280 pixels wide.
- **The booking on the page.** The tick box, the "Booked" badge, which bill is printed, and whether "Put it back" restores the booking after other changes are tested with cases that were worked out by hand, some in two tabs. How the gap is written is compared with the model.
- **The words.** It's proved that a reason about time ends with its minutes, but not which words come before them, or the words for a shortage of rooms. The rest of the verdict, including its lists of several names, is compared with the model word for word.
- **The scores' ingredients:** the marks for each kind of parking and luggage.
- **The labels.** Their claim shares the page's own scale from times to heights, which is checked against figures worked out by hand. That each label fits its place, and that none is covered or cut off, is measured in Chromium: for extreme days and nights, at three widths, and in the print layout.
- **Asking first.** It's proved that every call to replace the plan or clear its hotels has the go-ahead of the function that asks (app.stet), but not when that asks, or what it says.
- **Everything else,** such as the strips' coloured stretches, that a timetable's rows add up to each drive, the notices' words, reading what's typed, dragging, Undo, saving and files.

An entry's range is checked at run time, as it's typed or read from a file. Colours, dark mode and the rest of printing have only been looked at, and recovery from a killed browser has only been tried by hand.

## What the brief left open

- **Scores.** Each measure gets a mark out of 10, to one decimal, from a fixed scale that the page explains. Points are mark × weight, with no more rounding. Since a mark doesn't depend on the other hotels, adding one can't reorder the rest. Equal totals share a rank. A hotel that's out still shows its total, struck through.
- **Room cost** is per passenger. Changing the currency changes only the symbol.
- **A quote's fields** are folded away in a hotel's form, unless it has some entered. A shortage of rooms shows in the column and the bill, and not in the driver's timetable.
- **Rest** starts when the coach is unloaded and parked, and is always given in full. So too short a night shows as a missed booking, with the time that the rest ends.
- **The morning.** The coach leaves just in time for the booking, so a morning delay is one that the planner allows for in advance. It never leaves before the group's earliest time. If the booking is missed, day 2 still ends at its fixed time, or once all of its driving is done if that's later.
- **Dinner** is an optional fixed booking for each hotel, on day 1's date, so it can't be at or after midnight. Meeting a booking or a limit to the minute is allowed.
- **Traffic** adds up to 180 minutes to a drive. It counts as driving, so it can force a break. A typed delay that's turned down stays in its field, to be corrected, until the field is left.
- **Not modelled** are split breaks, weekly hours and clock changes. Day 2 has to end before midnight. The page checks the planner's own limits, and not the law.
- **A saved tour that can't be read** gets a warning until the first change. The browser keeps its text, but the page doesn't offer that as a file.
- **Labels.** The night's figures sit at the end of the rest, and move aside for dinner. Where they don't fit within the rest, they're on a plain card. A dinner that falls among day 1's figures, or right by the booking, keeps its label but has no line. A long name for the booking is shortened, after its time.

## The code

site/src/rules has no vars or views. state.stet holds the plan and its history, wording.stet and verdict.stet put figures into words, and views/ draws them. Tests and styles sit beside the files that they're for.

It uses Stet's look, icons, dialog, menus, toasts, tooltips, shortcuts, uploads, extra/undo, and extra/data_table for the timetable and the bill. Two parts that might have fitted were left:

- The board isn't an extra/data_table. That shows a record in each row, to sort and filter, but here each hotel is a column and each row is a different drawing with its own controls.
- The columns aren't extra/sortable, since their order along the road is what makes the strips comparable.
