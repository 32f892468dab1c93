# Overnight Stop Comparison

A web page for choosing where a coach party sleeps between two fixed sightseeing days. Each hotel has a column, with a strip of the driver's two days above its weighted score. There's no server, and the tour is saved in the browser. It's written in Stet, whose pages are experimental, and has been tried only in Chromium.

    stet run --watch    # serves it at http://127.0.0.1:8080, and needs Node 22.15 or later
    stet prove
    stet test --scripts # the script in test/ prints PDFs, and needs Chromium
    stet release        # writes the site to site/dist

## Using it

1. **Enter your limits** on driving, duty, rest and breaks, beside the strips.
2. **Drag the orange line upward** to add a traffic delay, in the evening, the morning or both. Each hotel is a pillar as tall as the delay that it can take, so the shortest goes under first.
3. **Set the weights,** or pick a kind of group. The top of the page names the winner, and the hotel to fall back on.
4. **Click a hotel's name** for its timetable, or its pencil to edit or remove it.
5. **Click a hotel's Room cost** for its bill and the rooms to book.
6. **Tick Already booked** in a hotel's form, to keep it unless another is clearly better.

The sample runs from Edinburgh to the Oban ferry, and its hotels and times are invented. For your own tour, use Edit tour and Add hotel. File saves, opens, prints and clears. Undo takes back the last 200 changes, until the page is reloaded or another tab changes the tour. Changes in a row to one weight, or to the delay, are one step, even if they're typed. Escape or a reload asks before it discards an edited form.

Open a file, Restore the sample and Remove all hotels ask first, naming the tour and how many hotels would go. Cancel or Escape changes nothing. They don't ask if the plan is the untouched sample, or if nothing would change. If another tab changes the plan while the question is open, a yes brings up the question again, about the new plan.

## Clicking, scrolling and printing

**Scrolling, or closing a dialog without saving, never changes the plan. What's printed doesn't depend on where the page is scrolled.**

- **A double click** or tap on a button in a dialog, the File menu or a notice does just what one click does, whatever lies beneath. So does one outside a bill or a timetable, which closes it.
- **A finger** can drag the line's grip, or a slider's knob along its track, and can tap a track away from the knob. Any other swipe only scrolls.
- **The delay follows a drag steadily,** since the board stays still until it's let go. At the foot of the page, the board may then settle lower.
- **If another tab removes a hotel,** its open form keeps what it was showing, in every field, and its title becomes "Add a hotel". Save brings the hotel back, into whichever tour is open by then, and books it only if the box is ticked.

## Known limits

- The warning that changes couldn't be saved doesn't return once it's dismissed, so later changes can be lost at a reload with no warning. Save to a file still includes them.
- A dinner is on day 1's date. One at 00:15 means the start of day 1, so it's missed.
- High contrast mode shows the figures and words, without the stretches and pillars.

## The driver's breaks

Breaks count as duty. A stint is the most driving that's allowed without one, which is the limit "Break after driving". Edit tour has two optional entries, each from 0:00 to that day's sightseeing driving. The form refuses more, and a file with more isn't opened.

- Day 1's **Driving since the last break** shares a stint with the evening drive.
- Day 2's **Driving before the next break** shares a stint with the morning drive. So that drive may end with a break, which has to be over by the booking.

The sample has 0:00 for both, and a tour that was saved without them opens with both blank.

| If | Then |
|-|-|
| An entry is blank | The driver is taken to have as many whole breaks as fit into the time that the coach stands still that day, at the best times. The driving that they don't set apart shares the stint. The page says so beside the limits, naming the day. |
| An entry is less than a blank would count | The larger figure is used, since the day has no time for that break. The page gives the figure beside the limits. |
| An entry is more than a stint | Every hotel is out by the excess, alongside any other reasons. The times count the entry as one whole stint. |
| A day's sightseeing has no time for its own breaks | Every hotel is out. |
| A break's length is 0 | The entries have no effect, and neither notice shows. |

The night's rest always ends a stint, even if it's set shorter than a break.

## Rooms and the bill

**The party** is in Edit tour. It has **Passengers sleeping alone**, from 0 up to the passengers, and **Crew**, from 0 to 9. The other passengers share twins in pairs, and an odd one out sleeps alone too. Crew sleep alone, aren't passengers, and don't affect the driver's hours.

**A quote** is a hotel's price per passenger sharing, and these optional entries. Amounts are from 0 to 99,999. The forms refuse an entry that's out of range and say why, and a file with one isn't opened.

| Entry | Counts | A blank means |
|-|-|-|
| Single supplement | for each passenger in a single | 0 |
| Twin-for-one supplement | instead, for each passenger alone in a twin | the single supplement |
| Crew room | for each of the crew, in either kind of room | 0 |
| Porterage | for each passenger | 0 |
| Parking fee | once | 0 |
| One free place for every N paying passengers, from 1 to 999 | off the sharing price only. A free passenger isn't a paying one, so at 1 for 20 the second comes with 42 passengers | none |
| Twins held and Singles held, from 0 to 999 | as the most that can be booked | as many as are needed |

**Rooms.** Singles go to lone passengers first, and then to crew. Whoever is left takes a twin alone, and a pair is never split. A hotel with too few twins is out, even on clear roads. Its column says "Short of N rooms" after any other reasons, with the twins needed and held. It's billed and scored as though it had the missing twins.

**The bill** has a line for all the passengers at the sharing price, the free places (taken off), each supplement, crew rooms, porterage and parking. A line that comes to 0 is left out. The cost per passenger is the bill divided by all the passengers, to the nearest penny, with halves going up, and Room cost takes its mark from that. Fees don't change the marks for parking or luggage. The printed page has each winner's bill.

The sample has 6 alone and 1 crew, and only Harbour Lights has a full quote. A tour that was saved without these entries opens with nobody entered as alone, no crew, blank quotes and the same figures.

## A hotel that's already booked

At most one hotel is booked. Saving a hotel's form with **Already booked** ticked unbooks any other, in the same step of Undo. Its heading says "Booked" as well as its rank, on screen and in print. Booking a hotel never changes a time, a bill, a total or a rank.

**The booked hotel wins,** alone, unless the hotel ranked Best beats its total by more than 5% of the possible total, which is 10 points out of 200. The hotel that takes over as the delay rises is chosen in the same way. **A booked hotel that's out never wins,** whatever its total, since the brief says that of every hotel.

The badges go by totals, so Best keeps its gold badge. The gold column and the printed bill go to the winner. When that's the booked hotel, the headline is "Keep" and its name, and if it trails, the exact gap follows the bill. When it isn't, the verdict doesn't mention the booking.

Removing the booked hotel leaves none booked. "Put it back" restores its booking, unless another hotel has been booked since. That counts one that has since been unticked or removed, but not a booking that Undo took back. To know this, the tour remembers the removed hotel's id, so opening another file ends that memory.

The booking is saved with the tour, and in its file. The sample has none booked, and nor does a tour that was saved before there were bookings.

## The rules that it keeps

These are proved for every plan. They're about the answers that the page works out. How it takes in entries and draws those answers is only tested (see Where the proofs stop).

A hotel **works** if it breaks no limit, is in time for dinner and the morning booking, and has enough beds. Otherwise it's **out**. rules/definitions.stet spells that out, along with each charge on a bill, from the planner's entries and with none of the page's code. The files are in site/src.

| Who wins | File |
|-|-|
| A hotel that's out has no rank and never wins, whatever the weights or the delay, and even if it's booked. Every other hotel is ranked. | rules/comparison.stet, rules/advice.stet |
| A rank is one more than the number of working hotels with a higher total. | rules/comparison.stet |
| The booked hotel wins, alone, if it works and no working hotel beats it by more than 5% of the possible total. Otherwise all the working hotels with the highest total win. | rules/advice.stet |
| The same rule picks what takes over, at the delay where the winner stops working. | rules/advice.stet |
| A lone winner is named in the headline, after "Keep" if it's booked and "Stay at" if it isn't. The bill beneath is that hotel's. A lone hotel that takes over is named too. | verdict.stet |
| If a kept hotel trails the best, the exact gap follows the bill. | rules/advice.stet, verdict.stet |
| There's a winner whenever some hotel works, and "No hotel works" is said only when none does. | rules/advice.stet, verdict.stet |
| No plan has two booked hotels. Saving a hotel ticked unbooks any other, and a removed hotel isn't booked. | rules/plan.stet |
| Saving a hotel unticked, removing one or putting one back never changes whether another is booked. | rules/plan.stet |

| Columns and scores | File |
|-|-|
| Each hotel has one column, in road order, with its own times, reasons, rooms, bill and score. | rules/comparison.stet |
| The delay at which a hotel stops working is exact. It works at every smaller delay, and at no larger one. | rules/comparison.stet |
| Each total is the sum of mark × weight for its four measures, and each mark comes from its own measure's scale. | rules/scoring.stet |
| A hotel that's no better than another on any measure never scores more. | rules/scoring.stet |
| The places that are set aside for a strip's labels are inside it, and don't overlap. | rules/strip_layout.stet |

| The driver's two days | File |
|-|-|
| Each broken limit, missed dinner and missed morning booking is a reason once, with its exact minutes. The figures for those that are kept are exact too. | rules/checks.stet |
| The times of arriving, resting and leaving are exact. The rest is given in full, and the delay falls on just the chosen drives. | rules/schedule.stet |
| The drives to and from the hotel get just the number of breaks that they need (see The driver's breaks). | rules/schedule.stet |
| On those drives, a working hotel's timetable never has more than a stint of driving without a break or the night's rest. That counts the driving that was entered on each side of the night. It isn't proved if the break or the rest has a length of 0. | rules/timeline.stet |
| Each day's duty is long enough for its driving and the bags. If the hotel works, there's also time for every break that the day needs. When the sightseeing's breaks really fall isn't checked. | rules/checks.stet |
| The coach is never early for the morning booking, and never late if it could have left sooner. | rules/schedule.stet |
| A hotel isn't ruled out if leaving it at some other time would have worked. | rules/checks.stet |
| A day gets a notice about breaks just when its entry is blank, or is less than the figure that's used. That figure is exact. There's no notice if a break's length is 0. | rules/schedule.stet |

| Rooms and bills | File |
|-|-|
| A ranked hotel has a bed for every passenger and all the crew, within the rooms that it holds. | rules/comparison.stet |
| Singles go to lone passengers and then to crew, no pair is split, and no room is booked to stand empty. | rules/rooms.stet |
| A hotel is short only if there's no way to fit the party in, and the number of twins that it lacks is exact. | rules/rooms.stet |
| A bill's total is the sum of its lines, and is never below 0. Each charge that isn't 0 has one line, with its exact quantity, rate and amount, and there are no others. | rules/billing.stet |
| The cost per passenger is the bill's share to the nearest penny, with halves going up. With a blank quote it's just the price, and the bill is the price times the passengers. | rules/billing.stet |
| The free places are the most that the paying passengers earn. | rules/definitions.stet |

| What a change leaves alone | File |
|-|-|
| The weights affect only scores and ranks, and never a time or a price. | rules/comparison.stet |
| Neither the weights nor the delay affects a bill or a count of rooms. | rules/comparison.stet |
| Which hotel is booked never affects a time, a bill, a total or a rank. | rules/comparison.stet |
| The party, the prices and the quotes never affect the driver's times or hours. | rules/checks.stet |
| Filling in or raising either entry about breaks never makes a hotel work that was out, and never changes a price or a total. | rules/comparison.stet |

### Where the proofs stop

No proof says what the page draws, or covers a calculation that stops with an error. These are only tested:

- **The controls and forms.** The proofs about changes compare two plans that differ in just that entry. That a click, a slider or Save changes only what the planner meant is only tested. In Chromium, the buttons that close dialogs are double-clicked over the pillars and the weights, the sliders and the tide are swiped with an emulated finger, and the line is dragged on scrolled pages. Every field of a form is read back after another tab has changed and removed its hotel.
- **Printing while scrolled.** test/printing.mjs checks that the board, a bill and a timetable each give the same A4 PDF at several scrolls as with none. It doesn't use the browser's print dialog.
- **The board.** Ranks, the night's times, pillars, reasons, bills, points and totals are read back for 40 varied plans and 20 more with a hotel booked, and compared with a slow model (rules/model.tests). So is which columns are gold. Other page tests use answers that were worked out by hand.
- **The timetable's rows.** It's proved that a break comes soon enough, but not that its row has the right time and length, or that the rows add up to each drive.
- **The bills that are shown.** For 12 varied plans, each bill is opened and added up, and its total is compared with the model, the column, the verdict and the printed page. How an amount is written is only tested. That the largest bill isn't cut off is measured in Chromium, from 320 to 1,280 pixels wide.
- **The booking on the page.** The tick box, the "Booked" badge, which bill is printed, and whether "Put it back" restores the booking after other changes are tested with cases that were worked out by hand, some in two tabs. How the gap is written is compared with the model.
- **The words.** It's proved that a reason about time ends with its minutes, but not which words come before them, or the words for a shortage of rooms. The rest of the verdict, including the minutes of delay that it gives, a tie's headline and any list of names, is compared with the model word for word.
- **The scores' ingredients:** the marks for each kind of parking and luggage.
- **The labels.** Their proof relies on the page's own scale from times to heights, which is checked against figures worked out by hand. That each label fits its place, and that none is covered or cut off, is measured in Chromium: for extreme days and nights, at three widths, and in the print layout.
- **Asking first.** It's proved that Open a file, Restore the sample and Remove all hotels always go through the step that may ask first (app.stet). When that asks, and what it says, are only tested.
- **Everything else,** such as the strips' coloured stretches, the notices' words, reading what's typed, dragging, Undo, saving and files.

An entry's range is checked at run time, as it's typed or read from a file. Colours, dark mode and the rest of printing have only been looked at, and recovery from a killed browser has only been tried by hand.

## What the brief left open

- **Scores.** Each measure gets a mark out of 10, to one decimal, from a fixed scale that the page explains. Points are mark × weight, with no more rounding. Since a mark doesn't depend on the other hotels, adding one can't reorder the rest. Equal totals share a rank. A hotel that's out still shows its total, struck through.
- **Room cost** is per passenger. Changing the currency changes only the symbol.
- **A quote's fields** are folded away in a hotel's form, unless it has some entered. A shortage of rooms shows in the column and the bill, and not in the driver's timetable.
- **Rest** starts when the coach is unloaded and parked, and is always given in full. So too short a night shows as a missed booking, with the time that the rest ends.
- **The morning.** The coach leaves just in time for the booking, so a morning delay is one that the planner allows for in advance. It never leaves before the group's earliest time. If the booking is missed, day 2 still ends at its fixed time, or once all of its driving is done if that's later.
- **Dinner** is an optional fixed booking for each hotel (see Known limits). Meeting a booking or a limit to the minute is allowed.
- **Traffic** adds up to 180 minutes to a drive. It counts as driving, so it can force a break. A typed delay that's turned down stays in its field, to be corrected, until the field is left.
- **Not modelled** are split breaks, weekly hours and clock changes. Day 2 has to end before midnight. The page checks the planner's own limits, and not the law.
- **A saved tour that can't be read** gets a warning until the first change. The browser keeps its text, but the page doesn't offer that as a file.
- **Labels.** The night's figures sit at the end of the rest, and move aside for dinner. Where they don't fit within the rest, they're on a plain card. A dinner that falls among day 1's figures, or right by the booking, keeps its label but has no line. A long name for the booking is shortened, after its time.

## The code

site/src/rules has no vars or views. state.stet holds the plan and its history, wording.stet and verdict.stet put figures into words, and views/ draws them. Tests and styles sit beside the files that they're for, apart from the script in test/.

It uses Stet's look, icons, dialog, menus, toasts, tooltips, shortcuts, uploads, extra/undo, and extra/data_table for the timetable and the bill. Two parts that might have fitted were left:

- The board isn't an extra/data_table. That shows a record in each row, to sort and filter, but here each hotel is a column and each row is a different drawing with its own controls.
- The columns aren't extra/sortable, since their order along the road is what makes the strips comparable.
