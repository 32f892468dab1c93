# Overnight Stop Comparison

This web page helps a coach tour's planner choose where the party sleeps between two fixed sightseeing days. Each hotel has a column, which shows the driver's two days above a score for room cost, coach parking, luggage handling and walking distance. A hotel farther along the road means a later rest, and perhaps a missed ferry, so the page also shows how much traffic each hotel can take. There's no server, and the tour is saved in the browser.

## Try it

You need Stet, and Node 22.15 or later. Run this, and open http://127.0.0.1:8080.

    stet run --watch

The page opens on a sample tour from Edinburgh to the Oban ferry, whose hotels and times are invented.

1. The headline says **Stay at Heron Lodge**, which scores 164.5. Canal House scores more, but its column says "Misses Oban ferry by 25 min", so it can't win.
2. Under Traffic delay, change 15 to 51 and press Enter. Heron Lodge now says "Misses dinner by 1 min", and the headline is **Stay at Seal Point**. You can also drag the orange line upward. Each hotel's pillar is as tall as the delay that it can take, so the line passes the shortest first.
3. Press Students, which gives more weight to cost. The headline becomes **Stay at Drovers’ Halt**. The sliders below set each weight.
4. Click that hotel's name for its timetable, or its Room cost for its bill and the rooms to book.

For your own tour, use Edit tour and Add hotel, and enter your limits on driving, duty, rest and breaks at the left. A hotel's pencil edits or removes it. The File menu saves, opens, prints and clears the tour.

Three terms are used below. The **morning booking** is what the coach has to reach on day 2, such as the ferry. A hotel **works** if it breaks no limit, is in time for its dinner and the morning booking, and has enough beds. Otherwise it's **out**.

## What's proved

`stet prove` proves these for every tour. They're about the answers that the page works out, and not about how it draws them. They don't cover a calculation that stops with an error.

**The winner**

- A hotel that's out has no rank and never wins, whatever the weights or the delay, and even if it's booked. There's a winner whenever some hotel works, and "No hotel works" is said only when none does.
- The ranks, the winners and the hotels that take over follow [Who wins](#who-wins). The headline names a lone winner, over its own bill and any gap that it trails by. A lone hotel that takes over is named too.
- No tour has two booked hotels. Saving one ticked unbooks any other, and a removed one isn't booked. Saving a hotel unticked, removing it or putting it back never changes whether another is booked.

**The columns**

- Each hotel has one column, in road order, with its own times, reasons, rooms, bill and score.
- The delay at which a hotel stops working is exact. It works at every smaller delay, and at no larger one.
- Each total is the sum of mark × weight, and each mark comes from its own measure's scale. A hotel that's no better than another on any measure never scores more.
- The places that are set aside for the labels on the driver's two days fit in the column, and don't overlap.

**The driver's two days**

- Each broken limit, missed dinner and missed morning booking is given once as a reason, with its exact minutes. The figures for those that are kept are exact too.
- The times of arriving, resting and leaving follow [The driver's times](#the-drivers-times). No hotel is ruled out if leaving it at some other time would have worked.
- The drives to and from the hotel get just the number of breaks that they need, and the notices about [breaks](#the-drivers-breaks) come on just the right days, with exact figures.
- On those drives, a working hotel's timetable never has more driving without a break or a rest than the limit allows, counting what was entered on each side of the night. This isn't proved if the break or the rest has a length of 0.
- Each day's duty is long enough for its driving and the bags and, if the hotel works, for every break that the day needs.

**Rooms and bills**

- A ranked hotel has a bed for everyone, within the rooms that it holds, and no room is booked to stand empty. A hotel is short only if there's no way to fit the party in, and the number of twins that it lacks is exact.
- The rooms, the free places, each line of the bill and the cost per passenger follow [Rooms and the bill](#rooms-and-the-bill). A bill is the sum of its lines, and is never below 0. With a blank quote, it's just the price times the passengers.

**What a change can affect**

- The weights affect only scores and ranks, and the delay never affects a bill or a count of rooms.
- Which hotel is booked never affects a time, a bill, a total or a rank.
- The party, the prices and the quotes never affect the driver's times or hours.
- Filling in or raising an entry about breaks never makes a hotel work that was out, and never changes a price or a total.
- Open a file, Restore the sample and Remove all hotels always go through the step that may ask first.

## What's only tested

`stet test --scripts` runs the tests, and needs Chromium.

- **What the board shows** is read back for 60 varied tours, 20 of them with a hotel booked, and compared with a slow model of the rules. That covers the ranks, the night's times, pillars, reasons, points, totals, bills and gold columns. For 12 tours, each bill is also opened, added up and compared with the verdict and the printed page.
- **The words** are only tested, apart from what's said above of the headline, and that a reason about time ends with its minutes. The whole verdict, with its minutes of delay, ties and lists of names, is compared with the model word for word.
- **The controls and forms** are tested to change only what the planner meant, since the proofs about changes only compare two tours that differ in one entry. That includes double clicks, swipes with an emulated finger, drags on scrolled pages and edits from another tab.
- **Fit and printing** are measured in Chromium. The labels are measured for extreme days and nights, at three widths and in the print layout, and the largest bill from 320 to 1,280 pixels wide. A script compares A4 PDFs of the board, a bill and a timetable at several scrolls.
- **Everything else** is only tested too, mostly with answers that were worked out by hand. That includes the times and lengths of a timetable's rows, the coloured stretches, the marks for parking and luggage, the scale from times to heights that the labels' proof relies on, reading what's typed, how amounts are written, the Booked badge, which bill is printed, what Put it back restores after other changes, when the page asks first and what it says, Undo, saving and files.

An entry's range is checked whenever it's typed or read from a file. Colours, dark mode and the rest of printing have only been looked at, and recovery from a killed browser has only been tried by hand. The browser's print dialog hasn't been tried, and nor has any browser but Chromium. Stet's pages are experimental.

## The rules

### Who wins

Each measure gets a mark out of 10, to one decimal, from a fixed scale that the page explains, so adding a hotel can't reorder the rest. Its points are mark × weight, with no more rounding. A hotel's rank is one more than the number of working hotels with a higher total, so equal totals share a rank. A hotel that's out still shows its total, struck through.

A hotel whose form has **Already booked** ticked wins alone, unless it's out, or the hotel ranked Best beats its total by more than 5% of the possible total, which is 10 points out of 200. Otherwise all the working hotels with the highest total win. The same rule picks the hotel that takes over, at the delay where the winner stops working.

The winner gets the gold column, and the printed page has each winner's bill. The badges go by totals, so Best has the gold badge even when it doesn't win. A lone winner's headline is "Keep" if it's booked, and the exact gap follows the bill if it trails. Otherwise it's "Stay at", and the verdict doesn't say that any hotel is booked.

### The booked hotel

Booking one hotel in place of another is a single step of Undo. The booked hotel's heading says "Booked" as well as its rank, on screen and in print. The sample has none booked.

If the booked hotel is removed, Put it back books it again, unless another has been booked since. That counts one that has since been unticked or removed, but not one whose tick Undo took back. The tour remembers the removed hotel's id for this, so opening another file ends that memory.

### The driver's times

- Rest starts when the coach is unloaded and parked, and is always given in full. So too short a night shows as a missed morning booking, with the time that the rest ends.
- The coach leaves just in time for the morning booking, so a morning delay is one that the planner allows for in advance. It never leaves before the group's earliest time, and is never late if it could have left sooner.
- If the morning booking is missed, day 2 still ends at its fixed time, or once all of its driving is done if that's later.
- Each hotel may have a fixed time for dinner. Meeting a time or a limit to the minute is allowed.
- Traffic adds up to 180 minutes to the evening drive, the morning drive or each of them. It counts as driving, so it can force a break.

### The driver's breaks

A **stint** is the most driving that's allowed without a break, which is the limit "Break after driving". Breaks count as duty. The night's rest always ends a stint, even if it's set shorter than a break.

Edit tour has two optional entries, each from 0:00 to that day's sightseeing driving. The sample has 0:00 for both.

- Day 1's **Driving since the last break** shares a stint with the evening drive.
- Day 2's **Driving before the next break** shares a stint with the morning drive. So that drive may end with a break, which has to be over by the morning booking.

| If | Then |
|-|-|
| An entry is blank | The driver is taken to have as many whole breaks as fit into the time that the coach stands still that day, at the best times. The driving that they don't set apart shares the stint. A notice beside the limits says so, naming the day. |
| An entry is less than a blank would count | The larger figure is used, since the day has no time for that break. A notice beside the limits gives the figure. |
| An entry is more than a stint | Every hotel is out by the excess, alongside any other reasons. The times count the entry as one whole stint. |
| A day's sightseeing has no time for its own breaks | Every hotel is out. |
| A break's length is 0 | The entries have no effect, and neither notice shows. |

### Rooms and the bill

Edit tour has **Passengers sleeping alone**, from 0 up to the passengers, and **Crew**, from 0 to 9. The other passengers share twins in pairs, and an odd one out sleeps alone too. Crew sleep alone, and aren't passengers. The sample has 6 alone and 1 crew.

Singles go to lone passengers first, and then to crew. Whoever is left takes a twin alone, and a pair is never split. A hotel with too few twins is out, even on clear roads, but it's billed and scored as though it had them. Its column says "Short of N rooms" after any other reasons, with the twins needed and held. The shortage shows in the bill too, and not in the driver's timetable.

A hotel's **quote** is its price per passenger sharing, and the optional entries below, which its form folds away unless it has some. Amounts are from 0 to 99,999. In the sample, only Harbour Lights has a full quote.

| Entry | It counts | A blank means |
|-|-|-|
| Single supplement | for each passenger in a single | 0 |
| Twin-for-one supplement | instead, for each passenger alone in a twin | the single supplement |
| Crew room | for each of the crew, in either kind of room | 0 |
| Porterage | for each passenger | 0 |
| Parking fee | once | 0 |
| One free place for every N paying passengers, from 1 to 999 | off the sharing price only | none |
| Twins held and Singles held, from 0 to 999 | as the most that can be booked | as many as are needed |

The free places are the most that the paying passengers earn. A free passenger isn't a paying one, so at 1 for 20 the second comes with 42 passengers.

The bill has a line for all the passengers at the sharing price, the free places (taken off), each supplement, crew rooms, porterage and parking. A line that comes to 0 is left out. Room cost takes its mark from the bill divided by all the passengers, to the nearest penny, with halves going up. Fees don't change the marks for parking or luggage. Changing the currency changes only the symbol.

### Changing and saving a tour

- A form refuses an entry that's out of range and says why, and a file with one isn't opened. A typed delay that's turned down stays in its field, to be corrected, until the field is left.
- Undo takes back the last 200 changes, until the page is reloaded or another tab changes the tour. Changes in a row to one weight, or to the delay, are one step, even if they're typed.
- Escape or a reload asks before it discards an edited form.
- Open a file, Restore the sample and Remove all hotels ask first, naming the tour and how many hotels would go. Cancel or Escape changes nothing. They don't ask about the untouched sample, or if nothing would change. If another tab changes the tour while the question is open, a yes brings up the question again, about the new tour.
- If another tab removes a hotel, its open form keeps what it was showing, in every field, and its title becomes "Add a hotel". Save brings the hotel back, into whichever tour is open by then, and books it only if the box is ticked.
- A saved tour or a file includes which hotel is booked. One from an earlier version opens with the same figures. Where it lacks an entry, it has blank entries about breaks, nobody entered as alone, no crew, blank quotes and no hotel booked.
- A saved tour that can't be read gets a warning until the first change. The browser keeps its text, but the page doesn't offer that as a file.

### Clicking, scrolling and drawing

- Scrolling, or closing a dialog without saving, never changes the tour. What's printed doesn't depend on where the page is scrolled.
- A double click or tap on a button in a dialog, the File menu or a notice does just what one click does, whatever lies beneath. So does one outside a bill or a timetable, which closes it.
- A finger can drag the orange line's grip, or a slider's knob along its track, and can tap a track away from the knob. Any other swipe only scrolls.
- The delay follows a drag steadily, since the board stays still until it's let go. At the foot of the page, the board may then settle lower.
- The night's figures sit at the end of the rest, and move aside for dinner. Where they don't fit within the rest, they're on a plain card. A dinner that falls among day 1's figures, or right by the morning booking, keeps its label but has no line. A long name for the morning booking is shortened, after its time.

## Known limits

- The page checks the planner's own limits, and not the law. It doesn't model split breaks, weekly hours or clock changes, or check when the sightseeing's breaks really fall.
- Day 2 has to end before midnight.
- A dinner is on day 1's date. One at 00:15 means the start of day 1, so it's missed.
- The warning that changes couldn't be saved doesn't return once it's dismissed, so later changes can be lost at a reload with no warning. Save to a file still includes them.
- High contrast mode shows the figures and words, without the pillars or the coloured stretches of the driver's days.

## The code

The program is in site/src, and `stet release` writes the finished site to site/dist.

- rules/ works out every answer, and has no vars or views. Each claim sits with the function that it's about, there or in verdict.stet and wording.stet, which put the figures into words. The two about asking first are in app.stet.
- state.stet holds the open tour and its history, and views/ draws it. There, a *strip* is the drawing of the driver's two days, and the *tide* is the orange line with its pillars.
- Each workaround for the pointer or the keyboard has its own file in views/, which gives its reason. They are double_clicks, drag_area, slider, steady_button, steady_main and tabbing.
- Tests and styles sit beside the files that they're for, apart from the printing script in test/. The page tests share helpers.tests.
- rules/definitions.stet spells out for the claims what works and what's charged, and rules/model.tests is the slow model. They look like copies of the code on purpose, so that one slip can't change both. Don't merge them with it.

The page uses Stet's look, icons, dialog, menus, toasts, tooltips, shortcuts, uploads and extra/undo, and extra/data_table for the timetable and the bill. The board isn't an extra/data_table, since that shows a record in each row, and here each hotel is a column and each row is a different drawing with its own controls. The columns aren't extra/sortable, since their order along the road is what makes the strips comparable.
