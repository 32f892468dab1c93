# Overnight Stop Comparison

A web page for choosing where a coach party sleeps between two fixed sightseeing days. Each hotel has a column, with a strip of the driver's two days above its weighted score. There's no server, and the tour is saved in the browser. It's written in Stet, whose pages are experimental, and has been tried only in Chromium.

    stet run --watch    # serves it at http://127.0.0.1:8080, and needs Node 22.15 or later
    stet prove
    stet test
    stet release        # writes the site to site/dist

## Using it

1. **Enter your limits** on driving, duty, rest and breaks, beside the strips.
2. **Drag the orange line upward** to add a traffic delay, in the evening, the morning or both. Each hotel is a pillar as tall as the delay that it can take, so the shortest goes under first.
3. **Set the weights,** or pick a kind of group. The top of the page names the winner, and the hotel to fall back on.
4. **Click a hotel's name** for its timetable, or its pencil to edit or remove it.

The sample runs from Edinburgh to the Oban ferry, and its hotels and times are invented. For your own tour, use Edit tour and Add hotel. File saves, opens, prints and clears. Undo takes back the last 200 changes, until the page is reloaded or another tab changes the tour.

## The rules that it keeps

These are proved for every input, in site/src/rules.

| Rule | File |
|-|-|
| A hotel that breaks a limit or misses a booking has no rank, so it can't win, whatever the weights. Every other hotel is ranked. | comparison.stet, checks.stet |
| The winners are just the working hotels that no working hotel outscores. | comparison.stet |
| A hotel that's out has a reason, and each reason is by at least a minute. | checks.stet |
| Each total is the sum of its four contributions. | scoring.stet |
| Changing the weights changes nothing in a column but its score and rank, so no time or price. | comparison.stet |
| A hotel that's no better on any measure never scores more. | scoring.stet |
| The night's rest is never cut short, and each drive gets just the breaks that it needs. | schedule.stet |
| The morning booking is never missed by a coach that could have left sooner. | schedule.stet |
| A hotel works at every delay below its breaking point, and at none from there up. | checks.stet |

Everything else is only tested. That includes what the page draws and says, such as each reason's wording and exact minutes, the marks, the bills, the strips, the pillars and the verdict. It also includes which drive a delay is added to, reading what's typed, dragging, Undo, saving and files. Page tests compare the figures with answers worked out by hand, and the minutes late for the booking are compared with a slow model. Printing and dark mode have only been looked at.

## What the brief left open

- **Scores.** Each measure gets a mark out of 10, to one decimal, from a fixed scale that the page explains. Points are mark × weight, with no more rounding. Since a mark doesn't depend on the other hotels, adding one can't reorder the rest. Equal totals share a rank. A hotel that's out still shows its total, struck through.
- **Room cost** is per passenger. Changing the currency changes only the symbol.
- **Rest** starts when the coach is unloaded and parked, and is always given in full. So too short a night shows as a missed booking, with the time that the rest ends.
- **The morning.** The coach leaves just in time for the booking, so a morning delay is one that the planner allows for in advance. It never leaves before the group's earliest time. If the booking is missed, day 2 still ends at its fixed time, or on arrival if that's later.
- **Dinner** is an optional fixed booking for each hotel, on day 1's date. Meeting a booking or a limit to the minute is allowed.
- **Traffic** adds up to 180 minutes to a drive. It counts as driving, so it can force a break.
- **Breaks** count as duty. The driver is taken to start the evening and morning drives fresh. Breaks during the sightseeing, weekly hours and clock changes aren't modelled, and day 2 has to end before midnight. The page checks the planner's own limits, and not the law.

## The code

site/src/rules has no vars or views. state.stet holds the plan and its history, wording.stet and verdict.stet put figures into words, and views/ draws them. Tests and styles sit beside the files that they're for.

It uses Stet's look, icons, dialog, menus, toasts, tooltips, shortcuts, uploads, extra/undo, and extra/data_table for the timetable. Two parts that might have fitted were left:

- The board isn't an extra/data_table. That shows a record in each row, to sort and filter, but here each hotel is a column and each row is a different drawing with its own controls.
- The columns aren't extra/sortable, since their order along the road is what makes the strips comparable.
