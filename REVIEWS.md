# Reviews

The five bugs in these two reviews have been fixed, and the owner has settled their questions with no change. README.md says what holds today.

## 2027-01-08, of 1b4ec52

Two bugs, both in the page's controls. I found no wrong time, bill, total, rank or winner for the plan that the page holds.

### What I tried

All of it was on the built page, in Chromium. Sizes are the page's, in pixels.

- 250 random plans, opened as files, most with a hotel booked. Bills, totals, ranks, reasons, pillars, gold columns, which bills print and each lone winner's verdict all matched a model that I wrote separately.
- Odd prices and minutes ("70,50", "1,500", "70.505", "2:40"), a half-typed dinner time, and a browser set to German.
- Files that were empty, cut short, doubled or nested, or had a byte order mark, a repeated id or markup in a name.
- Removing a hotel twice, two hotels with one name, Put it back after other changes, Undo with a form open, replacing a tour and getting it back, double clicks, and two tabs editing one hotel.
- The print layout, and a timetable that runs to two printed pages.
- 200 hotels, which opened in about a second and took under half a second for a change of delay.

### Bugs, worst first

**1. Double-clicking a dialog's Cancel, Save or Close can change the traffic delay, and so the winner.**

- Input: the sample at 1280 × 720, not scrolled. Click Heron Lodge's pencil, and double-click Cancel.
- Right answer: the form closes, with the delay still 15 min and the headline "Stay at Heron Lodge". Cancel should change nothing, and the planner never went to the delay.
- What it did: the delay became 55 min and the headline "Stay at Seal Point", with no notice. That's saved, and is still there after a reload. Undo takes it back, if she notices.
- Save does the same. At 1366 × 650 either gives 149 min and "No hotel works". At 1440 × 800 Save gives 0 min, so her allowance for traffic goes while the headline stays the same. At 1920 × 950, Close on Heron Lodge's bill gives 164 min. Edit tour and the timetable do it too.

**2. A form that's left open ticks "Already booked" again by itself, and takes the booking from another hotel.**

- Input: the sample in two tabs. In the first, book Heron Lodge, open its form again and type 77 as its price. In the second, book Seal Point at £70, and then remove Heron Lodge. In the first, press Save.
- Right answer: Seal Point stays booked, with "Keep Seal Point", or the form warns of the change, as it does when Heron Lodge hasn't been removed. The planner changed only a price, and her latest booking is Seal Point. The ticket has a removed hotel come back unbooked if another has been booked since.
- What it did: the form's box cleared when Seal Point was booked, and was ticked again when Heron Lodge was removed. Save gave no warning. Both tabs then had Heron Lodge booked and Seal Point not, with "Keep Heron Lodge".

### For the owner to decide

1. **Should the verdict say when the booked hotel is out?** Book Heron Lodge and set the delay to 51. It says "Stay at Seal Point", with no word that a booking has to be moved. Only Heron Lodge's column shows it. README.md gives this as the rule.
2. **Should an open form save its hotel into a different tour?** Edit Heron Lodge in one tab, open another tour's file in a second, and press Save in the first. Heron Lodge joins that tour with its drive times from Edinburgh, and in my try it won. The only signs are the form's title and labels. Put it back is withdrawn in the same situation.
3. **Should Put it back follow a file's booking?** Book Heron Lodge, remove it, open a file of the same tour without it, and put it back. It comes back unbooked, though no other was booked. If the file was saved just after removing a booked Heron Lodge, an unbooked one comes back booked. README.md mentions the first case.
4. **Should Put it back outlast an edit to the tour?** Remove a hotel and change the passengers to 38, and the offer goes. Getting the hotel back then means undoing that edit too.

## 2027-01-08, second review, of f5bd61d

Three more bugs, all of which come with scrolling. I found no wrong figure for the plan that the page holds. The code hasn't changed since the review above, so its two bugs still stand.

### What I tried

I looked where that review didn't, on the built page in headless Chromium. Touch was emulated, and printing was to A4 PDFs, without the print dialog. Sizes are the page's, in pixels.

- The rows of 480 timetables from 80 random plans, against a minute-by-minute model that I wrote separately. 479 matched. The other had 85 rows, too many to be drawn at once, and the 15 that were drawn matched.
- Swiping on a phone and a tablet, dragging the line on tall screens, and letting go outside it.
- Printing while scrolled, from dark mode, in landscape and with 14 hotels.
- Storage that's full, blocked or damaged, a killed browser, Back after another tab's change, a frozen tab, and old tours in a file and in the browser.
- Two tabs in Edit tour or the scales, with entries that clash only when they're combined.
- Blank and odd entries in the forms, a mistake in a folded quote, Ctrl+Z in fields and dialogs, and saving and opening tours with odd titles.

### Bugs, worst first

**1. Scrolling with a finger changes a weight or the delay, and so the winner, if the swipe starts on a slider's track.**

- Input: the sample on a touch screen at 390 × 750, scrolled to Luggage handling. Put a finger a tenth of the way along its track, well away from the knob, and swipe straight up to scroll on.
- Right answer: the page scrolls, with the weight still 5 and the headline "Stay at Heron Lodge". The planner only scrolled, and a swipe that starts on the pillars does leave the delay alone.
- What it did: the page scrolled 200 pixels, the weight became 1, and the headline became "Stay at Seal Point". There's no notice, and the headline is off the screen. That's saved, and is still there after a reload.
- At 820 × 1100 the same swipe gives a weight of 0 and "Stay at Drovers’ Halt". There, swiping left from the middle of the delay's slider scrolls the hotels and takes the delay from 15 to 90 min.

**2. Printing a board that's been scrolled hides whole hotels, or every total, or every reason.**

- Input: the sample at 1024 × 700. Scroll fully right to see Canal House, and choose File, Print the comparison.
- Right answer: all six columns in full, as it prints once it's scrolled back.
- What it did: the left of the board was blank, and the limits and weights were printed on top of the hotels. They hid all of Drovers’ Halt, and half each of Trossachs Gate and Heron Lodge, with the winner's total and badge. With two more hotels at the end of the road, at 1280 × 720, the winner's whole column was hidden.
- Scrolling down does it too, with the browser's own Print. On the sample at 1280 × 720, scrolled 500 pixels to reach the weights, the hotels' names were printed over all six totals. At 450 they hid each "Works", and Canal House's "Misses Oban ferry by 25 min", which SPEC.md says its column gives.

**3. At the foot of a tall window, dragging the line down makes the delay jump up.**

- Input: the sample at 1920 × 1080. Enter a delay of 120, scroll to the foot of the page, and drag the line's grip slowly down.
- Right answer: the delay falls steadily, and the line stays under the pointer.
- What it did: a pixel at a time, the delay went 81, 80, 135, 77, 132, 74, 129 and so on. Further down, the winner flipped between Seal Point and Drovers’ Halt at each step. At 1920 × 1200 and 2560 × 1300 the board shifts and the delay jumps once, from 78 to 132, so a drag to where 0 was ends at 57.

### For the owner to decide

1. **Should the page keep saying that it can't save?** With the browser's storage full, the first edit brings "Your changes couldn't be saved on this device." Once that was dismissed, later edits brought no warning, even a minute on, and a reload lost them all without asking. Save to a file does include unsaved edits.
2. **Should a damaged tour be offered as a file?** Cut the end off the saved text, and the page shows the sample with a warning. One click on a group ends the warning, and Undo doesn't bring it back. The text is kept, but nothing on the page reaches it. README.md mentions this.
3. **Should a timetable say that its hotel is short of rooms?** Give Heron Lodge 5 twins. It's out, but its timetable, which can be printed by itself, has every limit kept and no word of that. README.md gives this as the rule.
4. **Should the form refuse a dinner after midnight?** README.md says that it can't be then, but 00:15 is taken as the start of day 1. Heron Lodge, reached at 19:25, is then out with "Misses dinner by 1150 min".
5. **Should each typed delay be its own step of Undo?** Enter 30, 60 and then 90, and one Undo goes back to 15.
6. **Should the strips show in high contrast mode?** With forced colours, the stretches, their key, the pillars and the gold column all vanish. The figures and words remain.
