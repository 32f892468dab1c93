# Reviews

## 2027-01-08, of 1b4ec52

Two bugs, both in the page's controls. I found no wrong time, bill, total, rank or winner for the plan that the page holds.

### What I tried

All of it was on the built page, in Chromium. Sizes are the page's, in pixels.

- 250 random plans, opened as files, most with a hotel booked. Bills, totals, ranks, reasons, pillars, gold columns, which bills print and each lone winner's verdict all matched a model that I wrote separately.
- Odd prices and minutes ("70,50", "1,500", "70.505", "2:40"), a half-typed dinner time, and a browser set to German.
- Files that were empty, cut short, doubled or nested, or had a byte order mark, a repeated id or markup in a name.
- Removing a hotel twice, two hotels with one name, Put it back after other changes, Undo with a form open, replacing a tour and getting it back, double clicks, and two tabs editing one hotel.
- The print layout, and a timetable that runs to two printed pages.
- 200 hotels, which opened in about a second and took under half a second for a change of delay.

### Bugs, worst first

**1. Double-clicking a dialog's Cancel, Save or Close can change the traffic delay, and so the winner.**

- Input: the sample at 1280 × 720, not scrolled. Click Heron Lodge's pencil, and double-click Cancel.
- Right answer: the form closes, with the delay still 15 min and the headline "Stay at Heron Lodge". Cancel should change nothing, and the planner never went to the delay.
- What it did: the delay became 55 min and the headline "Stay at Seal Point", with no notice. That's saved, and is still there after a reload. Undo takes it back, if she notices.
- Save does the same. At 1366 × 650 either gives 149 min and "No hotel works". At 1440 × 800 Save gives 0 min, so her allowance for traffic goes while the headline stays the same. At 1920 × 950, Close on Heron Lodge's bill gives 164 min. Edit tour and the timetable do it too.

**2. A form that's left open ticks "Already booked" again by itself, and takes the booking from another hotel.**

- Input: the sample in two tabs. In the first, book Heron Lodge, open its form again and type 77 as its price. In the second, book Seal Point at £70, and then remove Heron Lodge. In the first, press Save.
- Right answer: Seal Point stays booked, with "Keep Seal Point", or the form warns of the change, as it does when Heron Lodge hasn't been removed. The planner changed only a price, and her latest booking is Seal Point. The ticket has a removed hotel come back unbooked if another has been booked since.
- What it did: the form's box cleared when Seal Point was booked, and was ticked again when Heron Lodge was removed. Save gave no warning. Both tabs then had Heron Lodge booked and Seal Point not, with "Keep Heron Lodge".

### For the owner to decide

1. **Should the verdict say when the booked hotel is out?** Book Heron Lodge and set the delay to 51. It says "Stay at Seal Point", with no word that a booking has to be moved. Only Heron Lodge's column shows it. README.md gives this as the rule.
2. **Should an open form save its hotel into a different tour?** Edit Heron Lodge in one tab, open another tour's file in a second, and press Save in the first. Heron Lodge joins that tour with its drive times from Edinburgh, and in my try it won. The only signs are the form's title and labels. Put it back is withdrawn in the same situation.
3. **Should Put it back follow a file's booking?** Book Heron Lodge, remove it, open a file of the same tour without it, and put it back. It comes back unbooked, though no other was booked. If the file was saved just after removing a booked Heron Lodge, an unbooked one comes back booked. README.md mentions the first case.
4. **Should Put it back outlast an edit to the tour?** Remove a hotel and change the passengers to 38, and the offer goes. Getting the hotel back then means undoing that edit too.
