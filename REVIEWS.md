# Reviews

## 2027-01-08, at 534cc77

One small bug, which loses no work. I found no wrong route, time or printout.

### What I tried

All of it was on the built page, in Chromium.

- 180 drawn days of 2 to 30 restaurants, against a model of my own. With *Leave later to cut waiting* ticked, all 1,325 versions had the right times on the screen and the printout, and each restaurant once. The box changed no result. No single move improved a result, no trade counted on one (checked up to 14 restaurants), and rule 4 held.
- Her own trials by mouse and by keys, shortcuts while a row is held or a form is open, double clicks, and odd numbers in a form.
- Undo and Redo, two tabs, a reload, a restarted and a killed browser, full storage, a download opened in another browser, and files that were empty, cut short or edited.
- 30 restaurants with long, Arabic, emoji and HTML-like names, on screens from 320 pixels wide and with print styles.

I didn't try touch, paper, another make of browser, or a round saved by an earlier release.

### Bug: *Remove* says that it removed a restaurant that's still there

- **Input.** Open a round that has Cafe in two tabs. In the first, open *Edit Cafe*. In the second, rename Cafe to Cafe Roma, and save. Back in the first, press *Remove* in the form.
- **Right answer.** It refuses, and says that Cafe has been changed in another tab, as *Save* does there. Or else it removes the restaurant. Either way, what she's told should be true.
- **What it did.** The form closed, with "Cafe has been removed. Undo brings it back." Nothing was removed, and Cafe Roma was still on the route. Pressing Undo then took back the other tab's renaming.

### For the owner to decide

README.md allows each of these, but each could hurt her. The office is at 2 east, 2 north, her day is 08:00–17:00, a block takes 2 minutes, and every visit takes 30.

1. **A due restaurant can be left out when all would fit.** Enter these, all due: A (16, 7) 08:00–09:00, B (1, 17) 08:00–10:00, C (2, 6) 08:30–11:00, D (13, 3) 08:00–13:00 and E (4, 13) 10:00–13:00. The result is D, B, E, C, and says "A is due and left out". Yet the page accepts A, B, C, D, E as her own version, back at 13:13. Of 475 days of 5 to 9 due restaurants, drawn so that all fit, 71 left one or more out. Of 250 with 4 to 6 and tighter hours, none did. Should the page tell her that another order may fit them all?
2. **The printout can say that a stop "would still fit" when it closes before she leaves.** Enter Bakery (5, 2) 08:00–08:30 and Grill (3, 2) 12:00–15:00. Tick the box, skip to the result, and print version 1. The sheet says "Leave the office at 11:58", and of Bakery, "It would still fit on this route." That's only so if she leaves by 08:24, and nothing on the sheet says it.
3. **Undoing the tick can cost her a version of her own, with no warning.** On the ticket's noon day, skip to the result and tick the box. Step back to version 1 and insert Cafe, which makes version 4. Press Undo to clear the box, and version 4 goes too. Tick the box again, which ends Redo, and version 4 is gone for good. Clearing the box in *Your day* would have kept it.
4. **Leaving later can leave her no minute to spare.** Enter Bakery (5, 2) 08:00–09:00 and Grill (5, 6) 13:00–15:00, and tick the box. She's sent to reach Bakery at 09:00, its last permitted minute, and then waits 202 minutes at Grill. That's what the ticket asks for, but one red light loses the visit. Should there be a margin?
