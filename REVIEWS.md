# Reviews

## 2027-01-08, at 534cc77

One small bug, which loses no work. I found no wrong route, time or printout.

### What I tried

All of it was on the built page, in Chromium.

- 180 drawn days of 2 to 30 restaurants, against a model of my own. With *Leave later to cut waiting* ticked, all 1,325 versions had the right times on the screen and the printout, and each restaurant once. The box changed no result. No single move improved a result, no trade counted on one (checked up to 14 restaurants), and rule 4 held.
- Her own trials by mouse and by keys, shortcuts while a row is held or a form is open, double clicks, and odd numbers in a form.
- Undo and Redo, two tabs, a reload, a restarted and a killed browser, full storage, a download opened in another browser, and files that were empty, cut short or edited.
- 30 restaurants with long, Arabic, emoji and HTML-like names, on screens from 320 pixels wide and with print styles.

I didn't try touch, paper, another make of browser, or a round saved by an earlier release.

### Bug: *Remove* says that it removed a restaurant that's still there

- **Input.** Open a round that has Cafe in two tabs. In the first, open *Edit Cafe*. In the second, rename Cafe to Cafe Roma, and save. Back in the first, press *Remove* in the form.
- **Right answer.** It refuses, and says that Cafe has been changed in another tab, as *Save* does there. Or else it removes the restaurant. Either way, what she's told should be true.
- **What it did.** The form closed, with "Cafe has been removed. Undo brings it back." Nothing was removed, and Cafe Roma was still on the route. Pressing Undo then took back the other tab's renaming.

### For the owner to decide

README.md allows each of these, but each could hurt her. The office is at 2 east, 2 north, her day is 08:00–17:00, a block takes 2 minutes, and every visit takes 30.

1. **A due restaurant can be left out when all would fit.** Enter these, all due: A (16, 7) 08:00–09:00, B (1, 17) 08:00–10:00, C (2, 6) 08:30–11:00, D (13, 3) 08:00–13:00 and E (4, 13) 10:00–13:00. The result is D, B, E, C, and says "A is due and left out". Yet the page accepts A, B, C, D, E as her own version, back at 13:13. Of 475 days of 5 to 9 due restaurants, drawn so that all fit, 71 left one or more out. Of 250 with 4 to 6 and tighter hours, none did. Should the page tell her that another order may fit them all?
2. **The printout can say that a stop "would still fit" when it closes before she leaves.** Enter Bakery (5, 2) 08:00–08:30 and Grill (3, 2) 12:00–15:00. Tick the box, skip to the result, and print version 1. The sheet says "Leave the office at 11:58", and of Bakery, "It would still fit on this route." That's only so if she leaves by 08:24, and nothing on the sheet says it.
3. **Undoing the tick can cost her a version of her own, with no warning.** On the ticket's noon day, skip to the result and tick the box. Step back to version 1 and insert Cafe, which makes version 4. Press Undo to clear the box, and version 4 goes too. Tick the box again, which ends Redo, and version 4 is gone for good. Clearing the box in *Your day* would have kept it.
4. **Leaving later can leave her no minute to spare.** Enter Bakery (5, 2) 08:00–09:00 and Grill (5, 6) 13:00–15:00, and tick the box. She's sent to reach Bakery at 09:00, its last permitted minute, and then waits 202 minutes at Grill. That's what the ticket asks for, but one red light loses the visit. Should there be a margin?

## 2027-01-08, a second look, at ca72295

Two bugs. The first changes her day without a word, though Undo takes it back. The code hasn't changed since the review above, so its bug is still open too.

### What I tried

I looked where that review didn't, on the built page in Chromium.

- Touch, emulated at a phone's size: taps, double taps, swipes and pinches on the map, and moving rows by dragging and by tapping.
- Rounds left by five earlier releases, which I built from 4e88d6c, eaf780c, 5d1d04f, 6cc15fd and 9886201. All 60 drawn days opened on the same route, versions and count of trials. So did a download from each release with a version of her own, and Undo and Redo carried over from the last two. A tab still open on the last release said that it couldn't save, and left the newer round alone.
- The printout as a PDF: 30 restaurants over two pages of A4, on A5, from dark mode, and with a form or a notice showing.
- The browser's Back button, a frozen tab, blocked storage, opening one file twice, a click on each bar of the chart, removing a middle period, and numbers such as "1,5" in German.
- Speed on a day of 1,202 trials, with two tabs, and with the processor slowed six times. A reload then took a second.

I didn't try a real phone, real paper or another make of browser, and I didn't check the search against a model again.

The inputs below use the ticket's noon day: Bakery (5, 2), Grill (5, 6) and Cafe (2, 6). The phone is 390 by 800 pixels.

### Bug 1: pinching to zoom the map moves a restaurant

- **Input.** On a phone, skip to the result. Put one finger on an empty part of the map, and a second on Grill. Spread them, about 37 pixels each, with the second going down and to the left.
- **Right answer.** The page zooms, as it does when neither finger is near a marker, and the day stays as it was. Two fingers spreading aren't a drag, and on a phone the map is small enough that she'll want to zoom.
- **What it did.** Nothing zoomed. Grill moved from (5, 6) to (3, 4), and was still there after a reload. The page showed a new result, ready to print, with 25 minutes of driving where the true day has 28. There was no notice. If she had a version of her own, it was dropped, with a notice that didn't say what had moved. Of 40 pinches at drawn places on the sample's map, 10 moved a restaurant or the office, and the other 30 zoomed.

### Bug 2: an old round is shown, and called the sample

This is small, and needs both an early release and damaged storage.

- **Input.** Keep the noon day in the release at eaf780c. Open today's page in that browser, and remove Grill. Cut the stored round short (the key `stet-account/:unsent/round` in localStorage), and open the page again.
- **Right answer.** README.md says "she's told and gets the sample". If she gets an older round of hers instead, the page should say that it's an older one.
- **What it did.** It said "The round that this browser had kept couldn't be read, so this is the sample." But it showed the old noon day at its result, with Grill back on the route. With a round from 5d1d04f, it did show the sample.

### For the owner to decide

Each follows from a way of moving a restaurant that's there on purpose. Each can move one that she didn't mean to, and nothing says that it moved. Undo takes it back, if she notices. Should every move on the map get a notice, as *Remove* does?

1. **A swipe to scroll the page can carry a restaurant off.** On a phone, skip to the result. Swipe up 200 pixels, starting 13 pixels to the right of Grill's middle, which is outside its marker. The page doesn't scroll. Grill goes to (6, 18), and the result now has 73 minutes of driving. Should a finger have to rest on a marker first, as it does on a row of the timeline?
2. **The key for *Previous trial* can move a restaurant.** Skip to the result, click Grill on the map, and press *Cancel*. Press ←. Grill moves to (4, 6), and the result now has 27 minutes of driving. Nothing had shown that the marker still held the keys, and the list of shortcuts gives ← only as *Previous trial*. Shift+→ and the browser's Alt+← move a marker too.
3. **A drop that can't be made still moves it.** Drag Grill onto Cafe, and it lands at (3, 6), the last free corner on the way. Drag it right off the map, as if to give up, and it lands on the map's edge.
