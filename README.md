# Untangling an Inspection Round

This page plans a grease trap inspector's day. She places restaurants on a grid, and says when each kitchen can receive her. The page then builds her route one move at a time, and shows why a shorter order fails when it misses a kitchen's hours. She prints the route that she likes best.

## Running it

The page is written in Stet, and runs in the browser with no server. You need `stet` and Node 22.15 or later, and the tests need Chromium. Run the first command in this folder, and open the address that it prints.

    stet run --watch    # serves the page
    stet test           # runs the tests
    stet prove          # proves the claims
    stet release        # writes the site to site/dist

## The words that it uses

- A **trial** tries one move on the route: inserting a stop, reversing a stretch or moving one visit. It's kept if it keeps everyone's hours and gives a better route, and is rejected otherwise.
- A **version** is a route that was kept. Version 0 is the empty route, and she can step back to any of them.
- A **trade** takes one visit off the route and puts one or two restaurants on. It can make room where no single move does.
- The **search** is the series of trials that the page makes by itself, and its last version is the **result**. A restaurant that isn't on the route is **unplaced**.
- A restaurant is **due** if she has ticked *Due today* in its form. Due restaurants get their places first.

## Planning and printing a day

1. The page opens on a sample. Press *New round* to clear it.
2. Press *Your day*, put the office at 2 blocks east and 2 north, and save. You leave at 08:00, are back by 17:00, and drive a block in 2 minutes.
3. Press *Add restaurant* for each of these, and save it. Leave each visit at 30 minutes.

   | Name | Blocks east | Blocks north | A visit may start |
   |-|-|-|-|
   | Bakery | 5 | 2 | 08:00 to 12:30 |
   | Grill | 5 | 6 | 12:00 to 15:00 |
   | Cafe | 2 | 6 | 13:00 to 15:00 |

4. Press *Next trial*, the single arrow to the right of *Play*. The first trial drives to Bakery and back, and is kept. Press it again, and the page tries Grill before Bakery, and rejects that: "This would add 12 min of driving, but you'd reach Bakery at 12:38, 8 min after its last permitted start at 12:30."
5. Press *Skip to result*, the last arrow. The page says "Version 3 makes 3 stops in 28 min of driving", and shows 220 minutes of waiting.
6. In *Your day*, tick *Leave later to cut waiting*, and save. You now leave at 11:40, and don't wait at all.
7. Press *Print version 3*. The sheet has a map, any unplaced stops, and these times:

   > 3 stops and 28 min of driving. Leave the office at 11:40, and be back at 13:38 after a last drive of 8 min.

   | Stop | Drive | Arrive | Start | Leave | May start |
   |-|-|-|-|-|-|
   | 1. Bakery | 6 min | 11:46 | 11:46 | 12:16 | 08:00–12:30 |
   | 2. Grill | 8 min | 12:24 | 12:24 | 12:54 | 12:00–15:00 |
   | 3. Cafe | 6 min | 13:00 | 13:00 | 13:30 | 13:00–15:00 |

To print an earlier route, choose it under *Versions* first. *Play* steps through the trials for you. To make a trial of your own, drag a row of the timeline beside the map, or press *Reverse a stretch*. On the map, you can click a corner to add a restaurant, click one to change it, or drag one to move it.

The browser keeps your round, which is the day and its trials, and *Download* saves it as a file. Press `?` for the keyboard shortcuts.

## The rules

These eight must always hold.

1. Every restaurant appears exactly once, on the route or in the unplaced list.
2. No accepted route starts a visit outside its permitted hours, even for a due restaurant.
3. An improving move is kept only if it strictly reduces the whole minutes of driving.
4. Restaurants that aren't due never cost her a due stop. Left to itself, the search ends with at least as many due stops as it would without them, and no version has fewer than the one that it came from.
5. The search never ends while a trade would count.
6. *Leave later to cut waiting* changes no route, no verdict and no minute of driving, nor the time that she's back.
7. She never leaves before her earliest time, and her waiting falls by just the minutes that she leaves later.
8. The screen and the printout give the same times for a version.

The rest say what the page does where SPEC.md is silent.

### The day

- A round has up to 30 restaurants, each with its own name and its own corner of a 24 by 18 grid.
- She starts and ends at her office. She leaves at the time that she entered, and a route that gets her back late is rejected.
- Each drive is a straight line, rounded up to a whole minute. If she's early, she waits, and waiting isn't driving.
- A kitchen can have several periods, none of which crosses midnight. They limit when a visit *starts*, and include their last minute.

### The search

- A route with more due stops beats one with fewer. Next comes more stops, and then less driving, even if the restaurants differ.
- The search inserts stops until no more fit, due ones first. It then tries reversals, then moves of one visit, and then the unplaced restaurants again. Within each kind it goes from the least driving up, and keeps the first that works. It makes no trial of a reordering that isn't shorter.
- While the route is empty or holds only due restaurants, it plans the due ones as if the others weren't there, trades included. Only then does it try the others, without repeating the reorderings that it has just rejected.
- Where it would end, it looks for a trade. The restaurants can go on anywhere, one of them may be the visit taken off, and the other stops keep their order. A trade *counts* if it keeps all the hours, and gains a due stop, or keeps as many and gains a stop. One that doesn't count makes no trial.
- It makes the trade that gives the best route. A tie goes to the route whose restaurant was entered earlier where they first differ. That's one trial and one version, and the search goes on as after an insertion.
- Her own trials are judged as the search's are, but she can't make a trade. She can build on a rejected trial, and still has to beat the version that she began from. If hers is kept, the search goes on from there, and the other versions stay.
- A visit that she or a trade leaves out goes to the top of the unplaced list.

### Leaving later

- With *Leave later to cut waiting* ticked, the time that she entered is her earliest. For each version she leaves at the last minute that keeps every kitchen's hours and gets her back at the same minute. Each visit starts as soon as it may once she's there, which can be in a later period of its kitchen's.
- A rejected trial is drawn and explained from her earliest time, even one that keeps the hours.
- The box is unticked at first, and in the sample. It's kept with the round and in its file, and *New round* keeps it along with her hours.

### The screen

- The screen says when she leaves for the route that's showing, unless that's empty.
- After three rejected insertions of the search's in a row, *Play* goes to the next trial that isn't one, or to the result, and says how many it passed over. They're still made, counted and charted, and stepping by hand shows each.
- Due restaurants are marked on the map, the timeline, the table and the printout, and the result names each one that's left out. If any restaurant is due, each version in the list says how many due stops it has, even none.
- A trial's sentence speaks of due stops whenever it keeps the hours and has more or fewer of them than the version that it had to beat.

### The map

- A drop lands where the drag last showed it. Over a taken corner, that's the last free one on the way, and outside the grid it's on the edge.
- A swipe scrolls and a pinch zooms, wherever on the map they start. A finger picks up a marker only by resting on it, for as long as on a row of the timeline, and a ring then shows round it. A finger that lifts without sliding has tapped, however long it rested.
- A second finger anywhere on the page cancels the drag, and nothing is picked up until both have lifted.
- The arrow keys move a marker only when she has reached it by keyboard, and it then has arrows round it. They never do with Shift, Alt, Ctrl or Command. No marker has the keys after a click, a tap or a drag, however its form is closed, or after she adds or removes a restaurant.
- No name covers another name or a marker. Where there's no room, it's shortened or left off, and pointing at its marker shows it whole.

### The printout

- It's always an accepted version. While a rejected trial is showing, it's the version that the trial failed to beat.
- It lists the due restaurants first among the unplaced stops. If any restaurant is due, it says at its top how many are left out.
- It says that an unplaced stop "would still fit" only if it does when she leaves at the printed time. If the stop fits only by leaving sooner, it gives the last minute at which she could leave and keep all the hours. Either may get her back later than the version does.

### Changes and Undo

- Changing a name, or the box *Leave later to cut waiting*, keeps every trial and version, and the step that she's looking at. Any other change to the day starts the search again. If that drops a version of her own, she's told so, and that Undo brings it back.
- Undo takes back an edit, *New round*, *Load the sample* or *Open a file*. It brings back the day, its versions, her own trials and the step that she was looking at.
- Redo gives back all that Undo took, trials made since included. A new change ends Redo without a warning, even if a version of her own was waiting there. A trial isn't a change.
- Undo and Redo each reach 1,000 changes while she stays in one tab, and 40 after a reload or closing the browser.
- Tabs share one round and one Undo, which takes back the latest change, whichever tab made it. *Save* refuses if another tab has changed what the form shows, and *Remove* if it has changed or removed that restaurant. The form stays open.

### Storage and files

- Every round that's read is checked: the range of each number, that no period or day ends before it starts, the limit of 30, and that names and corners are apart. A file's restaurants also have to pass the form's checks. A file that fails is refused.
- If the stored round fails, she gets the sample, and is told so for as long as it shows and nothing has been saved. The next save sets the damaged text aside under the key `round.unread`.
- Keeping the round comes before keeping Undo. If any round under the key `undo` is damaged, Undo starts empty. If storage is short, Undo gives up its room, oldest changes first, and she's told that a reload will lose them.
- A round whose trials can't all be made again opens as far as it goes, and she's told how many couldn't be.
- A downloaded file holds only the current round.

### Earlier releases

- Their rounds, files and Undo open with the same trials and versions. If they're from before either box, nothing is due, and she doesn't leave later.
- A round that was saved at its result before there were trades opens on that version, ready to print. If a trade is now possible, the page says so, and she can play on to it.
- The earliest releases stored the round in another place. That round only opens when there's no later one, even a damaged one.

## Limits to know

- **The result may not be the best route.** It's one that no single move improves, and on which no trade counts. The search can leave out a restaurant, even a due one, when another order would fit them all.
- **Leaving later can leave no minute to spare.** She may be sent to reach a kitchen in its last permitted minute, so that any delay loses the visit.
- **Off the map, two controls take a finger at once:** a row's grip and the slider of trials. Neither changes the day.
- **Stet's pages are experimental,** and this one has only been tried in Chromium.

## What's proved

These hold for any day and any series of moves, hers included. They cover what the page works out. How that's drawn, worded, printed and stored is only tested. They don't rule out a crash or a hang, except where a line says so.

- **Each restaurant appears exactly once (rule 1),** in every version and every trial. Each move changes the route just as its name says (`order.stet`, `search.stet`).
- **Every version keeps the kitchens' hours (rule 2),** and has her back in time (`search.stet`, `frame.stet`). Its times allow every drive and every visit its full length. A visit starts at the first permitted minute once she has arrived, and is only called late if there's none (`timetable.stet`).
- **Only a better route is kept (rule 3).** Each version beats the one that it came from: by due stops, then stops, and then strictly less driving. Each version that the search makes beats the one just before it (`search.stet`). The same stops in another order are only kept for strictly less driving (`verdict.stet`). A route's driving is the sum of its drives, from the office and back (`timetable.stet`), and each is the straight line's time, rounded up (`day.stet`).
- **Due restaurants come first (part of rule 4).** No version has fewer due stops than the one that it came from. The search inserts no other restaurant while a due one would fit, and none on a route of only due ones while a reordering, or a trade among the due ones, would help (`search.stet`). That it ends with as many due stops as it would without the others is only tested.
- **The search never ends while a trade would count (rule 5).** Each trade that it makes is kept, and is the best of those that count, with ties broken as above. But on a route of only due restaurants, a trade among the due ones comes before any other (`trades.stet`, `gaps.stet`, `agenda.stet`, `search.stet`).
- **Leaving later changes no driving and no verdict (most of rule 6).** With or without *Leave later to cut waiting*, a version has the same driving, she's back at the same minute, and any trial gets the same verdict (`departure.stet`). That the search makes the same trials, and that ticking the box keeps them, are only tested.
- **She never leaves before her earliest time, and each minute later comes off her waiting (rule 7).** With the box, every version still keeps the hours, though perhaps with no minute to spare, and each visit starts as soon as it may. She couldn't leave later still and be back as soon. Without the box, she leaves at the time that she entered (`departure.stet`). Her waiting is all the time that she's out, and neither driving nor visiting (`timetable.stet`).
- **The screen and the printout are given the same times for a version (rule 8).** A rejected trial is timed from her earliest time (`frame.stet`).
- **No good trial is turned down.** An improvement is kept if any choice of start times would keep all the hours on it, and a rejected trial's verdict is true of it (`verdict.stet`).
- **The record is true.** A trial's order is what its move made, and its driving and verdict are that order's. After the empty route, the versions are just the trials that were kept. No step of the search and no move of hers loses or alters a version or a trial (`search.stet`).
- **The search misses no single move that would help.** It tries moves in the order given above, and passes over none that would be kept. So each stop that it inserts adds the least driving of any that fits, taking the due ones first. It always ends, and only when no single move improves its newest version (`agenda.stet`, `search.stet`).
- **Her own trial is judged against the right version:** the one that she's looking at, or the one that a rejected trial on the screen failed to beat. No version beats the one that's picked for the star (`search.stet`).
- **The reason picked for an unplaced stop is true if she leaves at the time that it's given:** it would still fit, or it has no place on the route, or it fails even as the only stop. Those last two are true from her earliest time too. Or else it names a sooner time to leave by, and the stop then fits if she leaves at any minute from her earliest to that one, and at none after. That the printout gives it the printed time is only tested. The printout's list has each unplaced stop once, with the due ones first (`unplaced.stet`, `departure.stet`).
- **Names and corners stay apart** when a restaurant is saved or a place is moved on the map, and no other restaurant changes. The checks on a file and on the stored round pass none in which two restaurants share a name or a corner (`draft.stet`, `day_draft.stet`, `day.stet`, `reading.stet`).
- **A restaurant is saved as it was typed,** if the form accepts it, and replaces none but the one that the form showed her. Reading a time such as 09:30 is only tested (`draft.stet`).
- **A removal takes the restaurant that she saw, and no other,** and is refused just when the day no longer has that one as she saw it. What she's then told is only tested (`day.stet`).
- **Undo and Redo pick the right round.** Undo hands back the round that the latest change replaced, and Redo the one that Undo took, with every other round left in its place. A new change drops all that was waiting for Redo, versions of her own included. Of the rounds for Undo it drops only the oldest, once there are 1,000. Storing and sharing those rounds, and rebuilding one, are only tested (`history.stet`).
- **Whether she has a version of her own** is worked out truly. Telling her that it was dropped is only tested (`search.stet`).
- **Play passes over just the fourth and later** of the search's rejected insertions in a row, and so never a version, a trade, a reordering or a trial of hers (`playback.stet`).
- **The room given to a name on the map** overlaps no other name's and no marker's. That the text stays inside that room, and that names are drawn where there's room, are only tested (`map_layout.stet`).
- **The search never crashes,** nor do her own moves. Replaying a saved round ends without a crash, whatever trials it lists (`search.stet`, `saved.stet`).

One claim is about the page itself, and rests on Stet's experimental model of pages: `print` in `sheet.stet` calls for the browser's print dialog once.

## What's only tested

- All that's drawn, said or printed, and that the views and buttons pass the rules the right version, step or move. `screen.tests` works out every trial of two days again with a plain model, with and without *Leave later to cut waiting*, and compares the screen with that. The printout is read back with print styles. It has been looked at as a PDF on A4, but not on paper.
- That the search begins with just the trials that it would make if only the due restaurants were there, and so ends with at least as many due stops, on generated days.
- That rounds from earlier releases have the same trials and open on the same version. `earlier_releases.tests` pins twelve that the last release without trades made.
- That Play makes the same trials as the search does by itself, on generated days.
- That the search makes the same trials and versions with the box as without it, on generated days.
- Which of two equally short moves is tried first. Saved rounds depend on that order, so `earlier_releases.tests` pins one.
- That a saved round comes back as it was, the count of trials that couldn't be made again, files, damaged or short storage and the use of two tabs. `undo.tests` compares Undo and Redo with what was on the screen, in drawn sessions with two tabs and reloads. Changing the day replaces the whole search, so no proof covers getting the old versions back, or keeping them when a name or the box changes. That the round outlasts a crash, and Undo a restart of the browser itself, has only been tried by hand.
- That scrolling, zooming and stepping through trials never change the day. `touch.tests` draws gestures of one and two fingers on an emulated phone, and `marker_keys.tests` presses the arrows after each way of pointing at a marker. That a pinch really zooms has only been tried by hand, also emulated.
- Dragging, the keys, and that the forms accept what's valid. So is refusing a name that differs from another only in case.
- That the page as a whole keeps names and corners apart, *Your day* included, and never shows a step past the last. Those are two `tested claim`s in `planner.stet`, which the page tests check after every event.

The search, its trades included, the time that she leaves and the reasons for unplaced stops are also compared with the plain model on generated days, in case a claim shares a mistake with the code.

Speed has only been measured by hand. In Chromium, on 45 days of 30 restaurants, some drawn to need many trades, *Skip to result* took at most 0.4 seconds and a reload 0.5. On one day of 30, ticking *Leave later to cut waiting* at the result took about 0.3 seconds, which is no more than changing a name.

## The code

It's all in site/src. The rules have no vars or views, and are best read in the order `day`, `timetable`, `order`, `rank`, `verdict`, `trades`, `agenda`, `search`, `steps`, `departure`. `drives` and `gaps` only make the search quick. `planner` has the open round, `changes` edits it, `kept_round` and `shared_undo` keep it and its Undo in the browser, and `app` lays out the views.

The page uses Stet's look, data tables, sortable lists, dialogs, popover, toasts, tooltips, shortcuts, file button and icons. It leaves out these parts:

- extra/zoomable, since the whole grid fits on the screen, and a drag there moves a restaurant.
- extra/sortable/dragging for a whole drag on the map, which needs the pointer in the map's own units. There it only says when a finger has rested.
- extra/undo, whose history can't be stored, and so can't outlast a reload or be shared by tabs.
- extra/panes, since the map's shape is fixed, and the two panels have to stack on a phone.
