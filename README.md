# Untangling an Inspection Round

This page plans a grease trap inspector's day. She places restaurants on a grid, and says when each kitchen can receive her. The page then builds her route one move at a time, and shows why a shorter order fails when it misses a kitchen's hours. She prints the route that she likes best.

## Running it

The page is written in Stet, and runs in the browser with no server. You need `stet` and Node 22.15 or later, and the tests need Chromium. Run the first command in this folder, and open the address that it prints.

    stet run --watch    # serves the page
    stet test           # runs the tests
    stet prove          # proves the claims
    stet release        # writes the site to site/dist

## The words that it uses

- A **trial** tries one move on the route: inserting a stop, reversing a stretch or moving one visit. It's kept if it keeps everyone's hours and gives a better route, and is rejected otherwise.
- A **version** is a route that was kept. Version 0 is the empty route, and she can step back to any of them.
- A **trade** takes one visit off the route and puts one or two restaurants on. It can make room where no single move does.
- The **search** is the series of trials that the page makes by itself, and its last version is the **result**. A restaurant that isn't on the route is **unplaced**.
- A restaurant is **due** if she has ticked *Due today* in its form. Due restaurants get their places first.

## Planning and printing a day

1. The page opens on a sample. Press *New round* to clear it.
2. Press *Your day*, put the office at 2 blocks east and 2 north, and save. You leave at 08:00, are back by 17:00, and drive a block in 2 minutes.
3. Press *Add restaurant* for each of these, and save it. Leave each visit at 30 minutes.

   | Name | Blocks east | Blocks north | A visit may start |
   |-|-|-|-|
   | Bakery | 5 | 2 | 08:00 to 12:30 |
   | Grill | 5 | 6 | 12:00 to 15:00 |
   | Cafe | 2 | 6 | 13:00 to 15:00 |

4. Press *Next trial*, the single arrow to the right of *Play*. The first trial drives to Bakery and back, and is kept. Press it again, and the page tries Grill before Bakery, and rejects that: "This would add 12 min of driving, but you'd reach Bakery at 12:38, 8 min after its last permitted start at 12:30."
5. Press *Skip to result*, the last arrow. The page says "Version 3 makes 3 stops in 28 min of driving", and shows 220 minutes of waiting.
6. In *Your day*, tick *Leave later to cut waiting*, and save. You now leave at 11:40, and don't wait at all.
7. Press *Print version 3*. The sheet has a map, any unplaced stops, and these times:

   > 3 stops and 28 min of driving. Leave the office at 11:40, and be back at 13:38 after a last drive of 8 min.

   | Stop | Drive | Arrive | Start | Leave | May start |
   |-|-|-|-|-|-|
   | 1. Bakery | 6 min | 11:46 | 11:46 | 12:16 | 08:00–12:30 |
   | 2. Grill | 8 min | 12:24 | 12:24 | 12:54 | 12:00–15:00 |
   | 3. Cafe | 6 min | 13:00 | 13:00 | 13:30 | 13:00–15:00 |

To print an earlier route, choose it under *Versions* first. *Play* steps through the trials for you. To make a trial of your own, drag a row of the timeline beside the map, or press *Reverse a stretch*. On the map, you can click an empty corner to add a restaurant, click a marker to change it, or drag a marker to move it.

The browser keeps your round, which is the day and its trials, and *Download* saves it as a file. Press `?` for the keyboard shortcuts.

## Limits to know

- **The result may not be the best route.** It's one that no single move improves, and on which no trade counts. The search can leave out a restaurant, even a due one, when another order would fit them all.
- **Leaving later can leave no minute to spare.** She may be sent to reach a kitchen in its last permitted minute, so that any delay loses the visit.
- **Off the map, two controls take a finger at once:** a row's grip and the slider of trials. Neither changes the day.
- **Stet's pages are experimental,** and this one has only been tried in Chromium.

## What's proved

These hold for any day and any moves, hers included. They cover what the page works out, and not how that's drawn, worded, printed or stored. The numbers are those of [the rules](#the-rules).

- **Every version is sound.** It has each restaurant once (1), keeps the kitchens' hours (2), and has her back in time. Its times allow every drive and visit its full length.
- **Only a better route is kept (3),** and none that's better and could keep the hours is turned down. A rejected trial's verdict is true of it, no trial or version is ever lost from a search, and no version beats the one that's picked for the star.
- **Due restaurants come first (part of 4).** No version has fewer due stops than the one that it came from, and the search inserts no other restaurant while a due one would fit.
- **The search tries its moves in the order given below, and misses none that would help.** It never crashes, and always ends, but not while a single move would improve its route or a trade would count (5).
- **Leaving later changes no driving, no verdict and no time of return (most of 6).** She never leaves too early, and each minute later comes off her waiting (7). The screen and the printout are given the same times (8).
- **The reason picked for an unplaced stop is true** for the time of leaving that it's given.
- **An edit changes only what she saw and typed,** and keeps names and corners apart. No round is read in which two restaurants share either.
- **Undo and Redo pick the right round.**
- **Play passes over** only the search's fourth and later rejected insertions in a row.
- **The room given to a name on the map** overlaps no other name's and no marker's.

The proofs rule out a crash or a hang only in the search and in replaying a saved round. One more claim, that *Print* opens the browser's dialog once, rests on Stet's experimental model of pages.

## What's only tested

- Tests read back what's drawn, said and printed, and work the forms, the keys, the mouse and an emulated touch screen. Only they show that each control passes the proved code the right day, step or move. One follows the example above.
- On generated days, the search ends with as many due stops as it would without the others (the rest of 4), and makes the same trials with Play or with leaving later (the rest of 6). A separate plain model also checks the search, her time of leaving and the reasons for unplaced stops.
- Saving, files, damaged or short storage, several tabs, getting versions back by Undo, and keeping them when a name or the box changes are all only tested.
- So are reading a time such as 09:30, refusing names that differ only in case, and that the page as a whole keeps names and corners apart and never shows a step past the last.
- `earlier_releases.tests` pins rounds that earlier releases saved. They depend on which of two equally short moves is tried first, and no proof covers that.

A few things have only been tried by hand: a crash or a restart of the browser, an emulated pinch that zooms, the printout as a PDF, and speed. On days of 30 restaurants, *Skip to result* took at most 0.4 seconds, and a reload 0.5. Nobody has tried paper or a real phone.

## The rules

These eight must always hold.

1. Every restaurant appears exactly once, on the route or in the unplaced list.
2. No accepted route starts a visit outside its permitted hours, even for a due restaurant.
3. An improving move is kept only if it strictly reduces the whole minutes of driving.
4. Restaurants that aren't due never cost her a due stop. Left to itself, the search ends with at least as many due stops as it would without them, and no version has fewer than the one that it came from.
5. The search never ends while a trade would count.
6. *Leave later to cut waiting* changes no route, no verdict and no minute of driving, nor the time that she's back.
7. She never leaves before her earliest time, and her waiting falls by just the minutes that she leaves later.
8. The screen and the printout give the same times for a version.

The rest say what the page does where SPEC.md is silent.

### The day

- A round has up to 30 restaurants, each with its own name and its own corner of a 24 by 18 grid.
- She starts and ends at her office. She leaves at the time that she entered, and a route that gets her back late is rejected.
- Each drive is a straight line, rounded up to a whole minute. If she's early, she waits, and waiting isn't driving.
- A kitchen can have several periods, none of which crosses midnight. They limit when a visit *starts*, and include their last minute. A visit may run on past them.

### The search

- A route with more due stops beats one with fewer. Next comes more stops, and then less driving, even if the restaurants differ.
- The search inserts stops until no more fit. It then tries reversals, then moves of one visit, and then the unplaced restaurants again. Within each kind it goes from the least driving up, and keeps the first that works. It makes no trial of a reordering that isn't shorter. On any route, it tries inserting due restaurants before the others.
- While the route is empty or holds only due restaurants, it plans the due ones as if the others weren't there, trades included. Only then does it try the others, without repeating the reorderings that it has just rejected.
- Where it would end, it looks for a trade. The restaurants can go on anywhere, one of them may be the visit taken off, and the other stops keep their order. A trade *counts* if it keeps all the hours, and gains a due stop, or keeps as many and gains a stop. One that doesn't count makes no trial.
- It makes the trade that gives the best route. A tie goes to the route whose restaurant was entered earlier where they first differ. That's one trial and one version, and the search goes on as after an insertion.
- Her own trials are judged as the search's are, but she can't make a trade. She can build on a rejected trial, and still has to beat the version that she began from. If hers is kept, the search goes on from there, and the other versions stay.
- A visit that she or a trade leaves out goes to the top of the unplaced list.

### Leaving later

- With *Leave later to cut waiting* ticked, the time that she entered is her earliest. For each version she leaves at the last minute that keeps every kitchen's hours and gets her back at the same minute. Each visit starts as soon as it may once she's there, which can be in a later period of its kitchen's.
- A rejected trial is drawn and explained from her earliest time, even one that keeps the hours.
- The box is unticked at first, and in the sample. It's kept with the round and in its file, and *New round* keeps it along with her hours.

### The screen

- The screen says when she leaves for the route that's showing, unless that's empty.
- After three rejected insertions of the search's in a row, *Play* goes to the next trial that isn't one, or to the result, and says how many it passed over. They're still made, counted and charted, and stepping by hand shows each.
- Due restaurants are marked on the map, the timeline, the table and the printout, and the result names each one that's left out. If any restaurant is due, each version in the list says how many due stops it has, even none.
- A trial's sentence speaks of due stops whenever it keeps the hours and has more or fewer of them than the version that it had to beat.

### The map

- A drop lands where the drag last showed it. Over a taken corner, that's the last free one on the way, and outside the grid it's on the edge.
- A swipe scrolls and a pinch zooms, wherever on the map they start. A finger picks up a marker only by resting on it, for as long as on a row of the timeline, and a ring then shows round it. A finger that lifts without sliding has tapped, however long it rested.
- A second finger anywhere on the page cancels the drag, and nothing is picked up until both have lifted.
- The arrow keys move a marker only when she has reached it by keyboard, and it then has arrows round it. They never do with Shift, Alt, Ctrl or Command. No marker has the keys after a click, a tap or a drag, however its form is closed, or after she adds or removes a restaurant.
- No name covers another name or a marker. Where there's no room, it's shortened or left off, and pointing at its marker shows it whole.

### The printout

- It's always an accepted version. While a rejected trial is showing, it's the version that the trial failed to beat.
- It lists the due restaurants first among the unplaced stops. If any restaurant is due, it says at its top how many are left out.
- It says that an unplaced stop "would still fit" only if it does when she leaves at the printed time. If the stop fits only by leaving sooner, it gives the last minute at which she could leave and keep all the hours. Either may get her back later than the version does.

### Changes and Undo

- Changing a name, or the box *Leave later to cut waiting*, keeps every trial and version, and the step that she's looking at. Any other change to the day starts the search again. If that drops a version of her own, she's told so, and that Undo brings it back.
- Undo takes back an edit, *New round*, *Load the sample* or *Open a file*. It brings back the day, its versions, her own trials and the step that she was looking at.
- Redo gives back all that Undo took, trials made since included. A new change ends Redo without a warning, even if a version of her own was waiting there. A trial isn't a change.
- Undo and Redo each reach 1,000 changes while she stays in one tab, and 40 after a reload or closing the browser.
- Tabs share one round and one Undo, which takes back the latest change, whichever tab made it. *Save* refuses if another tab has changed what the form shows, and *Remove* if it has changed or removed that restaurant. The form stays open.

### Storage and files

- Every round that's read is checked: the range of each number, that no period or day ends before it starts, the limit of 30, and that names and corners are apart. A file's restaurants also have to pass the form's checks. A file that fails is refused.
- If the stored round fails, she gets the sample, and is told so for as long as it shows and nothing has been saved. The next save sets the damaged text aside under the key `round.unread`.
- Keeping the round comes before keeping Undo. If any round under the key `undo` is damaged, Undo starts empty, and her round opens as usual. If storage is short, Undo gives up its room, oldest changes first, and she's told that a reload will lose them.
- A round whose trials can't all be made again opens as far as it goes, and she's told how many couldn't be.
- A downloaded file holds only the current round.

### Earlier releases

- Their rounds, files and Undo open with the same trials and versions. If they're from before either box, nothing is due, and she doesn't leave later.
- A round that was saved at its result before there were trades opens on that version, ready to print. If a trade is now possible, the page says so, and she can play on to it.
- The earliest releases stored the round in another place. That round only opens when there's no later one, even a damaged one.

## The code

It's all in site/src.

- **The rules** have no vars or views. Read them in the order `day`, `timetable`, `order`, `rank`, `verdict`, `trades`, `agenda`, `search`, `steps`, `departure`. `drives` and `gaps` only make the search quick.
- **What comes in** is checked by `draft` for a restaurant, `day_draft` for *Your day*, and `reading` for a file or a stored round.
- **The page's state** is in `planner`, which has the open round. `changes` edits it, and `kept_round` and `shared_undo` keep it and its Undo in the browser.
- **The views** are laid out by `app`. The map's mouse and fingers are in `map_gestures`.
- **The tests** are named for a file or for a subject, and share `helpers`, `page_helpers` and `map_helpers`. `model.tests` is the plain model. Keep it, and the spec functions, apart from the code that they check.

The page uses Stet's look, data tables, sortable lists, dialogs, popover, toasts, tooltips, shortcuts, file button and icons. It leaves out these parts:

- extra/zoomable, since the whole grid fits on the screen, and a drag there moves a restaurant.
- extra/sortable/dragging for a whole drag on the map, which needs the pointer in the map's own units. There it only says when a finger has rested.
- extra/undo, whose history can't be stored, and so can't outlast a reload or be shared by tabs.
- extra/panes, since the map's shape is fixed, and the two panels have to stack on a phone.
