# Untangling an Inspection Round

A page that plans a grease trap inspector's day one move at a time, and shows why shorter orders fail when kitchens can only receive her at certain hours. It runs in the browser, with no server. It's written in Stet, whose pages are experimental, and has only been tried in Chromium.

    stet run --watch    # serves the page, and prints its address
    stet test           # runs the tests, some of them in Chromium
    stet prove          # proves the claims
    stet release        # writes the site to site/dist

## Using it

- **Enter a day.** The page opens on a sample, which *New round* clears. Click the grid to place a restaurant, drag one to move it, and click one to change its visit length and hours. *Your day* has your own hours, your speed and your office.
- **Watch the search.** Press *Play*, or step a trial at a time. Each trial is drawn on the map and against the permitted hours, with a sentence on why it was kept or rejected.
- **Try your own moves.** Drag a row of the timeline, or use *Reverse a stretch*.
- **Step back and print.** Every accepted route is a version. Choose one, and print it with its unplaced stops.

The round is kept in the browser, and can be downloaded as a file. `?` lists the keyboard shortcuts.

## The rules

1. Every restaurant appears exactly once, on the route or in the unplaced list.
2. No accepted route starts a visit outside its permitted hours.
3. An improving move is kept only if it strictly reduces the whole minutes of driving.

Where SPEC.md is silent, the page decides as follows.

- The hours limit when a visit *starts*, and include their last minute. A visit may run on past them. If she's early, she waits, and waiting isn't driving. A kitchen can have several periods, none of which crosses midnight.
- A round starts and ends at her office. She leaves at a fixed time, and a route that gets her back late is rejected too.
- Each drive is a straight line, rounded up to a whole minute.
- The search inserts stops until no more fit, and then tries reversals, and then moves of one visit. Within each kind it goes from the least driving up, and keeps the first that works. It makes no trial of a reordering that isn't shorter. When nothing more can be saved, it tries the unplaced restaurants again.
- The result is a route that no single move improves. A better one may exist, even one with more stops.
- A route with more stops beats one with fewer, whatever their driving.
- Her own trials are judged as the search's are. She can build on a rejected one, and the outcome still has to beat the version that she began from. If it's kept, the search goes on from there, and the other versions stay.
- What's printed is always an accepted version. While a rejected trial is showing, it's the version that the trial failed to beat.
- Changing the day starts the search again. Undo brings back the old day with its versions, until the page is reloaded or used in another tab.
- A round has up to 30 restaurants, each with its own name and its own corner of a 24 by 18 grid.

## What's proved

These hold for any day and any series of moves, hers included. The proofs are about calls that return. They don't show that the search ends, or that nothing panics.

- **Rule 1,** for every version and every trial (`order.stet`, `search.stet`).
- **Rule 2,** for every version, and that she's back in time (`search.stet`). The times behind that allow every drive and every visit its full length, and a visit is only called late if all of its kitchen's periods have ended (`timetable.stet`).
- **Rule 3.** Each version has more stops than the one that it's recorded as coming from, or as many and strictly less driving. Each version that the search makes improves in that way on the one just before it (`search.stet`).
- A trial is judged fit to keep exactly when it keeps the hours and is such an improvement, so no good one is turned down (`verdict.stet`).
- Recording a trial never loses or alters an earlier version (`search.stet`).

## What's only tested

- The length of a drive and the sum of a route's drives, which the claims share with the code.
- That each insertion is the cheapest that fits, and that no single move improves the result. These and the driving are compared with a separate, plain model on generated days.
- Which version her own trial has to beat, which one is starred as best, and which one is printed.
- All that's drawn, said or printed, including the reason given for each unplaced stop.
- The forms, dragging, the keys, saving, files, undo and the use of two tabs.

## The code

It's all in site/src. The rules have no vars or views, and are best read in the order `day`, `timetable`, `order`, `verdict`, `agenda`, `search`. `planner` has the page's state, and `app` lays out the views.

The page uses Stet's look, data tables, sortable lists, dialogs, popover, toasts, tooltips, shortcuts, file button and icons. It leaves out these parts:

- extra/zoomable, since the whole grid fits on the screen, and a drag there moves a restaurant.
- extra/sortable/dragging on the map, where a press takes the nearest marker. The markers are too small on a phone to be pressed as elements of their own.
- extra/panes, since the map's shape is fixed, and the two panels have to stack on a phone.
