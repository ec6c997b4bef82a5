# Crane Cycle Strip

This page shows a planner at Tanger Med why a ship left late, and who answers for the delay. It makes up
one quay crane's night shift, as a hook height, a trolley position and a lock signal for each second, and
cuts those signals into container moves to show where the time went.

It's written in Stet, and runs in the browser with no server. Stet's pages are experimental, and this
one has only been tried in Chromium.

## Words

- A **move** runs from the grip of a box to its release, and a **swing** is the empty hook's way from a
  release to the next grip. A **leg** is a move or a swing.
- A second is **heard** if its signals arrived, and otherwise it's **lost**. A **gap** is a run of lost
  seconds, and a **long gap** has more than 12.
- A second's **activity** is what the crane was doing then. A **stop** is a stay of the hook in one place,
  and the planner gives it a **reason**, such as High wind.
- Boxes stand in **rows** aboard. Trucks use the **lanes**, from 6 to 22 meters behind the quay's edge.
- The **delay** is the time over the plan. Five **cards** split it by cause, and four **figures** split it
  by who answers for it: Terminal, Ship, Weather or Not settled. The **statement** is a CSV file of the
  delay, the figures and the stops, for the shipping line.
- The **strip** draws the signals against time, and the **picture** draws one leg's arc over the ship. Two
  **cursors** on the strip pick out a stretch, which the page totals and whose legs it lists.

## Start it, and settle one ship

    stet run --watch    # serves it at http://127.0.0.1:8080, and needs Node 22.15 or later
    stet release        # writes the site to site/dist

1. Open http://127.0.0.1:8080/?ship=3. It says that Sebou Heron left 1h 13m 48s late. The largest card is
   Stoppages, at +45m 42s, and the largest figure is Not settled, at +46m 27s.
2. Scroll down to Stops, where the four longest have None given for a reason. Click 02:10:09, and the
   picture shows that the hook stood still for 14m 57s.
3. Say that the wind held the crane up. Choose High wind for 02:10:09, 02:28:28 and 02:47:09, and Meal
   break for 00:29:08. Terminal is now +17m 06s, Ship +11m 13s, Weather +44m 44s and Not settled +45s.
4. Tick **Whole minutes**, which is how a shipping line takes them. They read +17m, +11m, +45m and +1m.
5. Click **Download statement**. The file ship-3-statement.csv has these lines, and then all 49 stops:

       Ship name,Sebou Heron
       Ship number,3
       Delay in seconds,4428
       Delay in minutes,74
       ,
       Who answers,Seconds over the plan,Minutes over the plan
       Terminal,1026,17
       Ship,673,11
       Weather,2684,45
       Not settled,45,1

6. Keep the page's address, since it holds the reasons. **Next ship** makes up another shift.

To look closer, click a card, or click or zoom in on a leg to replay it. Drag the strip to pan, and pinch
or Ctrl+scroll to zoom. The columns under it show the whole shift. Drag the cursors on the strip or its
slider, or press `i` and `o`, or `[` and `]`, to put them on the chosen leg's ends. You can sort, search,
filter and download the list of legs at the bottom. Press `?` for the other keys.

## Rules that must always hold

The first seven are proved. The last two are only tested, apart from the reading of the ship's number.

1. **Each grip and release that were heard throughout make exactly one move, classified by where it began
   and ended.** Its kind is a load from quay to ship, an unload from ship to quay, a reshuffle from ship to
   ship, or truck to truck from quay to quay.
2. **Every second between the cursors belongs to one activity,** and the totals count it once. That's one
   of six sorts of travel, waiting for a truck, standing still, or no signal.
3. **A leg is listed as incomplete, and stays out of the averages, unless its grip, its release and every
   second between were heard.** Every other leg is complete.
4. **Whatever the reasons, each second is on exactly one card and in exactly one figure.** The cards add up
   to the delay, to the second, and so do the figures.
5. **Ship and Weather never answer for a lost second,** or for a stop that the planner didn't put down to
   them. The Ship never answers for empty travel to or from a stop behind the lanes.
6. **A reason affects only its own stop's seconds.** It never changes the delay, a move, an activity, an
   average, the moves an hour or the Not known card.
7. **A time in whole minutes is less than a minute from the exact time,** and the rounded cards and figures
   still add up to the rounded delay.
8. **Ticking Whole minutes changes nothing but how the delay, the cards and the figures are shown.**
9. **An address gives the same answers whatever was looked at before it,** and the page says so when it
   can't read the address's ship or reasons.

## The other rules

### Legs, activities and stops

These are proved:

- Each second that was heard is in exactly one move if the lock was closed, or one swing if it was open.
  Any grip that was heard begins a move, and any release ends one.
- A leg is heard in its first second and its last. It goes on through a gap if the lock is the same on both
  sides, unless that's a long gap, after which the box may be another one.
- The hook is at a **standstill** when it's heard not to move, during a stay of 10 seconds or more in
  exactly one place. A stay goes on through a gap that isn't long, if the hook is heard in that place on
  both sides. So beside a long gap, a pause that's heard for less than 10 seconds can't be told from a
  landing, and is travel.
- The trucks send no signal, so a standstill over the lanes is a **truck wait**, whatever the hook's
  height. Anywhere else, it's standing still. Lost seconds, and no others, are no signal. Every other
  second is the sort of travel that goes with its leg.
- A stop is all the standstill seconds of one stay, so a grip or a release doesn't part it. It begins at
  the first of them, and its time is their count. It starts as Late truck if it's a truck wait, and
  otherwise as None given, and the planner can give any stop any reason.

These are only tested:

- Legs of the same sort on each side of a long gap say that they may be the same as each other. A gap has
  no entry in the list.
- A stop's place is its row or its lane, or else "Behind the lanes" or "Quay's edge".

### Cards and figures

These are proved:

| A second of | Its card | Who answers |
|-|-|-|
| travel in a load or an unload | Crane travel | Terminal |
| travel in a reshuffle | Reshuffles | Ship |
| travel from truck to truck | Reshuffles | Terminal |
| travel in an incomplete move, or no signal | Not known | Not settled |
| a stop for Late truck | Truck waits | Terminal |
| a stop for Crane fault or Meal break | Stoppages | Terminal |
| a stop for Ship's gear | Stoppages | Ship |
| a stop for High wind | Stoppages | Weather |
| a stop with None given | Stoppages | Not settled |

- A swing's travel counts as the next move's does, even across a gap, or as Crane travel if none follows.
- A **trip to park** is all the empty travel between two moves, or before the first, if the empty hook
  stops behind the lanes in that time. Before a reshuffle or truck to truck it's Crane travel instead,
  whatever the stop's reason, and even if a gap parts it. Before an incomplete move it stays Not known.
- The plan allows 93 seconds of travel and 6 of waiting for each box booked, and a break of 20 minutes.
  The ship leaves when the log ends. Each card and figure is its seconds less its allowance, so it may be
  negative. The largest card comes first.
- Whatever the reasons, Truck waits is allowed the waiting, and Stoppages the break. Crane travel is allowed
  93 seconds for each complete load or unload, up to the number booked, and Not known 93 for each of the
  other booked boxes.
- The break covers Meal break stops first. What's left covers None given stops, up to their time. Not
  settled is allowed that part, and the allowance of Not known. Every other allowance is the Terminal's.
- A card leads to the half hour with the most of its seconds, planned or not, and to the leg with the most
  of them in that half hour.

### Whole minutes

These are proved:

- The delay goes to the nearest minute, and half a minute goes up.
- The cards are rounded together, and so, separately, are the figures. Each is rounded down, and the
  minutes that the delay still needs go to those with the most seconds left over, or on a tie to the one
  that's shown first. So each has its nearest minute whenever those add up, an exact number of minutes
  never changes, and the larger of two never reads as less. On ship 1 the nearest would come to 76 minutes
  of a delay of 75, so the Terminal's +59m 32s reads +59m.

These are only tested:

- The checkbox starts unticked, stays as set when the ship changes, and isn't in the address. The cards
  keep their order and their bars, and their tips keep their seconds.
- A ship that's under half a minute late would be "0m late", and not "on time".
- The statement gives lengths of time in seconds, and a stop's start as a time of day, to the second. It
  has the delay and the figures in whole minutes too, whether or not the box is ticked.

### Between the cursors

These are proved:

- The list has the legs that lie wholly between the cursors, in order. An entry's waiting, standing and
  lost seconds are what the signals give, and with its travel they add up to its length.
- A leg that a cursor cuts through adds its seconds to the activities, and is reported as cut. It isn't
  counted, averaged or listed.
- A kind's average time and average wait are means, to the nearest second, of the legs counted beside them.
- The moves an hour are the complete moves, over the time between the cursors less its Not known seconds.
  The gross boxes an hour are the complete loads and unloads over that same time. The net also leave out
  the Ship's seconds, the Weather's and meal breaks, however long. A rate is missing only if no time is left.

These are only tested:

- A missing rate shows as "–". The totals say how many legs are cut and how much time is left out. If a
  second between the cursors was lost, they warn that a move may be hidden or listed twice.
- A search finds the entries that match all that's typed, in either case, and the list's download has the
  same ones. A word can be anywhere in an entry's name, kind or route.
- Row, Lane, Move or Swing and then a number have to be found together, so `Row 1` finds neither Row 14 nor
  Lane 1. `Move 61` also finds an entry that "may be the same as Move 61".
- A time such as `02:25:36`, `02:25` or `2:25` finds what began in that second or minute.

### The strip, the picture and the list of stops

These are proved:

- However the strip is dragged or zoomed, it stays inside a shift of 30 seconds or more, and so does a cursor
  that's dragged on it. A second on it opens the leg that has it, or in a gap the nearest one.
- The list of stops has each of the shift's stops once, longest first and then earliest. A stop opens the
  leg with most of its seconds, or the earlier on a tie.

These are only tested:

- Clicking a stop shows it on the strip, and leaves the cursors where they are.
- Giving a reason doesn't move the strip, the cursors, the chosen leg or the focus, and adds no step to the
  history.
- If a stop's reason isn't the one that it started with, the picture names it, as in "Crane fault, 3m 09s".
  The time is still the stop's seconds in that leg, and the color is still its activity's. The activities
  keep their names elsewhere.
- The picture's boxes and trucks come from the made-up shift itself. The arc, the legs and all the times
  come only from the signals, and the plan from the number of boxes booked.

### The address

This is proved:

- An address's ship is picked if it's a number from 1 to 999999. Anything else, even an empty one, gives
  ship 1 with none of the address's reasons. An address with no ship is ship 1's, and so are its reasons.

These are only tested:

- The notice of a ship that can't be read is above the headline, and quotes up to 30 bytes of it. It stays
  until a reason is given or the ship changes.
- The address has each reason that isn't the one its stop started with, by when the stop began, as in
  `?ship=3&reasons=002908-meal_break.021009-high_wind`. An unknown reason, one for no stop, or a second one
  for the same stop is ignored. Its notice stays until a reason is next given, which drops it from the address.
- Next ship and Previous ship bring a ship back with the reasons that it was last shown with, and put them
  in the address. **Those are only remembered until the page is reloaded or closed.** A link, Back and
  Forward give exactly the reasons in their address, which then count as the last shown.

### On paper

These are only tested, on upright A4:

- A printout is the same with or without background graphics. Outside the picture, its text is dark on
  white. The strip, the picture and the totals each stay on one sheet.
- It has the strip and the leg that are showing, every stop with its reason, and the page of the list that's
  showing, with any search that was typed. It leaves out the buttons, the replay's line on the strip and the
  dimming outside the cursors. The cursors' times are under the strip, and lost seconds are drawn black.

## Limits that a planner will meet

The percentages are of the first 20,000 ships.

- A long gap lists one real move as two on 23% of ships, such as ship 4.
- A move falls wholly inside a gap, and so isn't listed, on 46% of ships, such as ship 1.
- The swing to such a move counts with the next one that's heard, so the Ship can answer for the swing to an
  unload, as with Swing 84 of ship 95. The statement doesn't warn of it.
- A long gap parts a stop in two on 21% of ships, and each part needs its own reason, as with 03:14:58 and
  03:27:11 on ship 27.
- A complete load or unload keeps all 93 seconds even if part of the swing to it was lost, which leaves
  Crane travel a little low.
- A lock that jammed on a truck would start as Late truck, though no made-up ship has such a jam.
- In whole minutes, one time can differ by a minute between a card and a figure. On ship 30, 3m 27s reads
  +3m as Reshuffles and +4m as Ship.
- A reason can move a minute to or from a card or figure whose seconds didn't change. On ship 4, High wind
  for 22:10:46 takes the Ship from +13m to +14m.
- A card's half hour needn't be the one furthest over the plan. For Crane travel it's usually a fast one,
  and for Stoppages it can be the break, as on ship 1.
- At the start of a shift, Zoom in can swap the chosen move for the leg in the strip's middle.
- On a small phone, a tap on a card can seem to do nothing, since the strip is below the screen.
- In high contrast the strip is hard to read, and a screen reader gives a cursor as a count of seconds.

## What's proved, and what's only tested

`stet prove` proves the rules that are called proved above, for any signals, any reasons and any pair of
cursors. The proofs stop in three places:

- They're about what was heard, and not what the crane really did.
- They're about the code that works out the answers, in site/src/rules, listing.stet and address.stet. That
  the page gives that code the right shift and cursors, and that the page and the downloads show its
  answers, is only tested.
- They don't rule out the page stopping with an error. It's checked as it runs that the cursors are in order
  and inside the shift, that each stop has a reason, and that something was heard before a leg is chosen.

`stet test --scripts` runs the tests. The scripts among them are skipped if there's no Chromium.

- On generated ships, a plain model takes the moves from the lifts that the crane really made. Each second's
  activity and card, and the stops, are compared with it. So are the cards, figures, totals and rates on the
  page, with generated reasons and cursors. The moves are compared on a few chosen ships.
- Other models check the rounding, random searches, and random walks among three ships. Generated reasons
  are written to an address and read back.
- The rest is tested on examples. That includes the walk through ship 3 above, the names, routes and times,
  the tips, the traces, the list's sorting and filter, the downloads, which of several tied half hours is
  shown, the keys, where a click, a drag or a zoom lands, and the layout at widths from 320 pixels up.
- The scripts in site/test try Ctrl+scroll, check that nothing is drawn across the picture's labels, and
  read back printouts.

## The code

| In site/src | What's there |
|-|-|
| rules/ | Legs, activities, stops, each second's card and who answers, the delay, where a card leads, totals, rates, whole minutes, and the strip's viewport |
| invent/ | The made-up ship, crane and troubles, and in truth.tests the plain model |
| listing.stet, search.stet | The list's entries, its download, and its search |
| address.stet, statement.stet | The ship and its reasons in the address, and the statement |
| shapes/ | SVG paths for the traces, the columns and the arc |
| views/ | The parts of the page, each with its styles |
| app.stet, ship.stet, viewing.stet, replaying.stet | The page and its state |
| testing/ | The steps that page tests take, and how they read the page back |

A test is filed beside the code that it checks. So views/verdict.tests has the cards and the figures, with
views/whole_minutes.tests for their rounding, and ship.tests has the address and the history.

The page uses Stet's look, data_table, gestures, range_slider, dialog, shortcuts, tooltips and icons.
The list's entries are searched before data_table gets them, since it can't look for two words together.
The page leaves out extra/zoomable, which scales a picture both ways, where the strip zooms only in time
and has to keep its tracks and labels at their size. It leaves out extra/panes too, since the picture has
a fixed shape, and the panels have to stack on a phone. A reason is picked with a plain select, since
its six options need neither the markup of widgets/menus nor the search of widgets/combobox.
