# Crane Cycle Strip

A ship left Tanger Med late. This page makes up one quay crane's night shift, as a hoist, a trolley
and a lock signal for each second, and cuts it into container moves to show where the time went.

It's written in Stet, and runs in the browser with no server. Stet's pages are experimental, and this
one has only been tried in Chromium.

    stet run --watch    # serves it at http://127.0.0.1:8080, and needs Node 22.15 or later
    stet release        # writes the site to site/dist

## Using it

- **The five cards** split the delay by cause. Click one to go to the half hour with the most of it.
- **The four figures** under them say who answers for it: Terminal, Ship, Weather or Not settled.
- **Tick "Whole minutes"** to have the delay, the cards and the four figures as a shipping line takes them.
- **Give each stop its reason** in the list of stops, and the cards and those figures follow. Click a
  stop to see it on the strip. "Download statement" gives the figures and the stops as a CSV.
- **Click a move** on the strip to replay its arc over the ship. Zooming in on a move draws it too.
  Drag to pan, and pinch or Ctrl+scroll to zoom. The columns under the strip show the whole shift.
- **Drag the two cursors,** on the strip or on the slider, to total the time and the moves between
  them. The list at the bottom has those moves, to sort, search, filter or download.
- **Next ship** makes up another shift. Its number and its reasons are in the address, so a link gives
  the same answers. Press `?` for the keys. `i` and `o`, or `[` and `]`, put the cursors on the chosen
  move's ends.
- **Print the page** on upright A4 to show it to the line. It's the same with or without background graphics.

## The rules

1. **Each grip and release makes exactly one move, classified by where it began and ended.** Quay to
   ship is a load, ship to quay an unload, and ship to ship a reshuffle. From a release to the next
   grip is an empty swing. A long gap can still hide a move or list one twice, as below.
2. **Every second between the cursors belongs to one activity:** one of six sorts of travel, waiting
   for a truck, standing still, or no signal.
3. **A move that's cut off by missing signals is listed as incomplete, and stays out of the
   averages.** One lost second is enough, and the same goes for a swing.
4. **Whatever the reasons, exactly one of Terminal, Ship, Weather and Not settled answers for each
   second,** and their figures add up to the delay, to the second, as the cards' do.
5. **Ship and Weather never answer for a lost second,** or for a stop that the planner didn't put down
   to them. The Ship never answers for empty travel to or from a stop behind the lanes.
6. **A reason never changes the delay,** a move, an activity, an average or the moves an hour.
7. **A time in whole minutes is less than a minute from the exact time,** and the cards and the four
   figures still add up to the delay.
8. **Ticking "Whole minutes" changes nothing but how those times are shown.**
9. **An address gives the same answers whatever was looked at before it,** and the page says so when it
   can't read the address's ship or reasons.

These fill in what the brief leaves out. The shares are of the first 20,000 ships.

- A move from quay to quay is a fourth kind, "truck to truck". The cards count it with the reshuffles.
- There's no signal from the trucks. A hook that stays in exactly one place over their lanes for 10
  seconds or more is taken to be waiting for one. Anywhere else, it's standing still. Either goes on
  through a gap of up to 12 seconds, if the hook is heard standing in the same place on both sides.
  The lost seconds themselves are still no signal. Beside a longer gap, a pause that's heard for less
  than 10 seconds can't be told from a landing, and counts as travel.
- Any standstill over the lanes is a truck wait, whatever the hook's height. So a lock that jammed on a
  truck would be blamed on the truck until it's given another reason. No made-up ship has such a jam.
- If the lock is closed on both sides of a gap of up to 12 seconds, that's one incomplete move. After
  a longer gap the box may be another one, so each side is listed by itself, and says that it may be
  the same as the other. So does a swing. That lists one lift twice on 23% of ships, such as ship 4.
- A gap has no row in the list. A move that falls wholly inside one isn't listed, and its seconds count
  as no signal. That happens on 46% of ships, such as ship 1. If a signal between the cursors was lost,
  the totals warn that a move may be hidden or listed twice.
- A move that a cursor cuts through adds its seconds to the activities, but isn't counted, averaged or
  listed. The page says how many there are.
- The plan allows 93 seconds of travel and 6 of waiting for each box, and a break of 20 minutes. The
  ship leaves when the log ends.
- Every second is on exactly one card, and the five add up to the delay. A swing's travel goes on the
  card of the next move, even across a gap, or on Crane travel if no move follows. A stop is on its
  reason's card, and lost seconds are on "Not known", in a move or in a swing.
- A trip to park is all the empty travel between two moves, or before the first, if the empty hook has a
  stop behind the lanes in that time. Before a reshuffle or a move from truck to truck it goes on Crane
  travel, whatever the stop's reason, and even if a gap parts it. Before an incomplete move it's still
  "Not known".
- "Not known" has the lost seconds, the travel in incomplete moves, and the swings to those moves. Crane
  travel is allowed 93 seconds for each complete load or unload, up to the number of boxes booked. "Not
  known" is allowed 93 for each of the other booked boxes, and may be negative. A complete load or
  unload keeps all 93 even if part of the swing to it was lost, which leaves crane travel a little low.
- The moves an hour are the complete moves between the cursors, over the time between them less the
  seconds there that are on the "Not known" card. The totals say how much was left out, and show "–" if
  that's all of it. A standstill in an incomplete move stays in, since it's on its own card.
- A card leads to the half hour with the most of its cause, planned or not, which needn't be the one
  furthest over the plan. For crane travel it's usually a fast one, and for stoppages it can be the break.
- The boxes and trucks in the picture come from the made-up shift itself. The arc, the moves and all
  the times come only from the signals, and the plan from the number of boxes booked.

### Stops, and who answers

A stop is one stay in one place that has any seconds of truck wait or standing still. It begins at the
first of those seconds, and its time is their count. A grip, a release or a gap of up to 12 seconds
doesn't part it. A truck wait starts as Late truck, any other stop as None given, and the planner can
give any stop any reason.

| Reason | Card | Who answers |
|-|-|-|
| Late truck | Truck waits | Terminal |
| Crane fault | Stoppages | Terminal |
| Meal break | Stoppages | Terminal |
| Ship's gear | Stoppages | Ship |
| High wind | Stoppages | Weather |
| None given | Stoppages | Not settled |

- Besides their stops, Ship has the travel in reshuffles aboard and in the swings to them, except for a
  trip to park. Terminal has the rest of the Reshuffles card, and Crane travel. Not settled has "Not
  known", with its allowance.
- The break's 20 minutes cover Meal break stops first. What's left covers None given stops, up to their
  time, and that part is allowed to Not settled. Every other allowance is the Terminal's, so a figure
  may be negative. The cards keep their allowances whatever the reasons.
- Both rates of boxes an hour count the complete loads and unloads between the cursors. Gross divides by
  the same time as the moves an hour. Net also leaves out the Ship's seconds, the Weather's and meal
  breaks, however long. Each shows "–" if no time is left.
- The list has the whole shift's stops, longest first and then earliest. A click opens the move or swing
  with most of the stop's seconds, the earlier on a tie, and leaves the cursors where they are.
- A stop's place is its row or its lane, or else "Behind the lanes" or "Quay's edge".
- Giving a reason doesn't move the strip, the cursors, the chosen move or the focus, and adds no step to
  the history.
- Where a stop's reason isn't the one it started with, the picture names it, as in "Crane fault, 3m 09s".
  The time is still the stop's seconds in that move or swing, and the color is still its activity's. The
  activities keep their names elsewhere.
- The address has each reason that isn't the one its stop started with, by when the stop began, as in
  `?ship=3&reasons=002908-meal_break.021009-high_wind`. An unknown reason, one for no stop, or a second
  one for the same stop is ignored. The page says so until a reason is next given, which drops it from
  the address.
- If the address has a ship that isn't a number from 1 to 999999, even an empty one, the page shows ship 1
  with none of the address's reasons. A notice above the headline quotes up to 30 bytes of what it said,
  until a reason is given or the ship changes. An address with no ship is ship 1's, and so are its reasons.
- Next ship and Previous ship bring a ship back with the reasons that it had when it was last shown, and
  put them in the address. **They're only remembered until the page is reloaded or closed,** so keep a
  ship's link to keep its reasons. A link, Back and Forward give exactly the reasons in their address,
  and those are then the ones that the ship was last shown with.
- The statement gives lengths of time in seconds, and a stop's start as a time of day, to the second. It
  has the delay and the four figures in whole minutes too, whether or not "Whole minutes" is ticked.

### Whole minutes

- The checkbox starts unticked, stays as set when the ship changes, and isn't in the address. It rounds
  the headline's delay, the five cards and the four figures. The cards keep their order and their bars.
  Their tips, and every other time, keep their seconds.
- The delay goes to the nearest minute, and half a minute goes up. A ship that's under half a minute late
  would be "0m late", and not "on time".
- Rounding each card or figure by itself could gain or lose a minute or two, against rule 4. So each is
  rounded down, and the minutes that the delay still needs go to those with the most seconds left over.
  On a tie, the one that's shown first gets the minute, so the Terminal does before the Ship.
- That gives each its nearest minute whenever those add up. On ship 1 they'd come to 76 minutes of a delay
  of 75, so the Terminal's +59m 32s reads +59m. An exact number of minutes, such as zero, never changes.
- The cards and the figures are rounded separately, so the same time can be a minute more on a card than
  in a figure. A reason can also move a minute to or from one whose seconds didn't change.

### Searching the list

- An entry has to match all that's typed, in either case. The download has the same entries as the list.
- Row, Lane, Move or Swing and then a number finds the entries that have just those two words together, so
  `Row 1` finds neither Row 14 nor Lane 1. `Move 61` also finds one that "may be the same as Move 61".
- A time such as `02:25:36` or `02:25` finds what began in that second or minute. `2:25` will do too.
- Any other word can be anywhere in an entry's name, kind or route.

### On paper

- Outside the picture, text is dark on white. The strip, the picture and the totals each stay on one sheet.
- A printout has the strip and the move that are showing, every stop with its reason, and the page of the
  list that's showing, with any search that was typed. It leaves out the buttons, the playhead and the
  dimming outside the cursors. The cursors' times are under the strip, and lost seconds are drawn black.

## What's proved

`stet prove` proves these for any signals, any reasons and any pair of cursors. They're about the code
that works out the answers, in site/src/rules, listing.stet and address.stet. That the page and the
statement show those answers is only tested. Below, a second was "heard" if its signals arrived, and a
"gap" is a run of seconds that were lost.

**Moves and swings**

- A grip and release that were heard throughout make one move, with just that start and end, and with
  the kind that its two ends give it. Any grip that was heard begins a move, and any release ends one.
- Each second that was heard is in exactly one move if the lock was closed, or one swing if it was open.
- A move or swing is complete if both of its ends, and every second between, were heard. Otherwise it's
  incomplete.
- A gap of up to 12 seconds never splits a move or swing in two, and none runs across a longer gap. Each
  was heard in its first second and its last.

**Activities**

- Each second has one activity. The lost seconds, and no others, are "no signal".
- The hook is at a standstill when it's heard not to move, during a stay of 10 seconds or more in one
  place. A stay goes on through a gap of up to 12 seconds. A standstill is a truck wait over the lanes,
  6 to 22 meters behind the quay's edge, and is standing still anywhere else.
- Any other second is the sort of travel that goes with its move or swing. An empty hook is never said
  to be carrying a box, nor a full one to be swinging empty.
- The activity is never a truck wait while the hook is on its way somewhere, or is over the ship. The
  planner can still give a stop over the ship Late truck, which puts it on the Truck waits card.

**Stops**

- Each second of truck wait or standing still is in exactly one stop. A stop begins with such a second,
  and its time is their count. The hook is in one place throughout a stop, and one stay is never two
  stops, unless a gap of over 12 seconds parts it.
- A stop starts as Late truck if it begins with a truck wait, and otherwise as None given.
- The order for the list has each stop once, longest first and then earliest. The move or swing that's
  picked for a stop is the one with most of its seconds, or the earlier on a tie.

**Causes**

- Each second is on exactly one card. A stop's seconds are on its reason's card, and lost seconds are on
  "Not known". A move's travel is on its kind's card, and a swing's is on that of the next move, or on
  Crane travel if none follows. A trip to park before a reshuffle or a move from truck to truck is on
  Crane travel too.
- A reason affects only its own stop's seconds, and moves none on to "Not known" or off it. It changes
  no move, activity or average, nor the moves an hour.
- Crane travel has no second that was lost or spent at a standstill. It has only complete loads and
  unloads, the swings to them, those trips to park, and any swing after the last move.
- "Not known" has all of an incomplete move but its standstills, and none of a complete one.

**Who answers**

- Exactly one of the four answers for each second, as the rules above give it. Each figure is that one's
  seconds less its allowance, with the break going to meals first. The four add up to the delay.
- Ship and Weather never answer for a lost second. Ship answers for a stop only if its reason is Ship's
  gear, and Weather for nothing but stops whose reason is High wind.
- Ship never answers for the empty hook's travel to or from a stop that it makes behind the lanes, whatever
  that stop's reason. That's all the way back to the last move that was heard, and on to the next.

**Whole minutes**

- The delay goes to the nearest minute, and half a minute goes up. The rounded cards add up to that, and
  so do the rounded figures. Each is less than a minute from its exact time.
- Passing a minute from one card to another would bring them no closer to their exact times, and on a tie
  the earlier card gets it. Of two cards, the one that's further over the plan never reads as less.
- The same holds among the four figures. It doesn't hold between a card and a figure, which can differ by
  a minute for the same time.

**Between the cursors**

- The activities' totals count each second between the cursors once, and no other second.
- An average is the mean, to the nearest second, of just the complete moves or swings of its kind that
  lie between the cursors. So is the average wait, and the count beside them is of the same ones.
- The count of complete moves leaves out the incomplete ones. The moves an hour are that count, over the
  time between the cursors less its "Not known" seconds. Those are the time that's given as left out.
- The gross boxes an hour are the complete loads and unloads over that same time. The net also leave out
  the Ship's seconds, the Weather's and meal breaks. Each of the three rates is missing only when it has
  no time to divide by.
- Each move or swing that reaches between the cursors is either wholly between them or reported as cut,
  and never both.
- The rows that are picked for the list are just those wholly between the cursors, in order. A row's
  waiting, standing and lost seconds are what the signals give, and with its travel they add up to its
  length. It says "Incomplete" if some of its signals are missing, and never otherwise.

**The delay, and the strip**

- Each card has its own seconds and the plan's allowance. Crane travel's is for the complete loads and
  unloads, up to the number booked, and that of "Not known" is for the other booked boxes. No allowance
  is negative. The times over the plan add up to the delay, to the second, and the largest comes first.
- The half hour that's picked for a card has the most of that card's seconds, planned or not. The move or
  swing that's picked has the most of them within that half hour.
- The move or swing that's picked for a second is the one that has it, or in a gap the nearest one.
- However the strip is dragged or zoomed, it stays inside the shift, and so does a cursor that's dragged
  on it. That's for a shift of at least 30 seconds.

**The address**

- If an address's ship is a number from 1 to 999999, that ship is picked. If it's anything else, ship 1 is
  picked, the reasons are dropped, and what it said is kept for the notice. With no ship, it's ship 1.

### Where the proofs stop

- They're about what was heard, and not what the crane really did. A gap of over 12 seconds can hide a
  move or list one twice. The swing to a hidden move is counted with the next move that was heard, so the
  Ship can answer for the swing to an unload.
- They don't rule out the page stopping with an error. It's checked as it runs that the cursors are in
  order and inside the shift, that each stop has a reason, and that something was heard before a move is
  chosen.
- They don't cover what the page draws or remembers, how a time is written, which reasons an address
  gives, or the statement.

## What's only tested

- The made-up shift. On generated ships, each second's activity and card are compared with a plain
  model that takes the moves from the lifts that the crane really made, and the standstills from the
  signals (site/src/invent/truth.tests). On a few chosen ships, the moves are compared too.
- That the rows which are parts of one real lift name each other, and that the totals warn of a gap.
  Both are tried on generated ships.
- That the page hands the rules the right shift and cursors, and shows their answers. The cards, the
  activities' times, the moves an hour and the moves' counts and averages are read back and compared
  with that model, for generated ships and cursors. The rest is read back on examples: the tips, where a
  card leads, the list, the traces and the arc.
- That any reasons are read from the address as they were written, on generated ships. The stops are
  compared with that model too, as are the four figures and the two rates on the page, with generated reasons.
- That the two buttons bring back a ship's last reasons, and that an address gives the same answers
  whatever came before. Random walks among three ships are compared with a model of the history.
- That the page shows the rounded cards and figures. On generated ships, they're compared with a model
  that tries every way of rounding. The headline and the statement's minutes are read back on examples.
- On examples: the list of stops and their places, the reasons on the strip and in the picture, the
  statement, the history, reasons that are ignored, the notice of a ship that can't be read, that giving a
  reason moves nothing, and that ticking "Whole minutes" changes nothing else.
- That the four figures, their checkbox, the stops and the help fit a phone, that the slider is clear of
  its label and the panel's edge, and that the rows of big numbers have room, at a few widths from 320
  pixels up.
- That the activities' bars are clear of their text, at six widths, and that nothing is drawn across a
  standstill's label, which site/test/labels.mjs checks in pictures of a few ships.
- The names, routes, labels and clock times, and the list's sorting, filter and download.
- The list's search, on examples, and with random terms on three ships against a slow model.
- Where a drag or a zoom takes the viewport or a cursor, which second is under a click, and which half
  hour is shown when several tie.
- The printout. site/test/printout.mjs reads back Chromium's PDFs of a few ships and views, on upright A4.
- The mouse, fingers and keys. A page test's wheel doesn't carry Ctrl, so site/test/ctrl_scroll.mjs
  tries Ctrl+scroll on the built page. The scripts are run by `stet test --scripts`, and are skipped if
  there's no Chromium.

## The code

| In site/src | What's there |
|-|-|
| rules/ | Cutting a log into legs, which are moves and swings. Activities, stops, each second's charge and card, totals, rates, the delay, who answers for it, whole minutes, and the viewport |
| invent/ | The made-up ship, crane and troubles |
| listing.stet, search.stet | The list's rows, its download, and its search |
| address.stet, statement.stet | The ship and its reasons in the address, and the statement |
| shapes/ | SVG paths for the traces, the overview and the arc |
| views/ | The parts of the page, each with its styles |
| app.stet, ship.stet, viewing.stet, replaying.stet | The page and its state |

The page uses Stet's look, data_table, gestures, range_slider, dialog, shortcuts, tooltips and icons.
The list's rows are searched before data_table gets them, since it can't look for two words together.
The page leaves out extra/zoomable, which scales a picture both ways, where the strip zooms only in time
and has to keep its lanes and labels at their size. It leaves out extra/panes too, since the picture has
a fixed shape, and the panels have to stack on a phone. A reason is picked with a plain select, since
its six options need neither the markup of widgets/menus nor the search of widgets/combobox.
