# Reviews

## 2027-01-09, of d785d2d

**No bug found.**

### What I tried

- **The rules, on 80,000 ships** (1 to 60,000, and the last 20,000), built as a native program. None
  panicked. The moves, activities, cards, stops and four figures all matched the tests' model.
- **The built page in Chromium, on ships 1 to 200.** The cards and figures matched that program's, in
  seconds and in minutes. With random reasons, the page agreed with its statement, and the minutes added
  up and stayed within a minute. The averages matched ones worked out from the downloaded list.
- **1,700 random steps** of keys, drags, clicks, reasons, Next ship and Back. After each, the cards,
  figures and activities added up, the reasons matched the address, and nothing had failed.
- **By hand:** picking a reason with keys that are also shortcuts, changing it again, leaving a ship and
  coming back, damaged addresses, the list's sorting, search, filter and pages as the cursors move,
  pinching and tapping, and two labels in one picture on a phone. I had no other browser.

### For the owner to decide

None of these breaks a rule, and README.md allows all but the last. Each could still cost someone.

1. **The Ship's minutes can change when its seconds don't.** On ship 4, give the 13-second stop at
   22:10:46 High wind. The Ship keeps its 810 seconds, but goes from 13 minutes to 14, on the page and
   in the statement. On ship 30 the same 3m 27s reads +3m as Reshuffles and +4m as Ship, so the Ship
   seems to answer for more than there was. Its figure is above that card on 2% of ships. The shipping
   line may query either, and "How it works" mentions neither.
2. **The Ship answers for the crane's trip to its break, if a reshuffle comes next.** On ship 2, Swing 72
   goes behind the lanes for the break and comes back. All 112 seconds of its travel are the Ship's,
   where the swings around it take 30 to 45. Giving the stop Meal break doesn't change that. A trip to
   park is the Ship's on 19% of ships.
3. **The Ship can answer for the swing to an unload that a gap hid.** On ship 95, Swing 84 leads to an
   unload that was wholly lost. The next move that's heard is a reshuffle, so those 47 seconds go to the
   Ship, and not to Not settled. That happens on 2% of ships, and the statement doesn't warn of it.
4. **A long gap parts one stop into two, and the list doesn't connect them.** On ship 27, one wait for
   the wind is listed as 03:14:58 (11m 10s) and 03:27:11 (2m 58s). A planner who gives High wind to just
   the three long waits leaves that 2m 58s out of Weather. A stop is parted on 21% of ships.
5. **Next ship and then Previous ship drops the reasons, without a word.** Give a reason on ship 3, and
   click those two. Ship 3 is back with none of them, and only going Back twice recovers them.
6. **The Stoppages card can lead to the planned break.** On ship 1 it opens Swing 95, which is the
   22m 59s stop for the break, though only 2m 59s of that is over the plan.
7. **A ship number that can't be read shows ship 1, with no notice.** `?ship=3.`, as when a link ends a
   sentence, gives Atlas Cedar's figures, and so do `?ship=0` and `?ship=1000000`. The page does name
   ship 1, but it says nothing of the address, as it would for a bad reason.

The shares are of the first 20,000 ships.

## 2027-01-09, of e5aa84f

**No bug found.** The code is the same as above, so I looked where that review didn't.

### What I tried

- **All 999,999 ships,** built as a native program, against the holdups and lifts that were really made
  up. None panicked, no stop was found where nothing held the crane up, no move joined two boxes, and no
  swing had a lift inside it. Every ship is late, by between 30m 20s and 2h 05m 02s.
- **The proved rules on the built page,** in Chromium, on 131 ships. They included the latest, the least
  late, and two whose first second is lost. I read the three signals back from the drawn strip, and worked
  out the rest by README.md's rules, with none of the project's code. The stops, cards, figures,
  activities, averages and rates all matched, with random reasons, and cursors on and beside moves' ends.
- **The picture of every move and swing** on 32 of those ships, nearly 11,000 in all, at widths of 320,
  360 or 1280. Its heading, arc, hook and labels matched the signals. No label was cut off or on another.
- **By hand:** Back in the middle of a drag, Back and Forward between two sets of reasons for one ship,
  leaving the site and returning, letting go outside the strip, the slider's ends by mouse and keys,
  shortcuts while the help is open, a card's tip as a reason changes, downloading twice or with a column
  hidden, printing, and high contrast. I had no other browser, and no real screen reader.

### For the owner to decide

SPEC.md and README.md rule out none of these, and none changes a figure. The numbers go on from above.

8. **A printout loses the picture and the traces.** Print ship 3 on A4. The totals cover all but the top
   of the picture, so the arc is gone. Without background graphics, the hoist and trolley lines are nearly
   white on white, the cursors' lines and the moves' blocks are missing, and the figures are pale gray.
   Nothing promises printing, but a comment in site/style.css says that there are light colors for paper.
9. **The list's search can't pick out a row of the ship, or a time.** On ship 3, total the whole shift and
   search for `Row 3`. That lists and downloads 195 moves and swings, of which only 33 name Row 3. One of
   the others is Move 2, from Row 2 to Lane 3. With quotes it finds nothing, and nor does `02:25:36`,
   though the list says that Move 134 began then.
10. **Zoom in can swap the chosen move for its neighbor, at the start of the shift.** On ship 1, open
    Move 1 from the list and click Zoom in. The picture becomes Swing 2's, which is in the strip's middle.
11. **On a small phone, a tap on a card seems to do nothing.** At 320 by 568, tap Truck waits on ship 3.
    The strip moves, but it's below the screen, and the page doesn't scroll to it as it does for a stop.
12. **The strip is hard to use in high contrast, and the cursors with a screen reader.** With forced
    colors on white, the traces are nearly invisible, and the cursors' lines and the moves' blocks are
    gone. On ship 3, the slider gives a screen reader "15107" for the cursor at 02:11:47.
