# Crane Cycle Strip

A ship left Tanger Med late. This page makes up one quay crane's night shift, as a hoist, a trolley
and a lock signal for each second, and cuts it into container moves to show where the time went.

It's written in Stet, and runs in the browser with no server. Stet's pages are experimental, and this
one has only been tried in Chromium.

    stet run --watch    # serves it at http://127.0.0.1:8080, and needs Node 22.15 or later
    stet release        # writes the site to site/dist

## Using it

- **The five cards** split the delay by cause. Click one to go to its worst half hour.
- **Click a move** on the strip, or zoom in on it, to replay its arc over the ship. Drag to pan, and
  pinch or Ctrl+scroll to zoom. The columns under the strip show the whole shift.
- **Drag the two cursors,** on the strip or on the slider, to total the time and the moves between
  them. The list at the bottom has those moves, to sort, filter or download.
- **Next ship** makes up another shift. Its number is in the address, so a link gives the same one.
  Press `?` for the keys.

## The rules

1. **Each grip and release makes exactly one move, classified by where it began and ended.** Quay to
   ship is a load, ship to quay an unload, and ship to ship a reshuffle. From a release to the next
   grip is an empty swing.
2. **Every second between the cursors belongs to one activity:** one of six sorts of travel, waiting
   for a truck, standing still, or no signal.
3. **A move that's cut off by missing signals is listed as incomplete, and stays out of the
   averages.** One lost second is enough, and the same goes for a swing.

The brief left these open, so they were decided here.

- A move from quay to quay is a fourth kind, "truck to truck". The cards count it with the reshuffles.
- There's no signal from the trucks. A hook that stays in exactly one place over their lanes for 10
  seconds or more is taken to be waiting for one. Anywhere else, it's standing still.
- If the lock is closed on both sides of a gap of up to 12 seconds, that's one incomplete move. After
  a longer gap the box may be another one, so each side is listed by itself. A move that falls wholly
  inside a gap can't be listed, and its seconds count as no signal.
- A move that a cursor cuts through adds its seconds to the activities, but isn't counted, averaged or
  listed. The page says how many there are.
- The plan allows 93 seconds of travel and 6 of waiting for each box, and a break of 20 minutes. The
  ship leaves when the log ends. All empty swings count as crane travel, even between reshuffles.
- The boxes and trucks in the picture come from the made-up shift itself. The arc, the moves and all
  the times come only from the signals, and the plan from the number of boxes booked.

## What's proved

`stet prove` proves these for every log, of the code in site/src/rules.

- A grip and release that were heard throughout make one move, with just that start and end, and with
  the kind that its two ends give it. Any grip that was heard begins a move, and any release ends
  one. No two moves or swings share a second, and a brief gap never splits one in two.
- A move or swing is complete just if both of its ends, and every second between, were heard.
- Each second has one activity. It's "no signal" just if nothing was heard, and a truck wait just if
  the hook was at a standstill over the lanes. The activities' totals count each second once.
- An average is the mean, to the nearest second, of just the complete moves or swings of its kind that
  lie between the cursors. The count of complete moves leaves out the incomplete ones too.
- The causes' times over the plan add up to the delay, to the second, and the largest comes first.
- The strip's viewport stays inside the shift, if that's at least 30 seconds long.

## What's only tested

- Which sort of travel goes with which kind of move, which cause goes with which activity, the plan's
  allowances, counting one move's waiting seconds for its average, the moves an hour, and finding the
  worst half hour.
- The made-up shift. The moves that are found in its signals are compared with the lifts that the
  made-up crane really made.
- All that the page shows and does, including which seconds it hands to the rules. Page tests read
  back the figures, the list, the download, the traces and the arc, and try the mouse, fingers and keys.

Zooming by Ctrl+scroll has no test, since the test browser's wheel doesn't carry Ctrl. It shares its
code with the pinch, which has one.

## The code

| In site/src | What's there |
|-|-|
| rules/ | Cutting a log into legs, which are moves and swings. Activities, totals, the delay and the viewport |
| invent/ | The made-up ship, crane and troubles |
| shapes/ | SVG paths for the traces, the overview and the arc |
| views/ | The parts of the page, each with its styles |
| app.stet, ship.stet, viewing.stet, replaying.stet | The page and its state |

The page uses Stet's look, data_table, gestures, range_slider, dialog, shortcuts, tooltips and icons.
It leaves out extra/zoomable, which scales a picture both ways, where the strip zooms only in time and
has to keep its lanes and labels at their size. It leaves out extra/panes too, since the picture has a
fixed shape, and the panels have to stack on a phone.
