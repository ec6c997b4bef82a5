// The rows of the list of moves, and the same rows as a file for a spreadsheet.
import csv
import fields
import ./captions
import ./rules/shift { Shift }
import ./words

// `index` is the leg's position in its shift. The last four times add up to `seconds`.
pub data Entry {
  index: Size,
  name: Text,
  kind: Text,
  route: Text,
  began: Int,
  seconds: Int,
  travel: Int,
  waiting: Int,
  standing: Int,
  unheard: Int,
}

pub Entry is fields.Fields

pub fn entry(shift: Shift, index: Size) -> Entry {
  leg = shift.legs[index]
  seconds = shift.activities[leg.span.from..leg.span.to]
  Entry {
    index,
    name: captions.name(shift.legs, index),
    kind: words.kind_label(leg.kind),
    route: captions.route(shift.log, leg),
    began: leg.span.from,
    seconds: seconds.size,
    travel: seconds.count(it => not it.is_standstill() and it != :no_signal),
    waiting: seconds.count(it => it == :waiting_for_truck),
    standing: seconds.count(it => it == :standing_still),
    unheard: seconds.count(it => it == :no_signal),
  }
}

pub fn as_csv(entries: [Entry]) -> Text {
  var out = csv.Writer.for_people(',')
  out.write_row([
    "Name", "Kind", "Route", "Began", "Seconds", "Travel", "Truck wait", "Standing", "No signal",
  ])
  for row in entries {
    times = [row.seconds, row.travel, row.waiting, row.standing, row.unheard].map(n => "{n}")
    out.write_row(
      [row.name, row.kind, row.route.replace("→", "to"), words.clock(row.began)] + times
    )
  }

  out.take_text()
}
