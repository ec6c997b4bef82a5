// The rows of the list of moves, and the same rows as a file for a spreadsheet.
import csv
import fields
import ./captions
import ./rules/activities { is_stoppage, is_truck_wait }
import ./rules/legs { is_seen_whole }
import ./rules/shift { Shift }
import ./rules/span { Span }
import ./words

// `index` is the leg's position in its shift, and `clock` is when it began, as a time of day.
pub data Entry {
  index: Size,
  name: Text,
  kind: Text,
  route: Text,
  began: Int,
  clock: Text,
  seconds: Int,
  travel: Int,
  waiting: Int,
  standing: Int,
  unheard: Int,
}

pub Entry is fields.Fields

// The row has its own leg's times, as the signals give them.
spec fn is_timed_from_log(row: Entry, shift: Shift) -> Bool {
  Span { from, to } = shift.legs.get(row.index)?.span else return false
  (row.began, row.seconds) == (from, to - from)
    and row.waiting == range_list(from, to).count(second => is_truck_wait(shift.log, second))
    and row.standing == range_list(from, to).count(second => is_stoppage(shift.log, second))
    and row.unheard == range_list(from, to).count(second => shift.log.get(second) is some(none))
}

// The row says "Incomplete" just if any of its leg's signals are missing.
spec fn owns_up_to_gaps(row: Entry, shift: Shift) -> Bool {
  leg = shift.legs.get(row.index) else return false
  row.kind.starts_with("Incomplete") != is_seen_whole(shift.log, leg.span, leg.kind.is_move)
}

// The result has a row for each leg.
pub fn entries(shift: Shift) -> List<Entry> {
  claim result.size == shift.legs.size
  claim every index, row in result {
    row.index == index and is_timed_from_log(row, shift) and owns_up_to_gaps(row, shift)
  }

  // A row's four times add up to its length.
  claim every row in result {
    row.travel + row.waiting + row.standing + row.unheard == row.seconds
  }

  List.filled_by(shift.legs.size, index => entry(shift, index))
}

fn entry(shift: Shift, index: Size) -> Entry {
  claim result.index == index
  claim is_timed_from_log(result, shift)
  claim owns_up_to_gaps(result, shift)
  claim result.travel + result.waiting + result.standing + result.unheard == result.seconds

  leg = shift.legs[index]
  seconds = shift.activities[leg.span.from..leg.span.to]
  Entry {
    index,
    name: captions.name(shift.legs, index),
    kind: words.kind_label(leg.kind),
    route: captions.route(shift.log, shift.legs, index),
    began: leg.span.from,
    clock: words.clock(leg.span.from),
    seconds: seconds.size,
    travel: seconds.count(it => not it.is_standstill() and it != :no_signal),
    waiting: seconds.count(it => it == :waiting_for_truck),
    standing: seconds.count(it => it == :standing_still),
    unheard: seconds.count(it => it == :no_signal),
  }
}

pub fn as_csv(entries: [Entry]) -> Text {
  var out = csv.Writer.for_people(',')
  out.write_row([
    "Name", "Kind", "Route", "Began", "Seconds", "Travel", "Truck wait", "Standing", "No signal",
  ])
  for row in entries {
    times = [row.seconds, row.travel, row.waiting, row.standing, row.unheard].map(n => "{n}")
    out.write_row([row.name, row.kind, row.route.replace("→", "to"), row.clock] + times)
  }

  out.take_text()
}
