// How the reasons are kept in the address, as in "002908-meal_break.021009-high_wind". Each entry
// names its stop by when it began. None of these characters needs an escape.
import ./invent/voyage { ShipNumber }
import ./rules/account { first_reasons }
import ./rules/causes { Reason }
import ./rules/shift { Shift }
import ./rules/stops { Stop }
import ./words

pub table Flaw   | wording: Str {
  unknown_reason | "has an unknown reason"
  no_stop        | "is for no stop"
  repeated       | "is for a stop that already has one"
}

pub data Ignored { entry: Text, flaw: Flaw }

pub data Given { reasons: List<Reason>, ignored: List<Ignored> }

// `reasons` is what `write_reasons` gave.
pub fn of(number: ShipNumber, reasons: Str) -> Href {
  if reasons.is_empty() { "?ship={number}" } else { "?ship={number}&reasons={reasons}" }
}

fn name_of(stop: Stop) -> Text { words.clock(stop.span.from).replace(":", "") }

// A stop that has the reason it started with is left out.
pub fn write_reasons(shift: Shift, reasons: [Reason]) -> Text {
  var entries = List<Text>()
  for index, first in first_reasons(shift) {
    if reasons[index] != first {
      entries.push("{name_of(shift.stops[index])}-{reasons[index].name}")
    }
  }

  entries.join(".")
}

pub fn read_reasons(shift: Shift, text: Str) -> Given {
  // However the address was edited, each stop has a reason.
  claim result.reasons.size == shift.stops.size

  names = shift.stops.map(name_of)
  var reasons = first_reasons(shift), ignored = List<Ignored>(), named = Set<Int>()
  for entry in text.split('.') {
    if entry.is_empty() { continue }
    (name, word) = entry.cut('-')
    match (names.find_where(it => it == name), Reason.from_name(word else "")) {
      (none, _) => ignored.push(Ignored { entry, flaw: :no_stop })
      (_, none) => ignored.push(Ignored { entry, flaw: :unknown_reason })
      (some(index), _) if named.has(index) => ignored.push(Ignored { entry, flaw: :repeated })
      (some(index), some(reason)) => {
        reasons[index] = reason
        named.add(index)
      }
    }
  }

  Given { reasons, ignored }
}

// This quotes only a little, since an address can hold anything.
pub fn notice(ignored: [Ignored]) -> Text {
  var parts =
    ignored[..min(ignored.size, 3)].map(it => "“{it.entry.first_bytes(30)}” {it.flaw.wording}")
  if ignored.size > parts.size { parts.push("and {ignored.size - parts.size} more") }
  counted = ignored.size.with_noun("reason in the address was", "reasons in the address were")
  "{counted} ignored: {parts.join(", ")}."
}
