// How a ship and its reasons are kept in the address. The reasons are written as in
// "002908-meal_break.021009-high_wind", where each entry names its stop by when it began. None of
// these characters needs an escape.
import ./invent/voyage { ShipNumber }
import ./rules/account { first_reasons }
import ./rules/causes { Reason }
import ./rules/shift { Shift }
import ./rules/stops { Stop }
import ./words

pub table Flaw   | wording: Str {
  unknown_reason | "has an unknown reason"
  no_stop        | "is for no stop"
  repeated       | "is for a stop that already has one"
}

pub data Ignored { entry: Text, flaw: Flaw }

pub data Reasons { reasons: List<Reason>, ignored: List<Ignored> }

// What an address asks for. `unread_ship` is what it has for a ship, if that's no ship's number.
pub data Request { number: ShipNumber, reasons: Text, unread_ship: Text? = none }

pub fn read(ship: Str?, reasons: Str) -> Request {
  // No other ship is shown in place of the one that's named, unless the page is told to say so.
  claim result.unread_ship == ship
    or (result.unread_ship is none and ship?.to_int() == result.number)
  claim if ship is some(said) and said.to_int() is some(1..=999_999) { result.unread_ship is none }
  claim if ship is none or result.unread_ship is not none { result.number == 1 }
  claim result.reasons == if result.unread_ship is none { reasons } else { "" }

  said = ship else return Request { number: 1, reasons }
  number = number_in(said) else return Request { number: 1, reasons: "", unread_ship: said }
  Request { number, reasons }
}

fn number_in(text: Str) -> ShipNumber? { ShipNumber.of(try text.to_int()) }

// `reasons` is what `write_reasons` gave.
pub fn of(number: ShipNumber, reasons: Str) -> Href {
  if reasons.is_empty() { "?ship={number}" } else { "?ship={number}&reasons={reasons}" }
}

fn name_of(stop: Stop) -> Text { words.clock(stop.span.from).replace(":", "") }

// A stop that has the reason it started with is left out.
pub fn write_reasons(shift: Shift, reasons: [Reason]) -> Text {
  var entries = List<Text>()
  for index, first in first_reasons(shift) {
    if reasons[index] != first {
      entries.push("{name_of(shift.stops[index])}-{reasons[index].name}")
    }
  }

  entries.join(".")
}

pub fn read_reasons(shift: Shift, text: Str) -> Reasons {
  // However the address was edited, each stop has a reason.
  claim result.reasons.size == shift.stops.size

  names = shift.stops.map(name_of)
  var reasons = first_reasons(shift), ignored = List<Ignored>(), named = Set<Int>()
  for entry in text.split('.') {
    if entry.is_empty() { continue }
    (name, word) = entry.cut('-')
    match (names.find_where(it => it == name), Reason.from_name(word else "")) {
      (none, _) => ignored.push(Ignored { entry, flaw: :no_stop })
      (_, none) => ignored.push(Ignored { entry, flaw: :unknown_reason })
      (some(index), _) if named.has(index) => ignored.push(Ignored { entry, flaw: :repeated })
      (some(index), some(reason)) => {
        reasons[index] = reason
        named.add(index)
      }
    }
  }

  Reasons { reasons, ignored }
}

// This quotes only a little, since an address can hold anything.
fn quoted(text: Str) -> Text { "“{text.first_bytes(30)}”" }

pub fn ship_notice(unread_ship: Str) -> Text {
  "The address asks for ship {quoted(unread_ship)}, which isn't a number from 1 to 999999. "
    + "This is ship 1, with none of the address's reasons."
}

pub fn reasons_notice(ignored: [Ignored]) -> Text {
  var parts = ignored[..min(ignored.size, 3)].map(it => "{quoted(it.entry)} {it.flaw.wording}")
  if ignored.size > parts.size { parts.push("and {ignored.size - parts.size} more") }
  counted = ignored.size.with_noun("reason in the address was", "reasons in the address were")
  "{counted} ignored: {parts.join(", ")}."
}
