// The ship that's being studied. Its number and its stops' reasons are in the address, so a link
// gives the same answers.
import router
import ./address
import ./invent/voyage { ShipNumber }
import ./rules/account { Account }
import ./rules/answers
import ./rules/causes { Reason }
import ./rules/delay
import ./rules/shift { Shift }

pub live asked = address.read(router.query("ship"), router.query("reasons") else "")
pub live number = @asked.number
pub live call = voyage.invent(@number)
pub live worked = Shift(@call.log)
pub live given = address.read_reasons(@worked, @asked.reasons)
pub live explained = Account(@worked, @given.reasons)
pub live due = delay.due(@call.boxes_booked)
pub live seconds_late = delay.seconds_late(@worked, @call.boxes_booked)
pub live boxes = delay.count_boxes(@worked, @call.boxes_booked)
pub live overruns = delay.overruns(@explained, @call.boxes_booked)
pub live who_answers = answers.for_delay(@explained, @call.boxes_booked)

// Each ship's reasons when it was last shown, as an address has them. These only go into links, so
// the answers still come from the address alone.
var last_shown = Map<ShipNumber, Text>()

task remember_reasons {
  restart on @number, @given

  @last_shown[@number] = address.write_reasons(@worked, @given.reasons)
}

pub fn link_to(other: ShipNumber) -> Href { address.of(other, @last_shown.get(other) else "") }

// `stop` is a position in the shift's stops.
pub fn give_reason(stop: Size, reason: Reason) {
  var reasons = copy @given.reasons
  reasons[stop] = reason
  router.replace(address.of(@number, address.write_reasons(@worked, reasons)))
}
