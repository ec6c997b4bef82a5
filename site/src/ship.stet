// The ship that's being studied. Its number and its stops' reasons are in the address, so a link
// gives the same answers.
import router
import ./address
import ./invent/voyage { ShipNumber }
import ./rules/account { Account }
import ./rules/answers
import ./rules/causes { Reason }
import ./rules/delay
import ./rules/shift { Shift }

pub live request = address.read(router.query("ship"), router.query("reasons") else "")
pub live number = @request.number
pub live voyage = voyage.invent(@number)
pub live shift = Shift(@voyage.log)
pub live reasons_in_address = address.read_reasons(@shift, @request.reasons)
pub live account = Account(@shift, @reasons_in_address.reasons)
pub live due = delay.due(@voyage.boxes_booked)
pub live seconds_late = delay.seconds_late(@shift, @voyage.boxes_booked)
pub live boxes = delay.count_boxes(@shift, @voyage.boxes_booked)
pub live overruns = delay.overruns(@account, @voyage.boxes_booked)
pub live figures = answers.for_delay(@account, @voyage.boxes_booked)

// Each ship's reasons when it was last shown, as an address has them. These only go into links, so
// the answers still come from the address alone.
var last_shown = Map<ShipNumber, Text>()

task remember_reasons {
  restart on @number, @reasons_in_address

  @last_shown[@number] = address.write_reasons(@shift, @reasons_in_address.reasons)
}

pub fn link_to(other: ShipNumber) -> Href { address.of(other, @last_shown.get(other) else "") }

// `stop` is a position in the shift's stops.
pub fn give_reason(stop: Size, reason: Reason) {
  var reasons = copy @reasons_in_address.reasons
  reasons[stop] = reason
  router.replace(address.of(@number, address.write_reasons(@shift, reasons)))
}
