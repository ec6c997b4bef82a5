// The ship that's being studied. Its number is in the address, so a link leads to the same shift.
import router
import ./invent/voyage { ShipNumber }
import ./rules/account { Account, first_reasons }
import ./rules/delay
import ./rules/shift { Shift }

pub live number = number_in(router.query("ship")) else 1
pub live call = voyage.invent(@number)
pub live worked = Shift(@call.log)
pub live explained = Account(@worked, first_reasons(@worked))
pub live due = delay.due(@call.boxes_booked)
pub live boxes = delay.count_boxes(@worked, @call.boxes_booked)
pub live overruns = delay.overruns(@explained, @call.boxes_booked)

fn number_in(text: Str?) -> ShipNumber? { ShipNumber.of(try (try text).to_int()) }
