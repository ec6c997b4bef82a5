// The ship that's being studied. Its number is in the address, so a link leads to the same shift.
import router
import ./invent/voyage { ShipNumber }
import ./rules/delay { Cause }
import ./rules/shift { Shift }
import ./rules/span { Span }

pub live number = number_in(router.query("ship")) else 1
pub live call = voyage.invent(@number)
pub live worked = Shift(@call.log)
pub live due = delay.due(@call.boxes_booked)
pub live overruns = delay.overruns(@worked.activities, @call.boxes_booked)

pub fn worst_half_hour(cause: Cause) -> Span {
  delay.worst_stretch(@worked.activities, cause, 1800)
}

fn number_in(text: Str?) -> ShipNumber? { ShipNumber.of(try (try text).to_int()) }
