// The file that tells the shipping line whose delay it was.
import csv
import ./invent/voyage { ShipNumber, Voyage }
import ./rules/account { Account }
import ./rules/answers
import ./rules/delay
import ./rules/minutes
import ./words

pub fn as_csv(number: ShipNumber, voyage: Voyage, account: Account) -> Text {
  late = delay.seconds_late(account.shift, voyage.boxes_booked)
  figures = answers.for_delay(account, voyage.boxes_booked)
  rounded = minutes.share_out(figures.map(answer => answer.over_plan))

  var out = csv.Writer.for_people(',')
  out.write_row(["Ship name", voyage.name])
  out.write_row(["Ship number", "{number}"])
  out.write_row(["Delay in seconds", "{late}"])
  out.write_row(["Delay in minutes", "{minutes.nearest(late)}"])

  out.write_row(["", ""])
  out.write_row(["Who answers", "Seconds over the plan", "Minutes over the plan"])
  for index, answer in figures {
    out.write_row([words.party_label(answer.party), "{answer.over_plan}", "{rounded[index]}"])
  }

  out.write_row(["", ""])
  out.write_row(["Stop began", "Seconds", "Reason", "Who answers"])
  for index, stop in account.shift.stops {
    reason = account.reasons[index]
    out.write_row([
      words.clock(stop.span.from),
      "{stop.seconds}",
      words.reason_label(reason),
      words.party_label(reason.party),
    ])
  }

  out.take_text()
}
