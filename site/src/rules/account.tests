import ./sketch { log_of }

test "a truck wait starts as Late truck, and any other stop as None given" {
  expect first_reasons(Shift(log_of("ppppppppppwwwwwwwwwwhhhhhhhhhh")))
    == [:none_given, :late_truck, :none_given]
}

test "a reason takes its own stop's seconds, but not those that were lost in it" {
  account = Account(Shift(log_of("qwwww..wWWWWQHHHHHHHHHH")), [:high_wind, :ships_gear])
  expect account.charges.map(charge => Text(charge.party().name[..1])).join("")
    == "nwwwwnnwwwwwnssssssssss"
}
