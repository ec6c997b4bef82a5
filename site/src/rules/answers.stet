// Shares the delay out among the four who can answer for it.
import ./account { Account }
import ./causes { Party }
import ./delay { break_each_shift, count_boxes, due, seconds_late, travel_each_box }

// `over_plan` is in seconds, and is negative if the party took less time than it was allowed.
pub data Answer { party: Party, over_plan: Int }

// This gives the README's allowances apart from the code's, so that a slip there is caught.
spec fn allowed_to(party: Party, account: Account, boxes_booked: Size) -> Int {
  boxes = count_boxes(account.shift, boxes_booked)
  for_meals = min(20 * 60, account.charges.count(it => it == :stop(:meal_break)))
  for_unexplained = min(20 * 60 - for_meals, account.charges.count(it => it == :stop(:none_given)))
  match party {
    :terminal => 93 * boxes.heard + 6 * boxes_booked + 20 * 60 - for_unexplained
    :ship | :weather => 0
    :not_settled => 93 * boxes.others + for_unexplained
  }
}

// The result has Terminal, Ship, Weather and Not settled, in that order.
pub fn for_delay(account: Account, boxes_booked: Size) -> List<Answer> {
  claim result.map(answer => answer.party) == [:terminal, :ship, :weather, :not_settled]
  claim every answer in result {
    answer.over_plan + allowed_to(answer.party, account, boxes_booked)
      == account.charges.count(charge => charge.party() == answer.party)
  }

  // Together they explain the whole delay, to the second.
  claim result.sum(answer => answer.over_plan) == seconds_late(account.shift, boxes_booked)

  unsettled = allowed_unsettled(account, boxes_booked)
  var found: List<Answer> = [
    Answer { party: :terminal, over_plan: unsettled - due(boxes_booked) },
    Answer { party: :ship, over_plan: 0 },
    Answer { party: :weather, over_plan: 0 },
    Answer { party: :not_settled, over_plan: -unsettled },
  ]
  for done, charge in account.charges {
    invariant found.sum(answer => answer.over_plan) == done - due(boxes_booked)

    found[Int(charge.party())].over_plan += 1
  }

  found
}

// Not settled is allowed this much of the plan, and the Terminal all the rest.
fn allowed_unsettled(account: Account, boxes_booked: Size) -> Int {
  meals = account.charges.count(charge => charge == :stop(:meal_break))
  unexplained = account.charges.count(charge => charge == :stop(:none_given))
  break_left = max(break_each_shift - meals, 0)
  travel_each_box * count_boxes(account.shift, boxes_booked).others + min(break_left, unexplained)
}
