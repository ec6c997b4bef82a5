import ../rules/span { Span }
import ./truth { true_kind }

test "a box leaves the bay when it's gripped, and is in the bay once it's released" {
  voyage = invent(2)
  lift = voyage.lifts.first_where(it => true_kind(it) == :reshuffle) else panic("none was made")
  Span { from, to } = lift.span
  before = boxes_aboard(voyage, from - 1)
  expect [from, to - 1, to].map(second => before - boxes_aboard(voyage, second)) == [1, 1, 0]
  expect voyage.paint_on_hook(from) == lift.job.paint and voyage.paint_on_hook(to) is none
}

fn boxes_aboard(voyage: Voyage, second: Int) -> Int {
  voyage.bay_at(second).stacks.sum(stack => stack.size)
}

test "a number always gives the same ship" {
  expect invent(7) == invent(7) and invent(7).log != invent(8).log
}
