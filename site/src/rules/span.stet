// A stretch of the shift, in seconds from its start. It includes `from`, and stops short of `to`.
pub data Span { from: Size, to: Size } where from <= to

// The claims about legs and totals use these methods too, so each has a claim of its own.
pub fn Span.seconds(self) -> Size {
  claim result == range_list(@from, @to).size

  @to - @from
}

pub fn Span.middle(self) -> Size { @from + @seconds() / 2 }

pub fn Span.has(self, second: Int) -> Bool {
  claim result == any other in @from..@to { other == second }

  @from <= second < @to
}

pub fn Span.distance_to(self, second: Int) -> Int {
  claim every other in @from..@to { result <= (second - other).abs() }
  claim if @seconds() > 0 {
    any other in @from..@to { result == (second - other).abs() }
  }

  max(0, max(@from - second, second - (@to - 1)))
}

pub fn Span.contains(self, other: Span) -> Bool {
  claim if other.seconds() > 0 {
    result == every second in other.from..other.to { @has(second) }
  }

  @from <= other.from and other.to <= @to
}

pub fn Span.overlaps(self, other: Span) -> Bool {
  claim result == any second in other.from..other.to { @has(second) }

  first_shared = max(@from, other.from)
  prove if first_shared < min(@to, other.to) { @has(first_shared) and other.has(first_shared) }
  first_shared < min(@to, other.to)
}

expect Span { from: 2, to: 5 }.has(2) and not Span { from: 2, to: 5 }.has(5)
expect Span { from: 2, to: 5 }.overlaps(Span { from: 4, to: 9 })
expect not Span { from: 2, to: 5 }.overlaps(Span { from: 5, to: 9 })
expect not Span { from: 3, to: 3 }.overlaps(Span { from: 0, to: 9 })
