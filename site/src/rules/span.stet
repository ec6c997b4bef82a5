// A stretch of the shift, in seconds from its start. It includes `from`, and stops short of `to`.
pub data Span { from: Size, to: Size } where from <= to

pub fn Span.seconds(self) -> Size { @to - @from }

pub fn Span.middle(self) -> Size { @from + @seconds() / 2 }

pub fn Span.has(self, second: Int) -> Bool { @from <= second < @to }

pub fn Span.distance_to(self, second: Int) -> Int {
  max(0, max(@from - second, second - (@to - 1)))
}

pub fn Span.contains(self, other: Span) -> Bool { @from <= other.from and other.to <= @to }

pub fn Span.overlaps(self, other: Span) -> Bool { max(@from, other.from) < min(@to, other.to) }

expect Span { from: 2, to: 5 }.has(2) and not Span { from: 2, to: 5 }.has(5)
expect Span { from: 2, to: 5 }.overlaps(Span { from: 4, to: 9 })
expect not Span { from: 2, to: 5 }.overlaps(Span { from: 5, to: 9 })
expect not Span { from: 3, to: 3 }.overlaps(Span { from: 0, to: 9 })
