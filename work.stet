// The amounts in which a job's work is declared and reported.

pub type Count = Int where it >= 0

// Items are things with an overhead of their own, such as files. Units are their size, such as
// bytes.
pub data Work { items: Count = 0, units: Count = 0 }

pub fn Work.is_empty(self) -> Bool {
  claim result == (self == Work {})

  @items == 0 and @units == 0
}

pub fn Work.fits_in(self, other: Work) -> Bool {
  claim result == not (@items > other.items or @units > other.units)

  @items <= other.items and @units <= other.units
}

// More work may still be found for a total that's open. It may carry a guess at its final size.
pub type Openness = closed | open(Work?)
