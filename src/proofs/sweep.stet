// Why no cut has fewer stretches: none that's allowed could hold the first columns of two of ours.
part of sweep

// How far along the sweep a column is.
spec fn End.place_of(self, column: Int) -> Int {
  if self is :left { column } else { -column }
}

spec fn End.first_of(self, stretch: Stretch) -> Int {
  if self is :left { stretch.left } else { stretch.right }
}

spec fn End.last_of(self, stretch: Stretch) -> Int {
  if self is :left { stretch.right } else { stretch.left }
}

spec fn End.orders(self, columns: [Size]) -> Bool {
  every later in 0..columns.size {
    every earlier in 0..later { @place_of(columns[earlier]) <= @place_of(columns[later]) }
  }
}

// Some job wouldn't fit the stock if the stretch went any further.
spec fn Sweep.is_full(self, stretch: Stretch) -> Bool {
  any job in @jobs {
    every wider: Stretch {
      if @from.goes_past(wider, stretch) { not job.fits(wider, @stock) }
    }
  }
}

spec fn End.goes_past(self, wider: Stretch, stretch: Stretch) -> Bool {
  wider.left <= stretch.left
    and stretch.right <= wider.right
    and @last_of(wider) != @last_of(stretch)
}

// The stretch begins at some work, and none that's allowed could take in that and any work beyond.
spec fn Sweep.is_widest(self, stretch: Stretch) -> Bool {
  first = @from.first_of(stretch)
  stretch.left <= stretch.right and @works_in(first) and every other: Stretch {
    every column: Size {
      if @allows(other) and other.has(first) and other.has(column) and @works_in(column) {
        @from.place_of(column) <= @from.place_of(@from.last_of(stretch))
      }
    }
  }
}

spec fn Sweep.is_cut_so_far(self, stretches: [Stretch], starts: [Size], done: Size) -> Bool {
  done <= starts.size
    and @from.is_start_of(stretches)
    and (every stretch in stretches { @allows(stretch) and @is_widest(stretch) })
    and (every start in starts[..done] {
      any stretch in stretches { stretch.has(start) }
    })
    and every stretch in stretches {
      every start in starts[done..] {
        @from.place_of(@from.first_of(stretch)) <= @from.place_of(start)
      }
    }
}

proof fn Sweep.needs_one_for_each(self, stretches: [Stretch], other: [Stretch]) {
  require @from.is_start_of(stretches), every stretch in stretches { @is_widest(stretch) }
  require @can_be_cut_into(other)
  claim stretches.size <= other.size

  pigeonhole_in_range(stretches, stretch => holder(other, @from.first_of(stretch)), 0, other.size)
}

spec fn holder(stretches: [Stretch], column: Int) -> Int {
  stretches.find_where(stretch => stretch.left <= column <= stretch.right) else -1
}

// Rounding down gives out no more than there is.
proof fn shares_are_within(sections: [Size], spare: Int, whole: Int) {
  require spare >= 0, whole > 0
  claim (sections.sum(count => 1 + count * spare / whole) - sections.size) * whole
    <= sections.sum() * spare

  if not sections.is_empty() {
    shares_are_within(sections[..sections.size - 1], spare, whole)
  }
}
