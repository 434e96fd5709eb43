// Derives the bays that a job needs from the wall sections that it works on.
import ./layout
import ./scaffold { Cell, Towers, poles_standing }
import ./sweep { Stretch }

// A platform serves the section behind it, and `reach` more to each side on the same level.
pub spec fn has_platform_for(towers: Towers, section: Cell, reach: Int) -> Bool {
  any column in 0..towers.heights.size {
    section.column - reach <= column <= section.column + reach
      and section.level < towers.heights[column]
  }
}

pub spec fn reaches_all(towers: Towers, sections: [Cell], reach: Int) -> Bool {
  every section in sections { has_platform_for(towers, section, reach) }
}

// A job's sections, with the platforms that serve them and the bays that hold those up.
pub type Access {
  pub readonly sections: List<Cell>,  // These are in the order of work, from the top left.
  pub readonly reach: Size,
  pub readonly bays: Towers,
}
  claim every section in @sections { has_platform_for(@bays, section, @reach) }
  // No scaffold could do the job with fewer poles, even one that stood outside the job's columns.
  claim every other: Towers {
    if reaches_all(other, @sections, @reach) { poles_standing(@bays) <= poles_standing(other) }
  }

pub fn Access.new(width: Size, sections: [Cell], reach: Size) -> Access {
  require sections.all(section => section.column < width)
  claim is_permutation(result.sections, sections) and result.reach == reach
  claim result.bays.heights.size == width

  ordered = sections.sorted_by(section => (-section.level, section.column))
  var needs = Towers.bare(width)
  for at, section in ordered {
    invariant every done in ordered[..at] { done.level < needs.heights[done.column] }
    invariant every column, need in needs.heights {
      need == 0 or any top in ordered { top.column == column and top.level + 1 == need }
    }

    needs.heights[section.column] = max(needs.heights[section.column], section.level + 1)
  }

  Access { sections: ordered, reach, bays: layout.cheapest(needs, reach) }
}

// The sections in some of the columns, with the bays that they'd need by themselves.
pub fn Access.within(self, stretch: Stretch) -> Access {
  Access.new(@bays.heights.size, @sections.filter(section => stretch.has(section.column)), @reach)
}

// Finds the nearest bay from which a section can be worked on.
pub fn platform_for(towers: Towers, section: Cell, reach: Size) -> Cell? {
  require section.column < towers.heights.size
  claim (result is not none) == has_platform_for(towers, section, reach)

  for distance in 0..min(reach + 1, towers.heights.size) {
    left = section.column - distance
    right = section.column + distance
    if towers.height(left) > section.level { return Cell { ..section, column: left } }
    if towers.height(right) > section.level { return Cell { ..section, column: right } }
  }

  none
}
