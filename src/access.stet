// Derives the bays that a job needs from the wall sections that it works on.
import ./front { Stretch }
import ./layout
import ./pavement { Pavement }
import ./scaffold { Cell, Towers, poles_per_lone_bay, poles_standing }

part proofs/access

// A platform serves the section behind it, and `reach` more to each side on the same level.
pub spec fn has_platform_for(towers: Towers, section: Cell, reach: Int) -> Bool {
  any column in 0..towers.heights.size {
    section.column - reach <= column <= section.column + reach
      and section.level < towers.heights[column]
  }
}

pub spec fn reaches_all(towers: Towers, sections: [Cell], reach: Int) -> Bool {
  every section in sections { has_platform_for(towers, section, reach) }
}

// A job's sections, with the platforms that serve them and the bays that hold those up.
pub type Access {
  pub readonly sections: List<Cell>,  // These are in the order of work, from the top left.
  pub readonly reach: Size,
  pub readonly pavement: Pavement,
  pub readonly bays: Towers,
}
  claim @bays.heights.size == @pavement.width() and @pavement.allows(@bays)
  claim every section in @sections { has_platform_for(@bays, section, @reach) }
  claim every section in @sections { section.column < @bays.heights.size }
  claim every section in @sections {
    (-@sections[0].level, @sections[0].column) <= (-section.level, section.column)
  }
  // No scaffold that leaves the doorways clear could do the job with fewer poles, even one that
  // stood outside the job's columns.
  claim every other: Towers {
    if reaches_all(other, @sections, @reach) and @pavement.allows(other) {
      poles_standing(@bays) <= poles_standing(other)
    }
  }

pub fn Access.new(pavement: Pavement, sections: [Cell], reach: Size) -> Access {
  require sections.all(section => section.column < pavement.width())
  proved require every section in sections { pavement.can_reach(section.column, reach) }
  claim is_permutation(result.sections, sections) and result.reach == reach
  claim result.pavement == pavement

  ordered = sections.sorted_by(section => (-section.level, section.column))
  var needs = Towers.bare(pavement.width())
  for at, section in ordered {
    invariant every done in ordered[..at] { done.level < needs.heights[done.column] }
    invariant every column, need in needs.heights {
      need == 0 or any top in ordered { top.column == column and top.level + 1 == need }
    }

    needs.heights[section.column] = max(needs.heights[section.column], section.level + 1)
  }

  Access { sections: ordered, reach, pavement, bays: layout.cheapest(needs, reach, pavement) }
}

pub spec fn Access.has_column(self, column: Int) -> Bool {
  any section in @sections { section.column == column }
}

// Some scaffold within the stock reaches all the sections in these columns, and leaves the doorways
// clear.
pub spec fn Access.fits(self, stretch: Stretch, stock: Size) -> Bool {
  any towers: Towers {
    poles_standing(towers) <= stock and @pavement.allows(towers) and every section in @sections {
      if stretch.has(section.column) { has_platform_for(towers, section, @reach) }
    }
  }
}

pub spec fn Access.fits_by_column(self, stock: Size) -> Bool {
  every column: Size { @fits(Stretch { left: column, right: column }, stock) }
}

// This column takes that many poles by itself. None takes more, and those to its left take fewer.
pub spec fn Access.is_costliest(self, column: Int, poles: Int) -> Bool {
  column >= 0 and every each: Size {
    every stock: Size {
      fits = @fits(Stretch { left: each, right: each }, stock)
      (if stock >= poles { fits })
        and (if each < column and stock == poles - 1 { fits })
        and (if each == column and stock < poles { not fits })
    }
  }
}

pub spec fn Access.is_part_of(self, whole: Access, stretch: Stretch) -> Bool {
  (every cell: Cell {
    @sections.has(cell) == (whole.sections.has(cell) and stretch.has(cell.column))
  })
    and @reach == whole.reach
    and @pavement == whole.pavement
    and every stock: Size {
      (poles_standing(@bays) <= stock) == whole.fits(stretch, stock)
    }
}

// The sections in some of the columns, with the bays that they'd need by themselves.
pub fn Access.within(self, stretch: Stretch) -> Access {
  claim result.is_part_of(self, stretch)

  Access.new(@pavement, @sections.filter(section => stretch.has(section.column)), @reach)
}

// Finds the nearest bay from which a section can be worked on.
pub fn platform_for(towers: Towers, section: Cell, reach: Size) -> Cell? {
  require section.column < towers.heights.size
  claim (result is not none) == has_platform_for(towers, section, reach)

  for distance in 0..min(reach + 1, towers.heights.size) {
    left = section.column - distance
    right = section.column + distance
    if towers.height(left) > section.level { return Cell { ..section, column: left } }
    if towers.height(right) > section.level { return Cell { ..section, column: right } }
  }

  none
}
