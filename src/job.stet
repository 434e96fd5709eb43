// A job as the builder gives it, and the checks that it can be done at all.
import colors { Color }
import time { Date }
import ./access { Access, reaches_all }
import ./counts { Days }
import ./dependency { dependency_order }
import ./pavement { Pavement }
import ./problem { Problem }
import ./scaffold { Towers, poles_per_lone_bay, poles_standing }

pub data Job {
  name: Text,
  days: Days,
  access: Frozen<Access>,  // This is for the whole job at once.
  after: List<Size>,       // These are the positions of the jobs that come first.
  sweep: Size?,            // This is a position in the file's `sweeps`.
  not_before: Date,
  paint: Color?,
  trim: Color?,
}

// The job has something to work on, and fits the stock: at once, or in a sweep a column at a time.
pub spec fn Job.can_be_staged(self, pavement: Pavement, stock: Size) -> Bool {
  not @access.sections.is_empty()
    and @access.pavement == pavement
    and if @sweep is none {
      poles_standing(@access.bays) <= stock
    } else {
      @access.fits_by_column(stock)
    }
}

pub fn Job.check_fits(self, stock: Size) {
  claim succeeds == any towers: Towers {
    reaches_all(towers, @access.sections, @access.reach)
      and @access.pavement.allows(towers)
      and poles_standing(towers) <= stock
  }

  needed = @access.bays.poles()
  if needed > stock { fail Problem.too_few_poles(@name, needed, stock) }
}

// A column by itself takes one tower, so the costliest has the section that's first from the top
// left.
pub fn Job.check_columns_fit(self, stock: Size) {
  claim succeeds == @access.fits_by_column(stock)
  claim if fails Problem(problem) {
    problem is :costly_column(name, column, needed, had)
      and name == @name
      and had == stock
      and needed > stock
      and @access.is_costliest(column - 1, needed)
  }

  top = @access.sections[0]
  proof @access.top_left_is_costliest()
  needed = poles_per_lone_bay * (top.level + 1)
  if needed > stock {
    fail Problem.costly_column(@name, top.column + 1, needed, stock)
  }
}

pub fn check_no_circle(jobs: [Job]) {
  claim if fails Problem(problem) { problem is :circular(_) }

  _ = dependency_order(jobs.map(job => job.after)) catch cycle {
    fail Problem.circular(cycle.nodes.map(at => jobs[at].name))
  }
}
