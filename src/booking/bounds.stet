// Why no count overflows while stages are booked. These bounds are only for the proofs, and no site
// is refused for them.
import ../counts { days_in_calendar }
import ../dependency { max_stages }
import ../progress { Progress, fits }
import ../scaffold { Towers }
import ../site { Site }

// The booked bays take no more than the stock, apart from those of a head start, which may take it
// again.
pub spec fn is_countable(site: Site, towers: Towers) -> Bool {
  towers.heights.sum() <= 2 * site.stock
}

// Each tower is one that some of these stages need.
pub spec fn is_made_of(site: Site, ids: [Size], towers: Towers) -> Bool {
  towers.heights.size == site.front.width and every column, height in towers.heights {
    height == 0 or any id in ids {
      id < site.stages.size and site.stages[id].access.bays.heights.get(column) == height
    }
  }
}

pub proof fn booked_bays_are_countable(
  site: Site,
  progress: Progress,
  standing: Towers,
  towers: Towers,
) {
  require progress.can_go_on(site, standing),
    fits(site, standing),
    is_made_of(site, progress.booked, towers)
  claim is_countable(site, towers)

  prove every other: Towers {
    if fits(site, other) and every id in progress.booked {
      standing.includes(site.stages[id].access.bays) or other.includes(site.stages[id].access.bays)
    } {
      is_countable(site, towers)
    }
  } by {
    scaffold.poles_go_with_bays(standing)
    scaffold.poles_go_with_bays(other)
    prove every column, height in towers.heights {
      height <= standing.heights[column] + other.heights[column]
    }

    prove every end in 0..site.front.width + 1 {
      towers.heights[..end].sum() <= standing.heights[..end].sum() + other.heights[..end].sum()
    }
  }
}

pub spec fn are_within(site: Site, days: [Int], limit: Int) -> Bool {
  days.size == site.stages.size and every count in days { 0 <= count <= limit }
}

// A wait begins as no more than the days to raise two stocks of bays, one a day. A stock is a Size.
pub spec fn limit_to_raise() -> Int { 2 * (1 << 56) }

// Three passes then go through the stages. Each stage that a pass has `done` can put the rest back
// by its own days, so each pass begins at the limit that the one before could reach.
pub spec fn limit_in_forecast(done: Int) -> Int { limit_to_raise() + done * days_in_calendar }

pub spec fn limit_in_queue(done: Int) -> Int {
  limit_in_forecast(max_stages) + done * days_in_calendar
}

pub spec fn limit_for_poles(done: Int) -> Int { limit_of_hold() + done * days_in_calendar }

// A booked stage holds its poles through its wait, and then through its own days.
pub spec fn limit_of_hold() -> Int { limit_in_queue(max_stages) + days_in_calendar }
