// What the forecast and the queue keep true while the planner decides.
part of booking

// Stages that are set to run need no poles, and wait for no stage, so they can't get the works
// stuck.
proof fn set_stages_can_go_ahead(site: Site, before: Progress, after: Progress, standing: Towers) {
  require before.can_go_on(site, standing), fits(site, standing)
  require after.days_left == before.days_left, every id in before.booked { after.booked.has(id) }
  require every id in after.booked {
    before.booked.has(id) or (is_set(site, after, standing, id) and after.days_left[id] > 0)
  }

  claim after.can_go_on(site, standing)
}

spec fn Hold.is_in_bounds(self, site: Site) -> Bool {
  @bays.heights.size == site.front.width
    and is_countable(site, @bays)
    and 0 <= @days <= limit_of_hold()
}
