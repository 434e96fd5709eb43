import ../helpers { SampleSite }

test "each frame has just the bays that stand, and every worker is on one" (sample: SampleSite) {
  plan = Plan.new(sample.site())
  drawn = draw(plan)
  for at, day in plan.days {
    frame = drawn.filter(layer => layer.shown.has(at)).map(layer => layer.drawing.xml()).join("")
    standing = day.evening.towers.bays_not_in(plan.days[0].morning.towers)
    expect frame.count("#bay'") == standing.size
    expect standing.all(bay => frame.contains(sprite(:bay, bay).text()))

    on_platforms = standing.sum(bay => frame.count(sprite(:worker, bay).text()))
    expect frame.count("#worker'") == on_platforms
    expect day.working.size <= on_platforms <= 2 * day.working.size
  }
}

test "each frame marks the day's moves, and dresses workers in their job's color" (
  sample: SampleSite,
) {
  plan = Plan.new(sample.site())
  drawn = draw(plan)
  for at, day in plan.days {
    frame = layers.still(drawn, at).xml()
    for (mark, bays) in [(Sprite.raised, day.raised()), (Sprite.struck, day.struck())] {
      expect frame.count("#{mark}'") == bays.size
      expect bays.all(bay => frame.contains(sprite(mark, bay).text()))
    }

    for id in day.working {
      expect frame.contains("<g fill='{job_color(plan.site.stages[id].job)}'><use href='#worker'")
    }
  }
}
