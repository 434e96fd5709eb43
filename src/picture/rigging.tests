import ../helpers { plan_of, site_file, sweeps }
import ../samples { SampleSite }

test "each frame has just the bays that stand, and every worker is on one" (sample: SampleSite) {
  plan = Plan.new(sample.site())
  drawn = draw(plan)
  for at, day in plan.days {
    frame = drawn.filter(layer => layer.shown.has(at)).map(layer => layer.drawing.xml()).join("")
    standing = day.evening.towers.bays_not_in(plan.days[0].morning.towers)
    expect frame.count("#bay'") == standing.size
    expect standing.all(bay => frame.contains(sprite(:bay, bay).text()))

    on_platforms = standing.sum(bay => frame.count(sprite(:worker, bay).text()))
    expect frame.count("#worker'") == on_platforms
    expect day.working.size <= on_platforms <= 2 * day.working.size
  }
}

test "each frame marks the day's moves, and dresses workers in their job's color" (
  sample: SampleSite,
) {
  plan = Plan.new(sample.site())
  drawn = draw(plan)
  for at, day in plan.days {
    frame = layers.still(drawn, at).xml()
    for (mark, bays) in [(Sprite.raised, day.raised()), (Sprite.struck, day.struck())] {
      expect frame.count("#{mark}'") == bays.size
      expect bays.all(bay => frame.contains(sprite(mark, bay).text()))
    }

    for id in day.working {
      expect frame.contains("<g fill='{job_color(plan.site.stages[id].job)}'><use href='#worker'")
    }
  }
}

test "workers keep to the stage in hand, and to their job's color" {
  swept = sweeps([`"jobs": ["a"], "from": "right", "width": 2`])
  plan = plan_of(site_file([`"name": "a", "days": 2`], ["####"], more: swept))
  drawn = draw(plan)
  for (day, columns) in [(1, [2, 3]), (2, [0, 1])] {
    frame = layers.still(drawn, day).xml()
    workers = columns.map(column => sprite(:worker, Cell { column, level: 0 }).xml()).join("")
    expect frame.count("#worker'") == 2 and frame.contains("<g fill='{job_color(0)}'>{workers}</g>")
  }
}
