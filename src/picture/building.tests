import ../helpers { plan_of, site_file, sweeps }
import ../samples { SampleSite }

test "sections are repaired from the top down, and keep their paint through a later job" {
  jobs = [
    `"name": "wash", "days": 1, "after": ["paint"]`,
    `"name": "paint", "days": 2, "paint": "#112233"`,
  ]
  drawn = draw(plan_of(site_file(jobs, ["W", "D"])))
  for day, repaired in [0, 1, 2, 2, 2] {
    shown = drawn.filter(layer => layer.shown.has(day)).map(layer => layer.drawing.xml())
    expect shown.size == 2
    for at, section in shown {
      expect section.contains("#112233") == (at < repaired)
      expect section.contains("#damage") == (at >= repaired)
    }
  }
}

test "the woodwork takes a job's trim, and keeps it through a later job" {
  jobs = [
    `"name": "frames", "days": 1, "paint": "#112233", "trim": "#445566"`,
    `"name": "walls", "days": 1, "paint": "#778899", "after": ["frames"]`,
  ]
  drawn = draw(plan_of(site_file(jobs, ["W"])))
  expect not layers.still(drawn, 0).xml().contains("#445566")
  for (day, paint) in [(1, "#112233"), (2, "#778899")] {
    frame = layers.still(drawn, day).xml()
    expect frame.contains("'#block' fill='{paint}'") and frame.contains("'#window' fill='#445566'")
  }
}

test "repairs keep to the stage in hand, from its top left" {
  swept = sweeps([`"jobs": ["paint"], "from": "right", "width": 2`])
  source = site_file([`"name": "paint", "days": 3, "paint": "#112233"`], ["###"], more: swept)
  drawn = draw(plan_of(source))
  for day, painted in [
    [false, false, false],
    [false, true, false],
    [false, true, true],
    [true, true, true],
  ] {
    shown = drawn.filter(layer => layer.shown.has(day))
    expect shown.map(layer => layer.drawing.xml().contains("#112233")) == painted
  }
}

test "each frame has every section once, where the site file draws it" (sample: SampleSite) {
  plan = Plan.new(sample.site())
  drawn = draw(plan)
  sections = sample.sections()
  for day in 0..plan.days.size {
    shown = drawn.filter(layer => layer.shown.has(day)).map(layer => layer.drawing.xml())
    expect shown.size == sections.size
    for at, section in sections {
      expect shown[at].contains("translate({(section.column - 1) * 64} {section.floor * -72})")
      expect shown[at].contains("href='#{section.symbol}'")
    }
  }
}
