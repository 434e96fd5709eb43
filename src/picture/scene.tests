import ../helpers { SampleSite }

test "each frame gives its own date, and the date that the last pole comes down" (
  sample: SampleSite,
) {
  plan = Plan.new(sample.site())
  scene = Scene.new(plan)
  for at in 0..plan.days.size {
    date = sample.date(at)
    frame = layers.still(scene.foreground, at).xml()
    expect frame.contains(">{long_date(date)}<")
      and frame.contains("Day {at + 1} of {plan.days.size}<")
    expect frame.contains("No work today") == not sample.is_worked(date)
  }

  last = plan.days.last_where(day => not day.morning.towers.is_bare()) else panic("a bay stood")
  expect scene.still(0).contains(">The last pole comes down on {long_date(last.date)}<")
}

test "a viewer that can't animate gets a day with the most bays" (sample: SampleSite) {
  plan = Plan.new(sample.site())
  bays = plan.days.map(day => day.evening.towers.heights.sum())
  expect bays[Scene.new(plan).poster] == bays.max()
}

test "the road numbers the columns as the notice does" {
  expect column_numbers(2, 100.0, 40.0)
    .xml()
    .contains("><text x='120' y='655'>1</text><text x='160' y='655'>2</text></g>")
}
