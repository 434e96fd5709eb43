import ../helpers { keep_clear, plan_of, site_file }
import ../samples { SampleSite }

test "each frame gives its own date, and the date that the last pole comes down" (
  sample: SampleSite,
) {
  plan = Plan.new(sample.site())
  scene = Scene.new(plan)
  for at in 0..plan.days.size {
    date = sample.date(at)
    frame = layers.still(scene.foreground, at).xml()
    expect frame.contains(">{long_date(date)}<")
      and frame.contains("Day {at + 1} of {plan.days.size}<")
    expect frame.contains("No work today") == not sample.is_worked(date)
  }

  last = plan.days.last_where(day => not day.morning.towers.is_bare()) else panic("a bay stood")
  expect scene.still(0).contains(">The last pole comes down on {long_date(last.date)}<")
}

test "a viewer that can't animate gets a day with the most bays" (sample: SampleSite) {
  plan = Plan.new(sample.site())
  bays = plan.days.map(day => day.evening.towers.heights.sum())
  expect bays[Scene.new(plan).poster] == bays.max()
}

test "the road numbers the columns as the notice does" {
  expect column_numbers(2, 100.0, 40.0)
    .xml()
    .contains("><text x='120' y='655'>1</text><text x='160' y='655'>2</text></g>")
}

fn shopfront(more: Str) -> Scene {
  source = site_file([`"name": "Paint", "days": 2, "reach": 1`], ["SDSS."], more: more)
  Scene.new(plan_of(source))
}

// Five columns of 102.4 are centered on the plot, and so begin at 254.
test "the film and every still hatch the pavement in front of each doorway" {
  scene = shopfront(keep_clear([5, 2, 5]))
  patches = ["356.4", "663.6"].map(x => "<rect x='{x}' y='610' width='102.4' height='26'/>")
  marks = "<g fill='url(#hatching)' stroke='#ffd21f'>{patches.join("")}</g>"
  for picture in List.filled_by(scene.day_count, day => scene.still(day)) + [scene.time_lapse()] {
    expect picture.contains("translate(254 610) scale(1.6)")
    expect picture.count(marks) == 1 and picture.count("<pattern id='hatching'") == 1

    // Nothing before the marks is timed, so they're on view throughout.
    expect not picture.cut_text(marks).0.contains("<animate")
  }
}

test "a film with no doorways has no trace of the hatching" {
  film = shopfront(each("", keep_clear([]))).time_lapse()
  expect not film.contains("hatching") and film.contains("<use href='#street'/>\n<g")
}
