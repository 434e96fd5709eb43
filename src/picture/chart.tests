import ../helpers { plan_of, site_file, sweeps }
import ./yard

test "a job's bar breaks for the weekend, and the cursor moves a day at a time" {
  // The job runs from Tuesday to the next Tuesday, in works of ten days that are each 94 wide.
  plan = plan_of(site_file([`"name": "a", "days": 6`], ["#"]))
  expect job_row(plan, 0)
    .xml()
    .contains("<path d='M324 101H700v16H324z'/><path d='M888 101H1076v16H888z'/>")
  expect Chart.new(plan).cursor[9].drawing.xml().contains("M1076 37H1170")
}

test "a job in stages keeps one row and one color, and its bar breaks where it pauses" {
  // Its stages run on the second and fifth of eight days, which are each 117.5 wide.
  jobs = [`"name": "a", "days": 2`, `"name": "b", "days": 1, "columns": [2, 2]`]
  plan = plan_of(site_file(jobs, ["##"], 7, 1, sweeps([`"jobs": ["a"]`])))
  expect Chart.new(plan).height == jobs_top + 2 * row_height + 18
  expect job_row(plan, 0)
    .xml()
    .contains(
      "<g fill='{job_color(0)}'><path d='M347.5 108H817.5v2H347.5z'/>"
        + "<path d='M347.5 101H465v16H347.5z'/><path d='M700 101H817.5v16H700z'/></g>"
    )
}

test "the chart and the rack show the poles at the end of each day" {
  // Two bays go up a day apart, and come down again. They take all 14 poles, and a day is 188 wide.
  plan = plan_of(site_file([`"name": "a", "days": 1`], ["#", "#"], 14, 1))
  expect pole_graph(plan).xml().contains("d='M230 88H230V64H418V40H794V64H982V88z'")
  for day, in_yard in [7, 0, 0, 7, 14] {
    expect yard.draw(plan, day).xml().contains("y='590' width='{in_yard * 10}' height='10'")
  }
}
