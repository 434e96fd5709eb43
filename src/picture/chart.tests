import ../helpers { site_file }
import ../site

test "a job's bar breaks for the weekend, and the cursor moves a day at a time" {
  // The job runs from Tuesday to the next Tuesday, in works of ten days that are each 94 wide.
  plan = Plan.new(site.parse(site_file([`"name": "a", "days": 6`], ["#"])))
  expect job_row(plan, 0)
    .xml()
    .contains("<path d='M324 101H700v16H324z'/><path d='M888 101H1076v16H888z'/>")
  expect Chart.new(plan).cursor[9].drawing.xml().contains("M1076 37H1170")
}
