import ./helpers { march, site_file }

fn bays_for(members: Str) -> List<Size> {
  parse(site_file([`"name": "a", "days": 1` + members])).jobs[0].access.bays.heights
}

fn refusal(source: Str) -> Text {
  _ = parse(source) catch e { return "{e}" }
  "accepted"
}

test "a job covers the whole front unless it's narrowed" {
  expect bays_for("") == [3, 3, 3, 2]
  expect bays_for(`, "columns": [2, 3]`) == [0, 3, 3, 0]
  expect bays_for(`, "floors": [3, 3]`) == [3, 3, 3, 0]
  expect bays_for(`, "floors": [3, 3], "reach": 1`) == [0, 3, 0, 0]
  expect bays_for(`, "only": ["door", "shop"]`) == [1, 0, 1, 0]
}

test "a job may come after one that's listed later" {
  site = parse(site_file([
    `"name": "a", "days": 1, "after": ["b"]`,
    `"name": "b", "days": 2, "not_before": "2027-03-09"`,
  ]))
  expect site.order == [1, 0] and site.jobs[0].after == [1]
  expect site.jobs.map(job => job.not_before) == [march(1), march(9)]
}

test "jobs that can't be done are refused by name" {
  a = `"name": "a", "days": 1`
  expect refusal(site_file([])) == "there are no jobs"
  expect refusal(site_file([a, a])) == "two jobs are named 'a'"
  expect refusal(site_file([a + `, "after": ["z"]`]))
    == "'a' comes after 'z', but there's no such job"
  expect refusal(site_file([a + `, "after": ["a"]`])) == "jobs wait in a circle: 'a' after 'a'"
  expect refusal(site_file([a + `, "after": ["b"]`, `"name": "b", "days": 1, "after": ["a"]`]))
    == "jobs wait in a circle: 'a' after 'b' after 'a'"
  expect refusal(site_file([a + `, "columns": [1, 5]`])) == "'a' goes past the edge of the front"
  expect refusal(site_file([a + `, "floors": [4, 4]`])) == "'a' goes past the edge of the front"
  expect refusal(site_file([a + `, "only": ["chimney"]`])) == "'a' has no wall sections to work on"
  expect refusal(site_file([a], front: [])) == "'a' has no wall sections to work on"
}

test "a job may use the very last pole" {
  a = `"name": "a", "days": 1`
  expect refusal(site_file([a], front: ["##"], poles: 12)) == "accepted"
  expect refusal(site_file([a], front: ["##"], poles: 11))
    == "'a' needs 12 poles at once, but the stock is 11: split it, or add poles"
}

test "a wrong value is refused by its place in the file" {
  a = `"name": "a", "days": 1`
  expect refusal(site_file([`"name": "a", "days": 0`])) == `"jobs[0].days": must be 1 to 3652425`
  expect refusal(site_file([a + `, "floors": [2, 1]`]))
    == `"jobs[0].floors": must be [first, last], counting from 1`
  expect refusal(site_file([a], more: `"week": [],`)) == `"week": must have a working day`
  expect refusal(site_file([a], bays_per_day: 0)) == `"bays_per_day": must be at least 1`
  expect refusal(site_file([a + `, "afer": []`])).contains("afer")
}
