import ../helpers { every_day, site_file }
import ../stories { left, right, story, two_floors }

test "a job that's short of poles gets a head start with those in the yard" {
  expect two_floors([left, right], poles: 21) == "200 200a 201a 102 002b 000"
}

// The yard has poles for one of b's two bays, which take two days to raise. It waits for a and the
// rest of the jobs, which are given without their column, as they're all on the left.
fn head_start(rest: [Str]) -> Text {
  others = rest.map(job => job + `, "columns": [1, 1]`)
  jobs = [`"name": "a", "days": 3, "columns": [1, 1]`, right] + others.map(job => job[..])
  two_floors(jobs, poles: 21, bays_per_day: 1)
}

test "a head start is timed from the end of a chain that carries on with the bays" {
  second = `"name": "c", "days": 1, "after": ["a"]`
  expect head_start([]) == "100 200 200a 201a 201a 101 102 002b 001 000"
  expect head_start([second]) == "100 200 200a 200a 201a 201c 101 102 002b 001 000"
  expect head_start([`"name": "d", "days": 2, "after": ["c"]`, second])
    == "100 200 200a 200a 200a 200c 201d 201d 101 102 002b 001 000"
}

test "the next house isn't wrapped until the last day of work on the first" {
  paint = `"name": "c", "days": 3, "columns": [1, 1], "after": ["a"]`
  expect two_floors([left, paint, right], poles: 21, more: "")
    == "200 200a 200a 200c 200c 200 200 201c 102 002b 000"
}

test "a head start allows for a job whose date comes just as the bays are free, but no later" {
  expect head_start([`"name": "c", "days": 2, "not_before": "2027-03-06"`])
    == "100 200 200a 200a 200a 201c 201c 101 102 002b 001 000"
  expect head_start([`"name": "c", "days": 2, "not_before": "2027-03-07"`])
    == "100 200 200a 201a 201a 101 102 102b 101 201 200c 200c 100 000"
}

test "a head start doesn't wait for a job that comes after one which won't carry on" {
  jobs = [
    `"name": "a", "days": 7, "columns": [1, 1]`,
    right,
    `"name": "c", "days": 5, "columns": [1, 1], "after": ["b"]`,
  ]
  expect two_floors(jobs, poles: 21, bays_per_day: 1)
    .starts_with("100 200 200a 200a 200a 200a 200a 201a 201a 101 102 102b")
}

test "a head start doesn't wait for a job whose bays will have been idle" {
  low = `"name": "c", "days": 1, "floors": [1, 1], "after": ["a"]`
  expect head_start([low, `"name": "d", "days": 5, "after": ["c"]`])
    == "100 200 200a 200a 201a 101c 102 102b 101 201 200d 200d 200d 200d 200d 100 000"
}

test "a head start allows for a job that carries on with the bays of two others" {
  jobs = [
    `"name": "a", "days": 3, "columns": [1, 1]`,
    `"name": "b", "days": 3, "columns": [2, 2]`,
    `"name": "c", "days": 2, "columns": [1, 2], "after": ["a", "b"]`,
    `"name": "d", "days": 1, "columns": [4, 5]`,
  ]
  expect story(site_file(jobs, ["#####"], 19, 2, every_day))
    == "11000 11000ab 11000ab 11000ab 11000c 11010c 01011 00011d 00000"
}
