import ./helpers { site_file, sweeps }
import ./site as sites

// Names each stage by its job and its one column, and follows it with those that it waits for.
fn waits(jobs: [Str], entries: [Str]) -> Text {
  site = sites.parse(site_file(jobs, ["###"], 7, more: sweeps(entries)))
  names = site.stages.map(stage => {
    "{site.jobs[stage.job].name}{stage.access.sections[0].column + 1}"
  })

  List
    .filled_by(names.size, id => {
      names[id] + site.stages[id].after.sorted().map(first => "<{names[first]}").join("")
    })
    .join(" ")
}

const a = `"name": "a", "days": 3`
const b = `"name": "b", "days": 3, "after": ["a"]`
const c = `"name": "c", "days": 3, "after": ["b"]`
const only_left = `, "columns": [1, 1]`
const only_right = `, "columns": [3, 3]`

test "a stage waits for the one before it, and for the same stage of a job that comes first" {
  expect waits([a, b, c], [`"jobs": ["c", "a", "b"]`])
    == "a1 a2<a1 a3<a2 b1<a1 b2<a2<b1 b3<a3<b2 c1<b1 c2<b2<c1 c3<b3<c2"
  expect waits([b, a], [`"jobs": ["a", "b"], "from": "right"`])
    == "b3<a3 b2<b3<a2 b1<b2<a1 a3 a2<a3 a1<a2"
}

test "a job that skips a stage still passes on the order of those before it" {
  all = `"jobs": ["a", "b", "c"]`
  expect waits([a, b + only_left, c], [all]) == "a1 a2<a1 a3<a2 b1<a1 c1<b1 c2<a2<b1<c1 c3<a3<b1<c2"
  expect waits([a, b + only_right, c], [all]) == "a1 a2<a1 a3<a2 b3<a3 c1<a1 c2<a2<c1 c3<b3<c2"
}

test "a job in another sweep, or in none, waits for the whole of every job that comes first" {
  first_two = `"jobs": ["a", "b"]`
  expect waits([a, b + only_left, c + only_left], [first_two]) == "a1 a2<a1 a3<a2 b1<a1 c1<a3<b1"
  expect waits([a, b + only_left, c], [first_two, `"jobs": ["c"]`])
    .ends_with("c1<a3<b1 c2<a3<b1<c1 c3<a3<b1<c2")
}

test "a job outside a sweep that comes between two of its jobs keeps them wholly apart" {
  expect waits([a, b + only_right, c], [`"jobs": ["a", "c"]`])
    == "a1 a2<a1 a3<a2 b3<a3 c1<b3 c2<b3<c1 c3<b3<c2"
}
