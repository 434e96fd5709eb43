import ./helpers { site_file }
import ./site

fn two_visits() -> Plan {
  jobs = [
    `"name": "Point", "days": 2, "columns": [1, 2]`,
    `"name": "Paint", "days": 1, "columns": [2, 2], "not_before": "2027-03-15"`,
  ]
  Plan.new(site.parse(site_file(jobs, [".##", "###"], poles: 20)))
}

test "the notice counts weekends under poles, but not the gap between two visits" {
  expect notice(two_visits()) == """
    1 Test Lane
    Scaffolding stands for 9 days: Mon 1 Mar 2027 to Thu 4 Mar 2027, and Fri 12 Mar 2027 to Tue 16 Mar 2027.
    It's largest on Mon 1 Mar 2027, with 3 bays and 19 of the 20 poles.

    Job      Work  When
    Point  2 days  Tue 2 Mar 2027 to Wed 3 Mar 2027
    Paint   1 day  Mon 15 Mar 2027

    Column  Wrapped  When
         1   4 days  Mon 1 Mar 2027 to Thu 4 Mar 2027
         2   9 days  Mon 1 Mar 2027 to Thu 4 Mar 2027, and Fri 12 Mar 2027 to Tue 16 Mar 2027
         3   0 days  never

    """
}

test "a name can't send commands to the terminal" {
  source = site_file([`"name": "Test", "days": 1`]).replace("Test", `\u001b[2J`)
  expect not notice(Plan.new(site.parse(source))).has(27)
}
