# Reviews

## 8 January 2027, at 10ea401

**No bug found.**

Tried, on the built program:
- 20,000 random sites with doorways, sweeps, dates and days off, against a separate brute-force
  model. It checked the refusals, layouts and their ties, stages, shares of days and order of work,
  and replayed each diary. All agreed, and no bay was raised in vain.
- 40,000 more with long jobs, looking for bays that stand unused and jobs that wait for nothing.
- Wrong and extreme values for `keep_clear` and the other numbers, odd names and colors, the years 0
  and 9999, both sides of the 3,650-day limit, and a file that's cut short, doubled or not UTF-8.
- Saving through links, over the site file, to a full disk, and two runs into one folder of stills.
- Up to 9,000 stages, 3,000 jobs, 3,000 columns and 2,000 floors. The slowest took 3 seconds.
- A frame of a film with doorways in Chromium, which also opens one of 481 days in 2 seconds.

### For the owner to decide

README.md or NOTES.md allows each of these, but a user could be hurt by it. Where a site is given in
part, add `"name": "x", "start": "2027-03-01"`.

1. **A finished house stays wrapped for weeks after a sweep has moved on.** Take
   examples/long-terrace.json with `"bays_per_day": 3` and a sweep of `"width": 4`. Work on columns 1
   to 4 ends on 17 March, but their ground-floor bays stand until 4 to 13 May. The crew raises before
   it clears away, and takes poles from the highest spare bay anywhere, so the bays at street level
   go last. Should it clear a finished column to the ground first?

2. **One doorway refuses any job above it that has the default reach.** This gets "'Roof' can't
   reach column 2". It's the first open question in NOTES.md.

       "poles": 100, "bays_per_day": 4, "front": ["^^^", "W#W", "SDS"], "keep_clear": [2],
       "jobs": [{"name": "Roof", "days": 2, "floors": [3, 3]}]

3. **More poles can turn a plan into a refusal.** This is planned with 14 poles or 22. With 17, 19 or
   21 it gets "'Sign' has 2 stages, but only 1 day", as the cut then falls between columns 3 and 4.
   Should a sweep be cut another way before it's refused, or the message suggest a `width`?

       "poles": 17, "bays_per_day": 4, "front": ["########"], "sweeps": [{"jobs": ["Wall", "Sign"]}],
       "jobs": [{"name": "Wall", "days": 8}, {"name": "Sign", "days": 1, "columns": [3, 4]}]

4. **A small job's bay can rise weeks early, ahead of a large job's.** Sign's one bay goes up on 4
   May for work on 1 June, since the job that starts sooner gets its poles first. Raising it on 31
   May would delay nothing, and wrap column 1 for 3 days in place of 30. Is that "just in time"?

       "poles": 400, "bays_per_day": 2,
       "front": ["############", "############", "############", "############"],
       "jobs": [{"name": "Sign", "days": 1, "columns": [1, 1], "floors": [1, 1], "not_before": "2027-06-01"},
                {"name": "Wall", "days": 5, "columns": [3, 12], "not_before": "2027-06-02"}]

5. **A job that's overtaken leaves a part-built tower standing.** C gets a head start on 21 May, and
   B then goes ahead on some of its bays. Column 8 has two unused bays until C runs on 30 July.
   Should they come down in the meantime?

       "poles": 75, "bays_per_day": 8, "front": ["########", "##.###.#", "########"],
       "jobs": [{"name": "A", "days": 60, "columns": [3, 4]},
                {"name": "B", "days": 60, "reach": 1, "columns": [1, 5], "after": ["A"]},
                {"name": "C", "days": 5, "reach": 1}],
       "sweeps": [{"jobs": ["A", "B"], "width": 4}]
