# Reviews

The owner has decided all eight cases below. The program has changed for 1, 3 and 8. The rest stay as
they are, and README.md describes them.

## 8 January 2027, at 10ea401

**No bug found.**

Tried, on the built program:
- 20,000 random sites with doorways, sweeps, dates and days off, against a separate brute-force
  model. It checked the refusals, layouts and their ties, stages, shares of days and order of work,
  and replayed each diary. All agreed, and no bay was raised in vain.
- 40,000 more with long jobs, looking for bays that stand unused and jobs that wait for nothing.
- Wrong and extreme values for `keep_clear` and the other numbers, odd names and colors, the years 0
  and 9999, both sides of the 3,650-day limit, and a file that's cut short, doubled or not UTF-8.
- Saving through links, over the site file, to a full disk, and two runs into one folder of stills.
- Up to 9,000 stages, 3,000 jobs, 3,000 columns and 2,000 floors. The slowest took 3 seconds.
- A frame of a film with doorways in Chromium, which also opens one of 481 days in 2 seconds.

### For the owner to decide

README.md or NOTES.md allows each of these, but a user could be hurt by it. Where a site is given in
part, add `"name": "x", "start": "2027-03-01"`.

1. **A finished house stays wrapped for weeks after a sweep has moved on.** Take
   examples/long-terrace.json with `"bays_per_day": 3` and a sweep of `"width": 4`. Work on columns 1
   to 4 ends on 17 March, but their ground-floor bays stand until 4 to 13 May. The crew raises before
   it clears away, and takes poles from the highest spare bay anywhere, so the bays at street level
   go last. Should it clear a finished column to the ground first?

2. **One doorway refuses any job above it that has the default reach.** This gets "'Roof' can't
   reach column 2". It's the first open question in NOTES.md.

       "poles": 100, "bays_per_day": 4, "front": ["^^^", "W#W", "SDS"], "keep_clear": [2],
       "jobs": [{"name": "Roof", "days": 2, "floors": [3, 3]}]

3. **More poles can turn a plan into a refusal.** This is planned with 14 poles or 22. With 17, 19 or
   21 it gets "'Sign' has 2 stages, but only 1 day", as the cut then falls between columns 3 and 4.
   Should a sweep be cut another way before it's refused, or the message suggest a `width`?

       "poles": 17, "bays_per_day": 4, "front": ["########"], "sweeps": [{"jobs": ["Wall", "Sign"]}],
       "jobs": [{"name": "Wall", "days": 8}, {"name": "Sign", "days": 1, "columns": [3, 4]}]

4. **A small job's bay can rise weeks early, ahead of a large job's.** Sign's one bay goes up on 4
   May for work on 1 June, since the job that starts sooner gets its poles first. Raising it on 31
   May would delay nothing, and wrap column 1 for 3 days in place of 30. Is that "just in time"?

       "poles": 400, "bays_per_day": 2,
       "front": ["############", "############", "############", "############"],
       "jobs": [{"name": "Sign", "days": 1, "columns": [1, 1], "floors": [1, 1], "not_before": "2027-06-01"},
                {"name": "Wall", "days": 5, "columns": [3, 12], "not_before": "2027-06-02"}]

5. **A job that's overtaken leaves a part-built tower standing.** C gets a head start on 21 May, and
   B then goes ahead on some of its bays. Column 8 has two unused bays until C runs on 30 July.
   Should they come down in the meantime?

       "poles": 75, "bays_per_day": 8, "front": ["########", "##.###.#", "########"],
       "jobs": [{"name": "A", "days": 60, "columns": [3, 4]},
                {"name": "B", "days": 60, "reach": 1, "columns": [1, 5], "after": ["A"]},
                {"name": "C", "days": 5, "reach": 1}],
       "sweeps": [{"jobs": ["A", "B"], "width": 4}]

## 8 January 2027, a second look, at f6a138c

**No bug found.**

Tried on the built program, where the first review didn't look:
- 5,000 random sites without `keep_clear`, and again with an empty one, against a build from before
  that ticket (ca4c108). The notices, diaries, films and refusals are the same, byte for byte.
- 21,000 plans with repeated and implied `after`s, reordered lists, and the same working days on
  another calendar. None changed. More poles or a faster crew made 8 of them longer, by 14% at most.
- 45,000 more, looking for late starts with poles to spare, and for bays struck and raised again
  the next day. Both are rare: a job started one day late at worst.
- Playing the film in Chromium: the day on view in every frame of 66 days, the pause and the loop,
  and in sample frames of up to 3,302 days. That one is 6 MB, and takes 9 seconds to open.
- 31 spellings of colors, of which those accepted match Chromium's, and names with markup, line
  breaks, emoji and right-to-left text. Repeated fields, a byte-order mark and other forms of date.
- A site from a pipe, the film into a pipe, an appended log or a hard link to the site file, piping
  the program into itself, a closed or full standard output, and other time zones.

### For the owner to decide

README.md or NOTES.md allows these too. Add `"name": "x", "start": "2027-03-01"` to each site.

6. **A scaffold goes up on the eve of a shutdown, and stands unused right through it.** "Just in
   time" counts working days. This rises on 17 December for work on 3 January, and wraps the front
   for 20 days. Raising it on 3 January would wrap it for 4, and finish one day later. Should the
   crew wait out a long break?

       "poles": 40, "bays_per_day": 6, "front": ["###", "###"],
       "days_off": ["2027-12-20", "2027-12-21", "2027-12-22", "2027-12-23", "2027-12-24",
                    "2027-12-27", "2027-12-28", "2027-12-29", "2027-12-30", "2027-12-31"],
       "jobs": [{"name": "Paint", "days": 2, "not_before": "2028-01-03"}]

7. **A one-day job can hold a large one back, though the crew was idle for months.** The two don't
   fit the stock together, so nothing rises for Wall until Sign's bay is up, and Wall starts on 14
   June. Seven of its eight bays fit beside Sign's, and with those raised in May it could start on 4
   June. The front would be wrapped a little longer. Which matters more?

       "poles": 45, "bays_per_day": 1, "front": ["#####", "#####"],
       "jobs": [{"name": "Sign", "days": 1, "columns": [1, 1], "floors": [1, 1], "not_before": "2027-06-01"},
                {"name": "Wall", "days": 5, "columns": [2, 5], "not_before": "2027-06-02"}]

8. **The notice's poles aren't always the most that are used.** The largest day goes by bays. This
   says "8 bays and 42 of the 60 poles", but the chimney's tower takes 49. A builder who lends out
   the other 18 would be short. Should the notice give the most poles as well?

       "poles": 60, "bays_per_day": 9,
       "front": ["C.......", "#.......", "#.......", "#.......", "#.......", "#.......", "########"],
       "jobs": [{"name": "Stack", "days": 2, "only": ["chimney"]},
                {"name": "Wall", "days": 2, "floors": [1, 1], "not_before": "2027-04-01"}]
