# Scaffold and building time-lapse

Tells the neighbors how long a building will be wrapped in poles. From a drawing of the front and a
list of jobs, it works out the scaffold bays, schedules a crew to raise and strike them from a
limited stock of poles, and saves an animated SVG with a frame for each day.

    stet build -o tmp/scaffold
    tmp/scaffold examples/alder-street.json

That saves time-lapse.svg, which plays in a browser, and prints a notice. It begins like this, and
goes on with the dates for each job and each column of the front:

    14 Alder Street
    Scaffolding stands for 45 days: Mon 1 Mar 2027 to Wed 14 Apr 2027.
    It's largest on Mon 22 Mar 2027, with 34 bays and 184 of the 190 poles.

The largest day goes by bays. If another day ends with more poles standing, as a lone tower's can, the
notice also gives the most poles, and the first day that ends with that many:

    The most poles standing is 49, on Mon 1 Mar 2027.

`-o` names the time-lapse, `--stills` also saves an SVG of each day in a new or empty folder, and
`--diary` also prints what the crew raises and strikes each day:

    tmp/scaffold examples/alder-street.json -o tmp/alder.svg --stills tmp/days --diary

With `-o /dev/stdout`, the time-lapse can be piped or redirected, and the notice and diary then go to
standard error.

It exits with 1 if the site can't be planned, 2 for a wrong option or an unreadable file, and 3 if
it can't write.

The works may last 3,650 calendar days at most, counting `start` as the first. Longer ones are
refused with 1, and nothing is saved. If a job's `not_before` is past that limit, the message names
the first such job and its date.

## The site file

```json
{
  "name": "Corner shop", "start": "2027-03-01", "poles": 45, "bays_per_day": 4,
  "front": [".C.",
            "^^^",
            "W#W",
            "SSD"],
  "jobs": [
    { "name": "Chimney", "days": 2, "only": ["chimney"] },
    { "name": "Paint", "days": 3, "floors": [1, 2], "after": ["Chimney"], "paint": "wheat" }
  ]
}
```

| Field of the site | Meaning |
|-|-|
| `name`, `start` | Its title, and the first day that the crew can come |
| `front` | A character for each section: `#` wall, `W` window, `D` door, `S` shop, `^` roof, `C` chimney, or `.` for open air |
| `poles` | The stock. A bay covers one section and takes 3 poles, plus 2 uprights on each side, which it shares with a bay next to it. So one bay takes 7, and two side by side take 12 |
| `bays_per_day` | How many bays the crew can move in a day, up and down together |
| `week`, `days_off` | Optional: the weekdays that are worked (`"mon"` to `"fri"` if left out), and dates that aren't |
| `keep_clear` | Optional: the columns where no bay may stand at street level, as described below |
| `sweeps` | Optional: jobs that move along the front together, as described below |

| Field of a job | Meaning |
|-|-|
| `name`, `days` | What it's called, and its working days. The rest are optional |
| `columns`, `floors` | `[first, last]`, from 1 at the left and at the ground. A job covers the whole front unless it's narrowed |
| `only` | The kinds of section that it works on, such as `["window", "door"]` |
| `reach` | How many sections to each side a platform also serves, on its own floor. It's 0 if left out |
| `after`, `not_before` | The names of the jobs that come first, and its earliest date |
| `paint`, `trim` | CSS colors that it leaves on the walls or roof, and on the woodwork |

## Keeping a doorway clear

If a shop stays open, or a fire door has to open onto the street, list its column, from 1 at the left:

    "keep_clear": [3, 9]

No bay stands on the ground floor there on any day, whatever is drawn. The order doesn't matter, a
repeat counts once, and a column outside the front is refused. The film hatches the pavement there in
yellow, and the notice says:

    Kept clear at street level: columns 3, 9.

Each job, or each stage of a sweep, takes the bays with the fewest poles that leave those places
clear, and that's the count that has to fit the stock. Painting `SDS` with a reach of 1 and column 2
kept clear takes the bays at columns 1 and 3, and 14 poles in place of 7. If none of a job's own
columns will do, as when it's only on the door, a tower stands beside them.

A bay needs support, so none stands above a doorway or bridges it. Work in that column, on any floor,
has to be reached from the side. A job whose `reach` is too short for that, as the default of 0 is, is
refused:

    'Roof' can't reach column 3: every column within its reach is in keep_clear

## Moving along the front in stages

A job needs all its bays at once, unless it's in a sweep. examples/long-terrace.json roofs, renders
and paints 24 columns with poles for only nine, by doing all three jobs there and then moving along:

    "sweeps": [{ "jobs": ["Roof", "Render", "Paint"] }]

| Field of a sweep | Meaning |
|-|-|
| `jobs` | The names of its jobs, in any order. A job can be in only one sweep |
| `from` | Optional: the end that it starts from, `"left"` (the default) or `"right"` |
| `width` | Optional: the most columns in a stage, counting open air |

Each stage begins at the next column where one of the jobs has a section, and takes as many columns
as it can while each job's sections there fit the stock. A job skips a stage where it has none. Each
of its stages gets one of its days, and the rest go one at a time to the stage with the most
sections per day, or the earlier on a tie. So a job is refused if it has fewer days than stages, or
if one column alone needs too many poles. The cut depends on the stock, so even adding poles can leave
a job short of days. The refusal says what to change:

    'Sign' has 2 stages, but only 1 day: give it at least 2 days, or try another width for its sweep

A job's stage waits for the job's date and its earlier stages. It also waits for every job that
comes first, directly or through others: up to and including the same stage if that job is in the
same sweep, and otherwise for all of it. A job may pause between stages, but never within one. The
notice and the diary name each stage by its columns:

    Job                    Work  When
    Roof                12 days  Tue 9 Mar 2027 to Fri 7 May 2027
      columns 1 to 9     5 days  Tue 9 Mar 2027 to Mon 15 Mar 2027
      columns 10 to 18   4 days  Mon 12 Apr 2027 to Thu 15 Apr 2027
      columns 19 to 24   3 days  Wed 5 May 2027 to Fri 7 May 2027

The widest stages aren't always the quickest. Nine columns take 188 of the terrace's 190 poles, so
most of the next stage can't rise until the work on this one is done. A smaller `width` leaves poles
in the yard, and the next stage rises during the work. With this, the terrace takes 52 days in place
of 81:

    "sweeps": [{ "jobs": ["Roof", "Render", "Paint"], "width": 4 }]

## When a column is cleared

The crew raises before it clears away, and strikes spare bays first only when it needs their poles.
It takes each from the column whose work ended longest ago, so a house that's finished isn't left for
one that's finished later. Work counts in the columns where its bays stand. Among columns whose work
ended on the same day, the highest bay goes first, and then the leftmost. Bays that another job wants
soon go after all the others, in the same order.

## Limits of the plan

- **A scaffold may stand through a shutdown.** Each job starts as early as it can, so its bays may rise
  before a run of `days_off` and stand unused until work resumes. A later `not_before` keeps the front
  bare over the shutdown, if it leaves the crew enough working days to raise the bays afterward. For
  six bays at six a day, with the crew back on Monday 3 January, make it Tuesday 4 January.
- **The job that starts sooner has its bays raised first.** So a small job's bays may go up weeks early,
  ahead of those of a large job that starts just after it. If the two don't fit the stock together, the
  small job may hold the large one back instead.
- **A job that's overtaken keeps its part-built towers.** If another job can run on the bays that stand,
  it goes ahead, and those towers stand unused until their own job's turn comes.

## What's proved

Wherever scaffolds are compared below, only those that stand within the ends of the front and leave
the doorways clear count. A job outside any sweep counts as one stage.

**Reading a site file** (src/reading.stet and src/site.stet):

- The front has exactly the sections that are drawn, and its doorways are exactly the columns in
  `keep_clear`, which are all on the front.
- A job covers exactly the sections that are drawn within its `columns` and `floors` and are of its
  kinds. It has the days, reach, date, colors, earlier jobs and sweep that the file gives it.
- A date is worked exactly if its weekday is in `week` and it isn't in `days_off`.
- In a site that's accepted, every stage has sections and fits the stock, and no jobs wait in a
  circle.
- A job outside any sweep is refused for too few poles only if no scaffold within the stock could
  reach all its sections at once, and the refusal has the fewest poles that would do.
- A job in a sweep is refused for poles only if one column alone needs too many. The refusal has its
  costliest column, the leftmost on a tie, and the fewest poles that would do there.
- If a file is refused for one of these faults, it really has it: no jobs, a repeated or unknown name
  in `jobs` or `sweeps`, a job past the edge, a job with no sections, a doorway outside the front, or
  a section with no free column within reach.

Decoding the JSON is only tested, along with its defaults and which character stands for which kind.
It's also only tested that jobs refused for waiting in a circle really do, that the column named as
out of reach is the leftmost, and that reading never crashes.

**Stages** (src/sweep.stet and src/splitting.stet):

- Each section of a job is in exactly one of its stages, and their days add up to the job's. They
  have the job's reach and date.
- A sweep's stages follow each other from its `from` end, keep within its `width` and fit the stock,
  and it couldn't be cut into fewer that do. This is proved of the step that cuts the front. That
  the step gets the file's `jobs`, `from`, `width` and `poles`, and that the plan uses its cut
  unchanged, are only tested.

The choice between cuts with equally few stages, how many days each stage gets, and when a job is
refused for too few days are only tested. Tests also check, day by day, that stages are planned just
as separate jobs would be.

**A stage's bays,** taken by themselves (src/access.stet):

- They reach all its sections and leave the doorways clear, and no scaffold could do that with fewer
  poles.

Which of two layouts with equally few poles it gets, and that its towers stay within its columns
unless a doorway forces them out, are only tested.

**Every schedule** (src/promises.stet and src/schedule.stet):

- No stage runs without a platform within reach of each of its sections, at both ends of the day.
- No bay stands without bays beneath it, down to the ground.
- No bay stands in a doorway, or above one, at either end of any day.
- Poles standing plus poles in the yard equal the stock.
- A stage's platforms, and the bays under them, stay up from its first day to its last.
- No stage runs before its job's date, or before all that it waits for, as described above, is
  finished.
- No job works on a section until every job that comes first, directly or through others, has
  finished its work in that column.
- A stage never sits out a working day when its date has come, all that it waits for is finished and
  its bays all stand in the morning.
- Once a stage has begun, it runs on every working day until it's done.
- A bay that no unfinished stage needs is never left standing on a day when the crew strikes one from
  a column whose work ended later. If work in both ended on the same day, it isn't passed over for a
  lower bay, or for one as high that's further right.
- The crew moves no more than `bays_per_day`, and nothing happens on a day that isn't worked.
- Every stage, and so every job, gets exactly its days, and the schedule ends on the day that the
  last bay comes down.
- The works never stall. Once every job's date has come, they take no more working days than doing
  the stages one at a time would, with a whole day to raise each bay and another to strike it.
- No schedule is longer than 3,650 days.
- Scheduling never crashes or hangs, given enough memory. Any site that's accepted gets a schedule,
  unless doing its stages one at a time in that way would reach the 3,650th day or the end of the
  year 9999. A refusal is for whichever of those comes first.
- A refusal for length has the first job in the file whose date is past the 3,650th day, if there is
  one, and that date.

None of this proves that a schedule is short, or that a bay comes down soon after its last use.
Schedules come from rules of thumb, which NOTES.md lists, and a finished column can stay wrapped while
the crew is busy raising. Those rules are only tested, as is that no bay is raised in vain.

Doing the stages one at a time is far slower than most schedules. For works that would pass the
limit that way, it's only tested that they're accepted if their own schedule fits. The words of a
refusal are only tested too.

**A day's strikes** (src/crew.stet) are the first in the order under "When a column is cleared", given
when each column's work ended, which bays have to stay and which are wanted soon. Which bays count as
wanted soon is only tested.

**The days behind the notice** (src/plan.stet):

- The periods under poles, for the front and for each column, hold exactly the days on which a bay
  stands there in the morning or the evening, and add up to that many days.
- A job's period, and each of its stages', runs from its first day of work to its last.
- The largest day is the first that ends with the most bays.
- A day is given for the most poles exactly if some day ends with more standing than the largest does.
  No day ends with more than that one, and no earlier day with as many.

Putting those into words, and the line on doorways, are only tested, against a notice that's worked
out another way.

The diary and the pictures are only tested. The diary is replayed bay by bay, for support, poles,
platforms, doorways, `bays_per_day` and working days, and each frame's sections, bays, workers and
dates are compared with the site and its schedule. Those tests, and the notice's, draw sites of up to
9 columns, 6 floors and 10 jobs, with doorways, up to two sweeps, any weekday for the start, any
working week and days off. The hatching is tested on examples.

**Saving** (src/main.stet): the time-lapse is saved only after the system has said that it isn't the
site file. That's asked after any folder for stills is made. It's only tested that a still never
replaces the time-lapse or the site file, that two runs can't mix their stills, and that the notice
stays out of a printed film.

The proofs take the claims of Stet's libraries as given, such as those on dates and graphs.
