# Scaffold and building time-lapse

This program tells the neighbors how long a building will be wrapped in poles. The builder gives it a
drawing of the front, a list of jobs and a stock of poles. It works out the scaffold that each job
needs, and when a crew should raise and strike it. Then it prints a notice with the dates, and saves a
time-lapse with a frame for each day.

## A first site

A corner shop needs its chimney mended, and then its two lower floors painted. This is its site file,
examples/corner-shop.json:

```json
{
  "name": "Corner shop", "start": "2027-03-01", "poles": 45, "bays_per_day": 4,
  "front": [".C.",
            "^^^",
            "W#W",
            "SSD"],
  "jobs": [
    { "name": "Chimney", "days": 2, "only": ["chimney"] },
    { "name": "Paint", "days": 3, "floors": [1, 2], "after": ["Chimney"], "paint": "wheat" }
  ]
}
```

Each character of `front` is one section of the building, with the chimney at the top and the shop and
its door at the bottom. The scaffold is made of bays, and each bay stands in front of one section.

Build the program and run it, from the top of this project:

    stet build -o tmp/scaffold
    tmp/scaffold examples/corner-shop.json

It prints this notice, whose columns are those of the drawing, counted from the left:

```text
Corner shop
Scaffolding stands for 11 days: Mon 1 Mar 2027 to Thu 11 Mar 2027.
It's largest on Wed 3 Mar 2027, with 7 bays and 43 of the 45 poles.

Job        Work  When
Chimney  2 days  Tue 2 Mar 2027 to Wed 3 Mar 2027
Paint    3 days  Fri 5 Mar 2027 to Tue 9 Mar 2027

Column  Wrapped  When
     1   8 days  Wed 3 Mar 2027 to Wed 10 Mar 2027
     2  11 days  Mon 1 Mar 2027 to Thu 11 Mar 2027
     3   9 days  Wed 3 Mar 2027 to Thu 11 Mar 2027
```

It also saves time-lapse.svg, which plays in a browser. There are two larger sites to try in examples/.

The largest day is the first that ends with the most bays. If another day ends with more poles
standing, as a lone tower's can, the notice adds a line with the most poles and the first day that ends
with that many.

## Options

`-o` names the time-lapse, `--stills` also saves an SVG of each day in a new or empty folder, and
`--diary` also prints what the crew raises and strikes each day:

    tmp/scaffold examples/corner-shop.json -o tmp/film.svg --stills tmp/days --diary

With `-o /dev/stdout`, the time-lapse can be piped or redirected, and the notice and diary then go to
standard error.

## The site file

| Field of the site | Meaning |
|-|-|
| `name`, `start` | Its title, and the first day that the crew can come |
| `front` | A character for each section: `#` wall, `W` window, `D` door, `S` shop, `^` roof, `C` chimney, or `.` for open air |
| `poles` | The stock. A bay covers one section and takes 3 poles, plus 2 uprights on each side, which it shares with a bay next to it. So one bay takes 7, and two side by side take 12 |
| `bays_per_day` | How many bays the crew can move in a day, up and down together |
| `week`, `days_off` | Optional: the weekdays that are worked (`"mon"` to `"fri"` if left out), and dates that aren't |
| `keep_clear` | Optional: the columns where no bay may stand at street level, as described below |
| `sweeps` | Optional: jobs that move along the front together, as described below |

| Field of a job | Meaning |
|-|-|
| `name`, `days` | What it's called, and its working days. The rest are optional |
| `columns`, `floors` | `[first, last]`, from 1 at the left and at the ground. A job covers the whole front unless it's narrowed |
| `only` | The kinds of section that it works on, such as `["window", "door"]` |
| `reach` | How many sections to each side a platform also serves, on its own floor. It's 0 if left out |
| `after`, `not_before` | The names of the jobs that come first, and its earliest date |
| `paint`, `trim` | CSS colors that it leaves on the walls or roof, and on the woodwork |

The dates in the file are the earliest that are allowed, and the program chooses the actual ones.

## Keeping a doorway clear

If a shop stays open, or a fire door has to open onto the street, list its column, from 1 at the left.
This keeps the corner shop's door clear:

    "keep_clear": [3]

No bay stands on the ground floor there on any day, whatever is drawn. The order doesn't matter, a
repeat counts once, and a column outside the front is refused.

A bay needs support, so none stands above a doorway or bridges it. Work in that column, on any floor,
has to be reached from the side. A job whose `reach` is too short for that, as the default of 0 is, is
refused:

    'Paint' can't reach column 3: every column within its reach is in keep_clear

Give Paint a `"reach": 1`, and the site is planned. The film hatches the pavement at the door in yellow,
and the notice says:

    Kept clear at street level: column 3.

Each job, or each stage of a sweep, takes the bays with the fewest poles that leave those places
clear, and that's the count that has to fit the stock. Painting `SDS` with a reach of 1 and column 2
kept clear takes the bays at columns 1 and 3, and 14 poles in place of 7. If none of a job's own
columns will do, as when it's only on the door, a tower stands beside them.

## Moving along the front in stages

A job needs all its bays at once, unless it's in a sweep. examples/long-terrace.json roofs, renders
and paints 24 columns with poles for only nine, by doing all three jobs there and then moving along:

    "sweeps": [{ "jobs": ["Roof", "Render", "Paint"] }]

| Field of a sweep | Meaning |
|-|-|
| `jobs` | The names of its jobs, in any order. A job can be in only one sweep |
| `from` | Optional: the end that it starts from, `"left"` (the default) or `"right"` |
| `width` | Optional: the most columns in a stage, counting open air |

Each stage begins at the next column where one of the jobs has a section, and takes as many columns
as it can while each job's sections there fit the stock. A job skips a stage where it has none. Each
of its stages gets one of its days, and the rest go one at a time to the stage with the most
sections per day, or the earlier on a tie. So a job is refused if it has fewer days than stages, or
if one column alone needs too many poles. The cut depends on the stock, so even adding poles can leave
a job short of days. The refusal says what to change, as here for the terrace with a `width` of 2:

    'Paint' has 12 stages, but only 9 days: give it at least 12 days, or try another width for its sweep

A job's stage waits for the job's date and its earlier stages. It also waits for every job that
comes first, directly or through others: up to and including the same stage if that job is in the
same sweep, and otherwise for all of it. A job may pause between stages, but never within one. The
notice and the diary name each stage by its columns:

    Job                    Work  When
    Roof                12 days  Tue 9 Mar 2027 to Fri 7 May 2027
      columns 1 to 9     5 days  Tue 9 Mar 2027 to Mon 15 Mar 2027
      columns 10 to 18   4 days  Mon 12 Apr 2027 to Thu 15 Apr 2027
      columns 19 to 24   3 days  Wed 5 May 2027 to Fri 7 May 2027

The widest stages aren't always the quickest. Nine columns take 188 of the terrace's 190 poles, so
most of the next stage can't rise until the work on this one is done. A smaller `width` leaves poles
in the yard, and the next stage rises during the work. With this, the terrace takes 52 days in place
of 81:

    "sweeps": [{ "jobs": ["Roof", "Render", "Paint"], "width": 4 }]

## When a column is cleared

The crew raises before it clears away, and strikes spare bays first only when it needs their poles.
It takes each from the column whose work ended longest ago, so a house that's finished isn't left for
one that's finished later. Work counts in the columns where its bays stand. Among columns whose work
ended on the same day, the highest bay goes first, and then the leftmost. Bays that another job wants
soon go after all the others, in the same order.

## When a site is refused

The program exits with 1 if the site can't be planned, and then it says why and saves nothing. It exits
with 2 for a wrong option or an unreadable file, and with 3 if it can't write.

A job that's too large for the stock is refused, with the fewest poles that would do. In a sweep, it's
refused only for its costliest column, the leftmost on a tie.

The works may last 3,650 calendar days at most, counting `start` as the first, and longer ones are
refused. If a job's `not_before` is past that limit, the message names the first such job and its date.

## Limits of the plan

- **A scaffold may stand through a shutdown.** Each job starts as early as it can, so its bays may rise
  before a run of `days_off` and stand unused until work resumes. A later `not_before` keeps the front
  bare over the shutdown, if it leaves the crew enough working days to raise the bays afterward. For
  six bays at six a day, with the crew back on Monday 3 January, make it Tuesday 4 January.
- **The job that starts sooner has its bays raised first.** So a small job's bays may go up weeks early,
  ahead of those of a large job that starts just after it. If the two don't fit the stock together, the
  small job may hold the large one back instead.
- **A job that's overtaken keeps its part-built towers.** If another job can run on the bays that stand,
  it goes ahead, and those towers stand unused until their own job's turn comes.

## What's proved

The compiler proves these for every input, taking the claims of Stet's libraries as given. A job outside
any sweep counts as one stage. Where scaffolds are compared, only those that stand within the ends of
the front and leave the doorways clear count.

- **The site is read as it's written.** Once its JSON is decoded, its sections, doorways, working days
  and jobs are exactly those that the file gives. A site that's refused for an unknown or repeated name,
  a doorway, or a job's sections or reach really has that fault.
- **No stage's own bays take more poles than they have to.** A job is refused for poles only if no
  scaffold within the stock could reach all its sections or, in a sweep, those of one column.
- **Stages make up their job.** Each section is in exactly one, and their days add up to the job's. The
  step that cuts a sweep makes the fewest stages that fit the `width` and the stock that it's given.
- **Every schedule is safe.** No stage runs without a platform within reach of each of its sections, and
  its bays stay up from its first day to its last. No bay stands without support, or in a doorway. Poles
  standing plus poles in the yard equal the stock.
- **Work keeps its order.** No stage runs before its job's date, or before all that it waits for is
  finished. Once that's so and its bays stand in the morning, it runs on every working day until it has
  had exactly its days.
- **The crew keeps its hours.** It moves no more than `bays_per_day`, and nothing happens on a day that
  isn't worked.
- **Finished columns are cleared first.** A bay that no unfinished stage needs is never left standing on
  a day when the crew strikes one from a column whose work ended later. Each day's strikes follow the
  whole order above, given which bays have to stay and which are wanted soon.
- **The works end,** with the last bay down, within 3,650 days. Scheduling never crashes or hangs, given
  enough memory. A site is refused for its length only if the slowest way would reach that limit or the
  end of the year 9999. That way waits for every job's date, and then does one stage at a time, with a
  whole day to raise each bay and another to strike it.
- **The days behind the notice are exact.** These are the days under poles for the front and each column,
  the first and last days of each job and stage, the largest day and the day with the most poles.
- **The time-lapse is saved only after the system has said that it isn't the site file.**

## What's only tested

- **Reading.** The tests cover decoding the JSON, its defaults and the drawing's characters, and that
  reading never crashes. They also cover the wording and order of refusals, that a refusal for a circle
  or for too few days is deserved, and that the column named as out of reach is the leftmost.
- **Stages and bays.** They cover that the cut gets the file's sweeps and is used unchanged, the choice
  among equally good cuts or layouts, that towers keep to their job's columns unless a doorway forces
  them out, how days are shared, and that stages are planned as separate jobs would be.
- **Scheduling.** They cover the rules of thumb under "Booking" in NOTES.md, including which bays are
  wanted soon, that no bay is raised in vain, and that a site which is too long the slowest way is
  accepted if its own schedule fits. Nothing proves that a schedule is short, or that a bay comes down
  soon after its last use. A finished column can stay wrapped while the crew is busy raising.
- **Words and pictures.** The notice is compared with one that's worked out another way, the diary is
  replayed bay by bay, and each frame is compared with the schedule. Those tests draw sites of up to 9
  columns, 6 floors and 10 jobs, with doorways, sweeps and days off. The hatching is tested on examples.
- **Saving.** The tests cover that a still never replaces the time-lapse or the site file, that two runs
  can't mix their stills, and that the notice stays out of a printed film.
