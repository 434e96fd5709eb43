# Scaffold and building time-lapse

Tells the neighbors how long a building will be wrapped in poles. From a drawing of the front and a
list of jobs, it works out the scaffold bays, schedules a crew to raise and strike them from a
limited stock of poles, and saves an animated SVG with a frame for each day.

    stet build -o tmp/scaffold
    tmp/scaffold examples/alder-street.json

That saves time-lapse.svg, which plays in a browser, and prints a notice. It begins like this, and
goes on with the dates for each job and each column of the front:

    14 Alder Street
    Scaffolding stands for 45 days: Mon 1 Mar 2027 to Wed 14 Apr 2027.
    It's largest on Mon 22 Mar 2027, with 34 bays and 184 of the 190 poles.

`-o` names the time-lapse, `--stills` also saves an SVG of each day in a new or empty folder, and
`--diary` also prints what the crew raises and strikes each day:

    tmp/scaffold examples/alder-street.json -o tmp/alder.svg --stills tmp/days --diary

It exits with 1 if the site can't be planned, 2 for a wrong option or an unreadable file, and 3 if
it can't write.

## The site file

```json
{
  "name": "Corner shop", "start": "2027-03-01", "poles": 45, "bays_per_day": 4,
  "front": [".C.",
            "^^^",
            "W#W",
            "SSD"],
  "jobs": [
    { "name": "Chimney", "days": 2, "only": ["chimney"] },
    { "name": "Paint", "days": 3, "floors": [1, 2], "after": ["Chimney"], "paint": "wheat" }
  ]
}
```

| Field of the site | Meaning |
|-|-|
| `name`, `start` | Its title, and the first day that the crew can come |
| `front` | A character for each section: `#` wall, `W` window, `D` door, `S` shop, `^` roof, `C` chimney, or `.` for open air |
| `poles` | The stock. A bay covers one section and takes 3 poles, plus 2 uprights on each side, which it shares with a bay next to it. So one bay takes 7, and two side by side take 12 |
| `bays_per_day` | How many bays the crew can move in a day, up and down together |
| `week`, `days_off` | Optional: the weekdays that are worked (`"mon"` to `"fri"` if left out), and dates that aren't |

| Field of a job | Meaning |
|-|-|
| `name`, `days` | What it's called, and its working days. The rest are optional |
| `columns`, `floors` | `[first, last]`, from 1 at the left and at the ground. A job covers the whole front unless it's narrowed |
| `only` | The kinds of section that it works on, such as `["window", "door"]` |
| `reach` | How many sections to each side a platform also serves, on its own floor. It's 0 if left out |
| `after`, `not_before` | The names of the jobs that come first, and its earliest date |
| `paint`, `trim` | CSS colors that it leaves on the walls or roof, and on the woodwork |

## What's proved

For every schedule that it makes (src/promises.stet):

- No job runs without a platform within reach of each of its sections, at both ends of the day.
- No bay stands without bays beneath it, down to the ground.
- Poles standing plus poles in the yard equal the stock.
- A job's platforms, and the bays under them, stay up from its first day to its last.
- No job runs before its date, or before the jobs that come first have had all their days.
- The crew moves no more than `bays_per_day`, and nothing happens on a day that isn't worked.
- Every job gets exactly its days, and no bay is left standing at the end.

For every job, taken by itself (src/access.stet and src/site.stet):

- No scaffold could reach all its sections with fewer poles than its bays take.
- It's refused for too few poles only if no scaffold within the stock could reach them all at once.

These are only tested: which of two layouts with equally few poles a job gets, that its towers stay
within its columns, that a schedule is always found, that no bay is raised in vain, reading the
site file (including which sections a job covers and which dates are worked), the order of a day's
moves in the diary, and that the notice and pictures match the schedule. Schedules come from rules
of thumb, which NOTES.md lists, and aren't always the shortest possible.
