# Notes

## Open questions
None.

## Rules that always hold
1. No job runs without a platform within reach.
2. No bay stands without support beneath it.
3. Poles standing plus poles in the yard always equal the stock.
4. A bay never comes down while work above it depends on it.
5. No job begins before its date. A stage waits for its job's earlier stages, and for every job that comes first, directly or through others: up to and including that stage if it's in the same sweep, and otherwise for all of it.
6. The crew never moves more bays than it can in a day, and nobody works on a day off.
7. Every job gets all its days, and then the last pole goes back to the yard.
8. A job is refused for too few poles only if no scaffold within the stock could reach all its sections at once or, in a sweep, those of one column.
9. No stage's scaffold takes more poles than it has to.
10. Once a stage has begun, it runs on every working day until it's done. A job may pause between stages.
11. No schedule is longer than 3,650 days. The works never stall, and every site that's accepted gets a schedule unless it would pass that limit or the year 9999.
12. The notice gives exactly the days on which a bay stands, for the front and for each column.
13. A stage never sits out a working day when its date has come, all that it waits for is finished and its bays all stand in the morning.
14. Each section of a job is in exactly one of its stages, their days add up to the job's, and no sweep could be cut into fewer stages.
15. No job works on a section until every job that comes first has finished its work in that column.
16. No bay ever stands in a doorway that's kept clear, and so none stands above one.
17. Of the bays that the crew may strike, it takes one from the column whose work ended longest ago: the highest on a tie, and then the leftmost. Bays that are wanted soon go after all the others, in the same order. A column's work ended on the last day, today included, on which a stage ran that has one of its own bays there.
18. No day ends with more poles standing than the notice gives.

A job outside any sweep has one stage, which is all of it. In rules 8, 9 and 14, only a scaffold that leaves the doorways clear counts.

## Other rules
- Work dates are the earliest allowed: the site's first day, its working week and days off, and a day before which a job can't begin.
- A job that's too large for the stock is refused, with the fewest poles that would do, unless the builder puts it in a sweep. There it's refused for its costliest column, the leftmost on a tie.
- A job's stages are planned as separate jobs, listed in its place, would be. So the rules below on bays, turns and head starts apply to each stage by itself.
- A job that skips a stage still passes on the order of the jobs before it, but its own date doesn't hold back that stage of the jobs after it.
- Any number of jobs may run at once, even on one section. The builder keeps two jobs apart by putting one after the other.
- A job's bays are those that reach all its sections with the fewest poles and leave the doorways clear, counted by themselves with their supports, whatever stands for other jobs. Ties go to the layout with fewer bays, and then to the one that's taller in the rightmost column where they differ.
- No tower stands left of its job's leftmost section or right of its rightmost, unless doorways put that section out of reach of every column between them where a tower may stand. Then one may stand in the nearest free column on that side, but never past the end of the front. A tower may rise in front of open air, or of a neighbor's part of the front.
- A job is refused with 1 if every column within reach of one of its sections is kept clear, whatever the floor, the stock or the sweep. The refusal names the job, the leftmost such section's column and `keep_clear`, and comes before that job's lack of poles.
- A job needs all its bays at once. It can start on the working day after they're up and the jobs before it are finished.
- Scaffolding goes up just in time for a job, so the front may stay bare after the start, or between jobs.
- A job that can run on the bays that stand goes ahead, even of one that has waited longer for those poles, has more work behind it or has a head start. This goes on down a chain of any length, with or without `after`, even if the works end later for it. A job that can't run that day waits its turn, and its bays may be struck for another.
- Otherwise the job that could start soonest, going by its date and the jobs before it, gets the poles first. Ties go to the one with the longest run of work behind it, and then to the one listed first. A job that fits the stock may pass one that doesn't yet.
- A job that doesn't fit yet may get a head start, and begin to rise from the yard's poles while the others finish. From then on it keeps its bays, and its turn over any job that can't run yet.
- A job that's overtaken on idle bays keeps its own and goes on rising, though they may stand unused until the other is done.
- A head start is timed from the end of the jobs that hold bays, and of those that will carry on with them. A job counts if all its bays are held, without a break, until the first morning that it can run. The head start begins as early as the job's whole scaffold would need, even if that saves no time.
- An idle bay stays up if a job is expected to want it within the time that it would take to strike that job's bays and raise them again. A job that doesn't fit the stock isn't expected until enough of the jobs that hold the poles have finished, and nor are those that come after it.
- The diary lists a day's strikes from the top down, and then from the left, whatever order they were chosen in.
- The notice counts calendar days, including the day that a bay goes up and the day that it comes down.
- A frame shows the end of its day. That day's new bays are yellow, those just struck are dashed, and workers wear their job's color. The film loops, and a viewer that can't animate shows the day with the most bays.
- A section looks worn until a job finishes it. A job works from the top left of the stage in hand, whichever end its sweep starts from.
- If the stock is over 256, each pole in the yard's rack stands for several. The sign has the true count.
- An unknown field in the site file is refused, and so is a job of more days than the years 0 to 9999 have. The file's faults are reported before the length of the works.
- A `keep_clear` column outside the front is reported before any job is checked, and the first in the list is named.
- A wrong name in `sweeps` is reported before any job's lack of poles, and too few days for a job's stages after the file's other faults. If several jobs lack poles, or several lack days, the first in the site's `jobs` is named.
- The 3,650 days are calendar days, with `start` as the first, whether or not anything stands on them. If the last bay wouldn't be down by the last of them, the refusal names the first job in the file whose own date is past that day, if there is one, with the date as the file has it. It prints and saves nothing else, and takes no more time or memory than planning 3,650 days.
- Works that would pass the year 9999 before that limit are refused for the year. If the 3,650th day is the last of 9999, they're refused for the limit.
- The time-lapse replaces any file of its name, except the site file. It may go in the folder for stills, but if it has the name of one, no stills are saved and the command exits with 2.
- Runs that name the same folder for stills take turns, so the later one finds it full and is refused.
- A run that's stopped, or can't write, may leave some of the stills. Their folder has to be emptied before the next.
