# Notes

## Open questions
None.

## Rules that always hold
1. No job runs without a platform within reach.
2. No bay stands without support beneath it.
3. Poles standing plus poles in the yard always equal the stock.
4. A bay never comes down while work above it depends on it.
5. No bay ever stands in a doorway that's kept clear, and so none stands above one.
6. No job begins before its date. A stage waits for its job's earlier stages, and for every job that comes first, directly or through others: up to and including that stage if it's in the same sweep, and otherwise for all of it. So no job works on a section until every job that comes first has finished its work in that column.
7. A stage never sits out a working day when its date has come, all that it waits for is finished and its bays all stand in the morning. Once it has begun, it runs on every working day until it's done, though a job may pause between stages.
8. The crew never moves more bays than it can in a day, and nobody works on a day off.
9. The works never stall: every job gets all its days, and then the last pole goes back to the yard. No schedule is longer than 3,650 days, and every site that's accepted gets one unless it would pass that limit or the year 9999.
10. No stage's scaffold takes more poles than it has to. A job is refused for too few poles only if no scaffold within the stock could reach all its sections at once or, in a sweep, those of one column.
11. Each section of a job is in exactly one of its stages, their days add up to the job's, and no sweep could be cut into fewer stages.
12. Of the bays that the crew may strike, it takes one from the column whose work ended longest ago: the highest on a tie, and then the leftmost. Bays that are wanted soon go after all the others, in the same order. A column's work ended on the last day, today included, on which a stage ran that has one of its own bays there.
13. The notice gives exactly the days on which a bay stands, for the front and for each column, and no day ends with more poles standing than it gives.

A job outside any sweep has one stage, which is all of it. In rules 10 and 11, only a scaffold that leaves the doorways clear counts.

## Other rules

### Stages and their bays
- A job's stages are planned as separate jobs, listed in its place, would be. So the rules below on bays and booking apply to each stage by itself.
- A job that skips a stage still passes on the order of the jobs before it, but its own date doesn't hold back that stage of the jobs after it.
- A job's bays are counted by themselves with their supports, whatever stands for other jobs. Of layouts with equally few poles, it gets the one with fewer bays, and then the one that's taller in the rightmost column where they differ.
- No tower stands left of its job's leftmost section or right of its rightmost, unless doorways put that section out of reach of every column between them where a tower may stand. Then one may stand in the nearest free column on that side, but never past the end of the front. A tower may rise in front of open air, or of a neighbor's part of the front.

### Booking
- Any number of jobs may run at once, even on one section. The builder keeps two jobs apart by putting one after the other.
- **Going ahead.** A job can start on the working day after its bays are up and the jobs before it are finished. One that can run on the bays that stand goes ahead, even of one that has waited longer for those poles, has more work behind it or has a head start. This goes on down a chain of any length, with or without `after`, even if the works end later for it. The job that's overtaken keeps its own bays and goes on rising. A job that can't run that day waits its turn, and its bays may be struck for another.
- **Taking turns.** Otherwise the job that could start soonest, going by its date and the jobs before it, gets the poles first. Ties go to the one with the longest run of work behind it, and then to the one listed first. A job that fits the stock may pass one that doesn't yet.
- **Just in time.** Scaffolding goes up just in time for a job, so the front may stay bare after the start, or between jobs.
- **Head start.** A job that doesn't fit yet may begin to rise from the yard's poles while the others finish. From then on it keeps its bays, and its turn over any job that can't run yet. It begins as early as its whole scaffold would need, even if that saves no time, counting back from the end of the jobs that hold bays and of those that will carry on with them. A job carries on if all its bays are held, without a break, until the first morning that it can run.
- **Wanted soon.** An idle bay stays up if a job is expected to want it within the time that it would take to strike that job's bays and raise them again. A job that doesn't fit the stock isn't expected until enough of the jobs that hold the poles have finished, and nor are those that come after it.

### Refusals
- An unknown field in the site file is refused, and so is a job of more days than the years 0 to 9999 have.
- A job that's out of reach is refused whatever the stock or the sweep, and the refusal names the leftmost such column.
- **Which refusal comes first.** A `keep_clear` column outside the front is reported before any job is checked, and the first in the list is named. A wrong name in `sweeps` comes before any job's lack of poles, and a section out of reach before that job's. Too few days for a job's stages comes after the file's other faults, and the length of the works after that. If several jobs lack poles, or several lack days, the first in `jobs` is named.
- The 3,650 days count whether or not anything stands on them, and the last bay has to be down by the last. The refusal gives a job's date as the file has it, prints nothing else, and takes no more time or memory than planning 3,650 days. Works that would pass the year 9999 sooner are refused for the year, but if the 3,650th day is the last of 9999, they're refused for the limit.

### What's printed and saved
- The notice counts calendar days, including the day that a bay goes up and the day that it comes down.
- The diary lists a day's strikes from the top down, and then from the left, whatever order they were chosen in.
- A frame shows the end of its day. That day's new bays are yellow, those just struck are dashed, and workers wear their job's color. The film loops, and a viewer that can't animate shows the day with the most bays.
- A section looks worn until a job finishes it. A job works from the top left of the stage in hand, whichever end its sweep starts from.
- If the stock is over 256, each pole in the yard's rack stands for several. The sign has the true count.
- The time-lapse replaces any file of its name, except the site file. It may go in the folder for stills, but if it has the name of one, no stills are saved and the command exits with 2.
- Runs that name the same folder for stills take turns, so the later one finds it full and is refused. A run that's stopped, or can't write, may leave some of the stills, and their folder has to be emptied before the next.
