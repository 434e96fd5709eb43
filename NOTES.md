# Notes

## Open questions
- Are "work dates" fixed, or the earliest that's allowed? They're taken as the earliest: the site's first day, its working week and days off, and a day before which a job can't begin.
- May a job that's too large for the stock be done in stages? It's refused, with the poles that it needs, since only the builder knows where it can be split.
- Is there a limit on how many jobs run at once, or on one section? The spec limits only the scaffold crew and its poles, so there's none. The builder keeps two jobs apart by putting one after the other.

## Rules that always hold
1. No job runs without a platform within reach.
2. No bay stands without support beneath it.
3. Poles standing plus poles in the yard always equal the stock.
4. A bay never comes down while work above it depends on it.
5. No job begins before its date, or before the jobs that come first are finished.
6. The crew never moves more bays than it can in a day, and nobody works on a day off.
7. Every job gets all its days, and then the last pole goes back to the yard.
