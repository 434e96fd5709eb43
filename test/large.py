#!/usr/bin/env python3
# Plans a front far larger than any real one: 200 columns and 40 floors, with 1,000 jobs.
import json
import os
import re
import subprocess


def write_site(jobs, poles, bays_per_day, sweeps=(), keep_clear=()):
    site = {
        "name": "The Long Block",
        "start": "2027-03-01",
        "poles": poles,
        "bays_per_day": bays_per_day,
        "front": ["WW#W" * 50] * 40,
        "keep_clear": keep_clear,
        "jobs": jobs,
        "sweeps": sweeps,
    }
    with open("site.json", "w") as file:
        json.dump(site, file)


def plan(jobs, poles, bays_per_day, sweeps=(), keep_clear=()):
    write_site(jobs, poles, bays_per_day, sweeps, keep_clear)
    command = [os.environ["PROGRAM"], "site.json", "--diary"]
    printed = subprocess.check_output(command, text=True, timeout=45)
    assert printed.count("  work    job") == sum(job["days"] for job in jobs)
    assert printed.endswith(f"0 standing, {poles} in the yard\n")
    given = re.search(r"standing is (\d+),", printed) or re.search(r"and (\d+) of the", printed)
    assert int(given[1]) == max(map(int, re.findall(r"(\d+) standing,", printed)))
    assert not any(f" {column}/" in printed for column in keep_clear)
    with open("time-lapse.svg", encoding="utf-8") as file:
        assert file.read().endswith("</svg>\n")


patches = [
    {
        "name": f"job {n}",
        "days": 1 + n % 9,
        "columns": [1 + n % 50 * 4, 4 + n % 50 * 4],
        "floors": [39 - n // 50 * 2, 40 - n // 50 * 2],
        "after": [f"job {n - 50}"] if n >= 50 else [],
    }
    for n in range(1000)
]
plan(patches, poles=9000, bays_per_day=30)

# However far off a date is, planning stops at the limit.
write_site(patches + [{"name": "Sign", "days": 1, "reach": 9, "not_before": "9999-12-31"}], 9000, 30)
command = [os.environ["PROGRAM"], "site.json", "--stills", "days"]
refused = subprocess.run(command, capture_output=True, text=True, timeout=45)
assert (refused.returncode, refused.stdout) == (1, "") and not os.path.exists("days")
assert refused.stderr.endswith("more than 3,650 days: 'Sign' can't begin before 9999-12-31\n")

# The search for a job's towers is longest if it covers the whole front and has a long reach.
whole_front = [{"name": f"job {n}", "days": 1 + n % 9, "reach": 1 + n % 200} for n in range(1000)]
plan(whole_front, poles=20000, bays_per_day=300)

# The same jobs work around a doorway in every other column.
plan(whole_front, poles=30000, bays_per_day=300, keep_clear=list(range(2, 201, 2)))

# Ten jobs follow each other along the whole front, a column at a time, in 2,000 stages.
names = [f"job {n}" for n in range(10)]
trades = [{"name": name, "days": 200, "after": names[:n][-1:]} for n, name in enumerate(names)]
plan(trades, poles=900, bays_per_day=80, sweeps=[{"jobs": names, "from": "right", "width": 1}])

# Sharing out the most days that a job can have doesn't hold up its refusal.
write_site([{**job, "days": 3652425} for job in trades], 900, 80, [{"jobs": names}])
refused = subprocess.run(command, capture_output=True, text=True, timeout=45)
assert refused.returncode == 1 and refused.stderr.endswith("more than 3,650 days\n")
