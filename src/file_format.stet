// The fields of a site file, with their defaults.
import colors { Color }
import json { Json }
import time { Date }
import ./access { has_platform_for }
import ./calendar { Week, weekday_on }
import ./counts { Days, Positive }
import ./front { Kind }
import ./job { Job }
import ./pavement { Pavement }
import ./problem { Problem }
import ./scaffold { Cell, Towers, poles_standing }
import ./sweep { End }

part meaning

type Name = Text where not it.is_blank(), "can't be blank"
type Span = (Int, Int) where 1 <= it.0 <= it.1, "must be [first, last], counting from 1"
type JobNames = List<Text> where it.size > 0, "must have a job"

pub data SiteFile {
  name: Name,
  start: Date,
  week: Week = [:mon, :tue, :wed, :thu, :fri],
  days_off: List<Date> = [],
  poles: Size,
  bays_per_day: Positive,
  front: List<Text>,
  keep_clear: List<Int> = [],
  jobs: List<JobEntry>,
  sweeps: List<SweepEntry> = [],
}

pub data JobEntry {
  name: Name,
  days: Days,
  columns: Span?,
  floors: Span?,
  only: List<Kind>?,
  reach: Size = 0,
  after: List<Text> = [],
  not_before: Date?,
  paint: Color?,
  trim: Color?,
}

pub data SweepEntry { jobs: JobNames, from: End = :left, width: Positive? }

pub SiteFile is Json
