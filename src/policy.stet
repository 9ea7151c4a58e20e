// How much silence the client wants to see before a function is removed.
import json { Json }
import time { Date }
import tzdata
import zone
import ./names { Label }
import ./timeline { all_time, covers, Span, Timeline }

pub type Days = Int where 1 <= it <= 3_660
pub type MonthEnds = Int where 0 <= it <= 120
pub type GapSeconds = Int where 0 <= it <= 3_600
pub type RareHits = Int where it >= 0

pub data NamedDate { name: Label, date: Date }
pub type NamedDates = List<NamedDate> where it.size <= 366

// A kind of server whose silence the client needs, from `from` up to but not including `until`.
pub data Role { name: Label, from: Moment? = none, until: Moment? = none }
  where is_in_order(from, until), "must have an `until` that's after its `from`"

fn is_in_order(from: Moment?, until: Moment?) -> Bool {
  (from else return true) < (until else return true)
}

pub type Roles = List<Role>
  where it.size <= 10,
    it.all(role => it.count(other => other.name == role.name) == 1), "can't repeat a name"

pub spec fn Role.is_required(self, moment: Int) -> Bool {
  (if @from is some(from) { from.micros() <= moment })
    and (if @until is some(until) { moment < until.micros() })
}

// The moments at which the role is required.
pub fn Role.required(self) -> Timeline {
  claim every moment: Int {
    covers(result.spans, moment) == (all_time.has(moment) and @is_required(moment))
  }

  (start, end) = (@from?.micros() else all_time.start, @until?.micros() else all_time.end)
  timeline.union_of(if start < end { [Span { start, end }] } else { [] })
}

pub data Policy is Json {
  days: Days = 90,
  month_ends: MonthEnds = 2,
  dates: NamedDates = [],
  time_zone: Label = "UTC",
  allowed_gap_seconds: GapSeconds = 0,  // How much of a month end or a named date may be missed.
  rare_hits: RareHits = 10,             // The most hits that a rare caller has.
  roles: Roles = [],
}

// A date, and its moments in the client's time zone.
pub data Day { date: Date, span: Span }

// Whether the day runs from its date's start to the next one's, on these clocks.
spec fn Day.follows(self, clocks: zone.Zone) -> Bool {
  clocks.start_of_day(@date).micros() == @span.start
    and @date.plus_days(1) is some(next)
    and clocks.start_of_day(next).micros() == @span.end
}

pub data Calendar { month_ends: List<Day>, named: List<Day> }

// Whether it has the policy's dates and true month ends, all in the policy's time zone.
pub spec fn Calendar.is_for(self, policy: Policy) -> Bool {
  @named.map(day => day.date) == policy.dates.map(named => named.date)
    and are_month_ends(@month_ends)
    and tzdata.load(policy.time_zone) is some(clocks)
    and every day in @named { day.follows(clocks) }
    and every day in @month_ends { day.follows(clocks) }
}

// Whether each day is the last of its month, and no month is there twice.
spec fn are_month_ends(days: [Day]) -> Bool {
  every at, day in days {
    day.date.day == time.days_in_month(day.date.year, day.date.month)
      and every earlier in days[..at] { earlier.date.is_before(day.date) }
  }
}

pub type BadPolicy = unknown_zone | no_such_day

// The days that the policy asks about. Month ends run from 2000, before which no batch is accepted,
// through `last_year`.
pub fn Policy.calendar(self, last_year: time.Year) -> Calendar {
  claim if succeeds { result.is_for(self) }

  client_zone = tzdata.load(@time_zone) else fail BadPolicy.unknown_zone
  var named = List<Day>()
  for each_date in @dates {
    named.push(day_in(client_zone, each_date.date) else fail BadPolicy.no_such_day)
  }

  Calendar { month_ends: month_ends_in(client_zone, last_year), named }
}

fn month_ends_in(client_zone: zone.Zone, last_year: time.Year) -> List<Day> {
  claim every day in result { day.follows(client_zone) }
  claim are_month_ends(result)

  months =
    time.YearMonth { year: 2000, month: 1 }.through(time.YearMonth { year: last_year, month: 12 })
  prove every at, month in months {
    every earlier in months[..at] { earlier.last_day().is_before(month.last_day()) }
  }

  months.filter_map(month => day_in(client_zone, month.last_day()))
}

// Returns none for the calendar's very last date, and for one that the zone skipped.
fn day_in(client_zone: zone.Zone, date: Date) -> Day? {
  claim if result is some(day) { day.date == date and day.follows(client_zone) }

  next = try date.plus_days(1)
  span = try timeline.between(client_zone.start_of_day(date), client_zone.start_of_day(next))
  Day { date, span }
}
