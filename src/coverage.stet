// What the roles that a policy requires make of one marker's time.
import ./observation { Observation }
import ./policy { Calendar, Policy }
import ./timeline { covers, Timeline }

// `reported` is when any server reported a release with the marker. Each of the policy's roles has
// an absence, which is when it was required but didn't report such a release.
pub data Coverage { reported: Timeline, absences: List<Timeline> }

pub spec fn Coverage.counts(self, moment: Int) -> Bool {
  covers(@reported.spans, moment)
    and every absence in @absences { not covers(absence.spans, moment) }
}

// The moments that count as evidence. Everywhere in this program, only these are called watched.
pub fn Coverage.counted(self) -> Timeline {
  claim every moment: Int { covers(result.spans, moment) == @counts(moment) }

  var counted = copy @reported
  for absence in @absences { counted = counted.without(absence) }

  counted
}

// The moments that would have counted, but for the role at this place in the policy.
pub fn Coverage.missed(self, role: Int) -> Timeline { @reported.shared_with(@absences[role]) }

// A marker would have been watched enough if the policy named no roles. `missed` has each role's
// microseconds, in the policy's order.
pub data Waiting { missed: List<Int> }

pub data Measurement { observed: Observation, waiting: Waiting? }

pub fn Coverage.measure(self, calendar: Calendar, policy: Policy) -> Measurement {
  claim result.observed.measures(calendar, policy.allowed_gap_seconds, moment => @counts(moment))

  (counted, gap) = (@counted(), policy.allowed_gap_seconds)
  observed = observation.observe(counted, calendar, gap)
  proof observation.same_moments_measure_alike(
    observed,
    calendar,
    gap,
    moment => covers(counted.spans, moment),
    moment => @counts(moment),
  )

  is_waiting = not @absences.is_empty()
    and not observed.lacks(policy).is_empty()
    and observation.observe(@reported, calendar, gap).lacks(policy).is_empty()
  if not is_waiting { return Measurement { observed, waiting: none } }

  missed = List.filled_by(@absences.size, role => @missed(role).length())
  Measurement { observed, waiting: Waiting { missed } }
}
