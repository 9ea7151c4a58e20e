// What the roles that a policy requires make of one marker's time.
import ./timeline { covers, Timeline }

// `watched` is when any server reported a release with the marker. Each of the policy's roles has
// an absence, which is when it was required but didn't report such a release.
pub data Coverage { watched: Timeline, absences: List<Timeline> }

// The moments that count as evidence.
pub fn Coverage.counted(self) -> Timeline {
  claim every moment: Int {
    covers(result.spans, moment)
      == (covers(@watched.spans, moment)
        and every absence in @absences { not covers(absence.spans, moment) })
  }

  var counted = copy @watched
  for at, absence in @absences {
    invariant every moment: Int {
      covers(counted.spans, moment)
        == (covers(@watched.spans, moment)
          and every done in @absences[..at] { not covers(done.spans, moment) })
    }

    counted = counted.without(absence)
  }

  counted
}

// The moments that would have counted, but for the role at this place in the policy.
pub fn Coverage.missed(self, role: Int) -> Timeline { @watched.shared_with(@absences[role]) }
