// A school on a drive's route, and which of its needs it chooses for that drive.
import ./needs { Need }

// `no_space` has the ids of the titles that are due there but don't fit.
pub data Leg { school: Text, expected_at: Moment, needs: List<Need>, no_space: Set<Text> }

// Whether a need earns a title room on a drive that would get there at `expected_at`.
pub fn is_due(need: Need, expected_at: Moment) -> Bool {
  claim if need.status is :waiting | :overdue { result }
  claim if need.status is :confirmed | :probably_delivered { not result }
  claim if need.status is :in_transit {
    result == (need.is_urgent and need.delivery is some(other) and expected_at < other.expected_at)
  }

  match need.status {
    :waiting | :overdue => true
    :in_transit =>
      need.is_urgent and need.delivery is some(other) and expected_at < other.expected_at
    :probably_delivered | :confirmed => false
  }
}

pub fn Leg.chooses(self, need: Need) -> Bool {
  is_due(need, @expected_at) and not @no_space.has(need.id)
}
