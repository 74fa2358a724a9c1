// The words for each finding, which the report and the chart share.
import ./retirement { Candidate, Plan }
import ./share { one_percent }

pub fn advice(plan: Plan) -> Text {
  minimum = plan.candidates[plan.suggested]
  devices = minimum.stranded.with_noun("device")
  "Suggested minimum: {minimum.version}. It strands {devices} ({stranded_share(plan, minimum)}), "
    + "and {share.exact(plan.allowed)} is allowed."
}

// This rounds up, to at least the places of the allowed share, so that what's printed is over that
// share exactly when the devices are.
pub fn stranded_share(plan: Plan, candidate: Candidate) -> Text {
  places = if plan.allowed % (one_percent / 100) == 0 { 2 } else { 4 }
  share.rounded(share.of(candidate.stranded, plan.total, :ceiling), places, :ceiling)
}
