// The words for each finding, which the report and the chart share.
import ./curve { Exposure, full_day }
import ./focus { Focus, Overlap }
import ./pace { Release }
import ./retirement { Candidate, Plan }
import ./share { Share, one_percent }
import ./verdict { Comparison }

pub fn headline(focus: Focus) -> Text {
  claim result.ends_with("slowly") == focus.release.is_slow()
  claim result.starts_with("{focus.release.rollout.version} ")

  // This is the one that ends "with no sign that it's slow".
  claim result.ends_with("slow")
    == (focus.release.comparison?.verdict == :held_back and focus.last_slow is none)

  release = focus.release
  version = release.rollout.version
  comparison = release.comparison else {
    if release.last_point() is none { return "{version} has no counts to judge it by" }
    return "{version} has too few earlier releases to compare with"
  }

  match comparison.verdict {
    :slow => "{version} is spreading slowly"
    :held_back if focus.last_slow is not none => "{version} was held back"
    :held_back => "{version} was held back, with no sign that it's slow"
    :interrupted(_) => {
      mark = if comparison.is_below_band() { "the band" } else { "its sure share" }
      "{version} is below {mark}, but a pause or a newer release may be why"
    }
    :unclear => "{version} is outside the band, for no clear reason"
    :on_pace => "{version} is on pace for its rollout"
    :ahead => "{version} is ahead of earlier releases"
  }
}

// Returns the lines that go below the headline.
pub fn details(focus: Focus) -> List<Text> {
  var lines = evidence(focus.release)
  if focus.last_slow is some(date) { lines.push("It was last found slow on {date}.") }
  if focus.last_judged is some(found) {
    lines.push("It was last judged on {found.point.reading.date}, as \"{found.verdict.label()}\".")
  }

  if focus.uncounted is some(rollout) {
    lines.push(
      "The counts have nothing as new as {rollout.version}. "
        + "Check line {rollout.first_line} of the log."
    )
  }

  if focus.overlap is some(Overlap { release, higher }) {
    lines.push("{higher} was on offer when {release} started, so {release} can't be called slow.")
    lines.push("If {higher} is a beta, leave it out of the log.")
  }

  if focus.listed_as is some(listed) {
    lines.push(
      "The counts never list {focus.release.rollout.version}, but list {listed}. "
        + "Write versions alike in both files."
    )
  }

  lines
}

// Returns the sentences that back up a release's verdict.
pub fn evidence(release: Release) -> List<Text> {
  var sentences = List<Text>()
  if release.last_point() is some(point) {
    sentences.push(
      "On {point.reading.date}, {percent(point.reading.share)} of devices were on it or newer, "
        + "after {exposure(point.exposure)} days of exposure."
    )
  }

  if release.comparison is some(comparison) {
    sentences.push("Earlier releases had {band_range(comparison)} at that exposure.")
    if comparison.rests_on_sure_share() {
      sentences.push(
        "At their pace, its own rollout was sure to reach {percent(comparison.sure_share)}."
      )
    }
  }

  sentences.push("Its rollout has been {rollout_state(release)} since {release.since}.")
  if release.comparison is some(found)
      and found.verdict is :interrupted(excuse)
      and release.timeline.interrupted is some(date) {
    standing = match excuse {
      :never_slow => "wasn't found slow"
      :had_caught_up => "had caught up"
    }

    sentences.push("It {standing} before {date}, when it was paused or a newer one was on offer.")
  } else if release.is_overtaken {
    sentences.push("A newer release has overtaken it.")
  }

  sentences
}

pub fn verdict_label(release: Release) -> Str {
  claim (result == "slow") == release.is_slow()

  if release.comparison is some(comparison) { return comparison.verdict.label() }
  if release.last_point() is none { "no counts" } else { "no band" }
}

pub fn rollout_state(release: Release) -> Text {
  percentage = share.exact(release.step.percentage)
  if release.step.is_paused { "paused at {percentage}" } else { "at {percentage}" }
}

pub fn band_range(comparison: Comparison) -> Text {
  "{percent(comparison.band.low)} to {percent(comparison.band.high)}"
}

pub fn percent(part: Share) -> Text {
  share.rounded(part, if part < one_percent { 2 } else { 1 })
}

pub fn exposure(amount: Exposure) -> Text { (F64(amount) / F64(full_day)).to_fixed(2) }

pub fn no_releases(plan: Plan) -> Text { "No rollout in the log had started by {plan.date}" }

pub fn advice(plan: Plan) -> Text {
  claim result.starts_with("Suggested minimum: {plan.minimum()}. ")

  chosen = plan.suggested_candidate()
  devices = chosen.stranded.with_noun("device")
  "Suggested minimum: {chosen.version}. It strands {devices} ({stranded_share(plan, chosen)}), "
    + "and {share.exact(plan.allowed)} is allowed."
}

pub fn average(plan: Plan) -> Text? {
  found = try plan.average
  "Over {found.counted_days.with_noun("counted day")} from {found.first_day}, "
    + "its average is {rounded_up(found.stranded, plan.allowed)}."
}

pub fn caution(plan: Plan) -> Text? {
  reason: Text = if plan.last_day_has_far_fewer() {
    "Far fewer devices were counted on {plan.date} than before"
  } else if plan.lacks_lines_that_matter() {
    "{plan.date} has no lines for versions that had {plan.unlisted.with_noun("device")}"
  } else {
    return none
  }

  "{reason}. If it's incomplete, use --as-of."
}

pub fn skipped_days(plan: Plan) -> Text? {
  "The Safe column skips days that look incomplete, such as {try plan.last_skipped}."
}

pub fn outlook(candidate: Candidate) -> Text {
  match candidate.outlook {
    :safe_throughout => "on every counted day"
    :safe_since(date) => "since {date}"
    :expected(date) => "expected about {date}"
    :unknown => "not yet"
  }
}

pub fn stranded_share(plan: Plan, candidate: Candidate) -> Text {
  rounded_up(share.of(candidate.stranded, plan.total, :ceiling), plan.allowed)
}

// This rounds up, to at least the places of the allowed share, so that what's printed is over that
// share exactly when the devices are.
fn rounded_up(stranded: Share, allowed: Share) -> Text {
  places = if allowed % (one_percent / 100) == 0 { 2 } else { 4 }
  share.rounded(stranded, places, :ceiling)
}
