// All that's found for one platform, from its own counts and rollouts.
import ./average { Span }
import ./census { Census, older_than }
import ./counts { Counted }
import ./focus { Focus }
import ./pace { Release, Settings }
import ./platform { Platform }
import ./retirement { Plan }
import ./rollout { Rollout }
import ./share { Share, whole }
import ./version { Version }

pub type Findings {
  pub readonly platform: Platform,
  pub readonly releases: List<Release>,
  pub readonly focus: Focus?,
  pub readonly unstarted: Version?,  // The release that was asked for, if it hasn't started here.
  pub readonly plan: Plan,
  pub readonly last_day: Census,
}
  claim older_than(@last_day.counts, @plan.minimum()) * whole <= @plan.allowed * @last_day.total

pub spec fn Findings.is_for(self, own: Counted, allowed: Share) -> Bool {
  @platform == own.platform and own.days.last() == @last_day and @plan.allowed == allowed
}

// Every platform that has devices is among the findings.
pub spec fn cover(found: [Findings], all: [Counted], allowed: Share) -> Bool {
  every own in all {
    own.days.is_empty() or any judged in found { judged.is_for(own, allowed) }
  }
}

pub fn judge(
  own: Counted,
  rollouts: [Rollout],
  settings: Settings,
  wanted: Version?,
  allowed: Share,
  span: Span?,
) -> Findings {
  require own.days.size > 0
  proved require census.is_earliest_first(own.days), rollout.is_oldest_first(rollouts)

  claim result.is_for(own, allowed)
  claim result.plan == retirement.plan(own.days, allowed, span)

  // The span has no part in the verdicts.
  claim result.releases == pace.study(own.days, rollouts, settings)

  // It leads with the wanted release, or else as if none were wanted.
  claim if Focus.choose(result.releases, own.days, wanted) is some(chosen) {
    result.focus == chosen and result.unstarted is none
  } else {
    result.focus == Focus.choose(result.releases, own.days, none) and result.unstarted == wanted
  }

  claim if result.focus is some(chosen) { result.releases.has(chosen.release) }

  releases = pace.study(own.days, rollouts, settings)
  focus = Focus.choose(releases, own.days, wanted)
  Findings {
    platform: own.platform,
    unstarted: if focus is none { wanted } else { none },
    focus: focus else Focus.choose(releases, own.days, none),
    releases,
    plan: retirement.plan(own.days, allowed, span),
    last_day: own.days[own.days.size - 1],
  }
}
