// The verdict on the chosen stretch, and the comparisons that it rests on.
import ../rules/runs
import ../rules/season
import ../rules/verdict { Finding, Judgment, Unreturned, Verdict }
import ../study
import ../words

table explanation(verdict: Verdict) -> Str {
  :lasting    => "There’s less sand than in the same season of an earlier year, so this is more than a swing."
  :recovered  => "The loss outlasted the seasons, but a later survey in the same season finds the sand back."
  :seasonal   => "The sand goes back and forth. Compared with itself in another year, the season is level."
  :steady     => "Taken as a whole, it’s within survey error, between these dates and from year to year."
  :building   => "There’s more sand than in the same season of an earlier year."
  :mixed      => "The same-season comparisons point different ways. Try two dates in the same season."
  :too_early  => "These two surveys can’t yet be compared with their own time of year, in other years, across both dates and this ground. Until they can, a retreat can’t be told from a swing."
  :unmeasured => "These two surveys share ground along less than half of this stretch, not counting sectors with a short line."
}

table why_too_early(unreturned: Unreturned) -> Str {
  :change  => "The sand changed between these dates, and no survey clearly shows it changing back. A year that’s within survey error isn’t enough to make it a swing."
  :retreat => "The sand changed, with a loss that outlasted the seasons, and no survey clearly shows it changing back."
  :parts   => "Taken as a whole, it’s within survey error. But there are parts where the sand changed, and no survey clearly shows it changing back."
}

fn reason_for(judgment: Judgment) -> Str {
  if 0 < judgment.outstanding.size < judgment.checks.size {
    return "The loss outlasted the seasons, and only one of the comparisons finds the sand back."
  }

  judgment.unreturned.map(it => why_too_early(it)) else explanation(judgment.verdict)
}

fn months_of(finding: Finding) -> Text {
  "{words.month(finding.from)} to {words.month(finding.to)}"
}

pub view VerdictCard() {
  live judgment = runs.judge_with_parts(study.evidence, study.runs, study.stretch)
  live has_retreated =
    @judgment.verdict is :lasting | :recovered or @judgment.unreturned == :retreat

  // A long stretch can be level as a whole while a part of it is retreating, or may be.
  live retreating = runs.meters_with(:lasting, study.runs, study.stretch)
  live in_doubt = runs.meters_with(:too_early, study.runs, study.stretch)
    + runs.meters_with(:mixed, study.runs, study.stretch)

  <section class="verdict" data-verdict={@judgment.verdict} aria-label="Verdict">
    <h2 aria-live="polite">{@judgment.verdict.label}</h2>
    <p>{reason_for(@judgment)}</p>
    for i, check in @judgment.outstanding key i {
      <p>"The loss from {months_of(check)} isn’t yet shown to be made good."</p>
    }
    if @judgment.verdict != :lasting and @retreating > 0 {
      <p class="caution">
        "But {@retreating.with_commas()} m of this stretch is in lasting retreat."
      </p>
    }
    if @judgment.verdict == :steady and @in_doubt > 0 {
      <p class="caution">
        if @retreating > 0 { "Another" } else { "But" }
        " {@in_doubt.with_commas()} m of this stretch may still be down."
      </p>
    }
    <ul>
      for i, check in @judgment.checks key i { <Check finding={check}/> }
      if @has_retreated {
        for i, latest in @judgment.follow_ups key i { <Check finding={latest}/> }
      }
    </ul>
  </section>
}

view Check(finding: Finding) {
  <li data-season={season.season_of(finding.from)}>
    <span>{months_of(finding)}</span>
    " "
    <b>"{words.signed(finding.volume)} m³"</b>
    " "
    <small>"±{finding.margin.with_commas()}"</small>
  </li>
}
