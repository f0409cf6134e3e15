// How the report under review compares with the others.
import ../rules/gap { Gap, tolerance }
import ../rules/review { Review, Verdict }
import ../text/wording

pub view Judgment(review: Review) {
  live verdict = review.verdict()

  <div class="judgment {mood_of(@verdict)}">
    <h3>{wording.headline(@verdict)}</h3>
    <p><span class="finding">{wording.finding(review)}</span>" {wording.advice(@verdict)}"</p>
    if review.finding is :line(it) {
      <Gauge label="Length" reading={wording.excess(it.excess.size)} gap={it.excess}/>
      <Gauge label="Time" reading={wording.lateness(it.lateness.size)} gap={it.lateness}/>
      <small>"The green band is what chance allows: {tolerance} standard errors."</small>
    }
  </div>
}

// The band is the middle third of the gauge, and the needle stops at either end.
view Gauge(label: Str, reading: Str, gap: Gap) {
  live percent = 50.0 + 50.0 * (gap.in_sigmas() / (3.0 * tolerance)).clamp(-1.0, 1.0)

  <div class="gauge" class.beyond={gap.is_real()}>
    <span>{label}</span>
    <strong>{reading}</strong>
    <div class="band"><div class="needle" style.left="{@percent.round_to(1)}%"></div></div>
  </div>
}

table mood_of(verdict: Verdict) -> Literal {
  :agrees or :clear                                 => "good"
  :untested or :inconclusive or :far_off or :grazed => "unsure"
  :clock_off                                        => "mendable"
  :too_long or :too_short or :outside or :crossed   => "bad"
}
