import ../advice
import ../game
import ../matching { Overlap }
import ./floating_panel { FloatingPanel }
import ./tools { Tools }

// Three quarters of a circle, open at the bottom.
const dial = "M-18.4 18.4A26 26 0 1 1 18.4 18.4"

// The chosen strip's score, and the tools that work on it.
pub view Dock() {
  live verdict = game.overlap.verdict()
  live has_gap = game.chosen_gap is not none
  live suggestion = advice.on_overlap(
    game.chosen.shell.name, game.target_name, game.overlap, @has_gap, game.is_joined,
    game.is_plainly_next,
  )

  <FloatingPanel class="dock verdict-{@verdict.name}" aria-label="Tools">
    <Gauge overlap={game.overlap}/>
    <div class="reading" role="status">
      <p class="headline">
        <strong>{@verdict.label}</strong>
        " {game.chosen.shell.name} shares {game.overlap.years.with_noun("year", "years")} with {game.target_name else "the record"}"
      </p>
      <p class="advice" class.notice={game.notice is not none}>{game.notice else @suggestion}</p>
    </div>
    <Tools/>
  </FloatingPanel>
}

// A short overlap gets no number, since a high one would look convincing.
view Gauge(overlap: Overlap) {
  is_scored = overlap.years >= matching.min_overlap
  filled = if is_scored { max(overlap.score, 0) } else { 0 }

  <svg
    class="gauge"
    viewBox="-32 -32 64 64"
    role="img"
    aria-label={if is_scored { "Score {overlap.score}" } else { "No score" }}
  >
    <path class="track" d={dial}/>
    <path class="filled" d={dial} pathLength="100" stroke-dasharray="{filled} 200"/>
    <path
      class="goal"
      d={dial}
      pathLength="100"
      stroke-dasharray="0 {matching.convincing_score} 1 200"
    />
    <text y="6.5">
      if is_scored { "{overlap.score}" } else { "–" }
    </text>
  </svg>
}
