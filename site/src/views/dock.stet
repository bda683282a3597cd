import icons { Icon }
import ../game
import ../matching { Overlap }

// The chosen strip's score, and the tools that work on it.
pub view Dock() {
  live verdict = game.overlap.verdict()

  <section class="dock verdict-{@verdict.name}" aria-label="Tools">
    <Gauge overlap={game.overlap}/>
    <div class="reading" role="status">
      <p class="headline">
        <strong>{@verdict.label}</strong>
        " {game.chosen.shell.name} shares {game.overlap.years.with_noun("year", "years")} with the record"
      </p>
    </div>
    <Tools/>
  </section>
}

// A short overlap gets no number, since a high one would look convincing.
view Gauge(overlap: Overlap) {
  is_scored = overlap.years >= matching.min_overlap
  filled = if is_scored { max(overlap.score, 0) } else { 0 }

  <svg
    class="gauge"
    viewBox="-32 -32 64 64"
    role="img"
    aria-label={if is_scored { "Score {overlap.score}" } else { "No score" }}
  >
    <circle class="track" r="26"/>
    <circle
      class="filled"
      r="26"
      pathLength="100"
      stroke-dasharray="{filled} 100"
      transform="rotate(-90)"
    />
    <path class="goal" d="M0 -31V-21" transform="rotate({matching.convincing_score * 360 / 100})"/>
    <text y="6.5">
      if is_scored { "{overlap.score}" } else { "–" }
    </text>
  </svg>
}

view Tools() {
  <div class="tools">
    <button
      class="icon"
      aria-label="Slide earlier"
      data-tip="A year earlier"
      data-tip-keys="←"
      on.click={game.slide(-1)}
    >
      <Icon name={icons.arrow_left}/>
    </button>
    <button
      class="icon"
      aria-label="Slide later"
      data-tip="A year later"
      data-tip-keys="→"
      on.click={game.slide(1)}
    >
      <Icon name={icons.arrow_right}/>
    </button>
    <button data-tip="Turn it end for end" data-tip-keys="F" on.click={game.flip()}>
      <Icon name={icons.arrow_left_right}/>"Flip"
    </button>
  </div>
}
