import ../advice
import ../game
import ../gesture
import ../history
import ../sites { Site }
import ./floating_panel { FloatingPanel }
import ./masthead { ask_to_dive_again }

// Takes the place of the tools once every shell is dated.
pub view Finale() {
  <FloatingPanel class="finale" aria-label="The great storm" aria-live="polite">
    if game.storm is some(year) { <Revelation year={year}/> } else { <Question/> }
  </FloatingPanel>
}

view Question() {
  // The first message can be the longest, and the years would move if its room were given up.
  var opening = game.notice else advice.on_scars

  <div class="question">
    <h2>"The century is whole. When did the great storm strike?"</h2>
    <div class="message" data-opening={@opening}>
      <p class="advice" class.notice={game.notice is not none}>
        {game.notice else advice.on_scars}
      </p>
    </div>
  </div>
  <div class="guesses">
    for year in history.scarred_years(game.puzzle.strips) {
      <button
        on.pointerenter={
          gesture.note(:on_tools)
          game.suspect(year)
        }
        on.focus={game.suspect(year)}
        on.click={game.guess_storm(year)}
      >
        "{game.site.calendar_year(year)}"
      </button>
    }
    <button class="ghost" on.click={game.reveal_storm()}>"Just show me"</button>
  </div>
}

view Revelation(year: Int) {
  living = game.puzzle.strips[0]
  witnesses = history.alive_in(year, game.puzzle.strips)
  everyone = if witnesses == 2 { "both" } else { "all {witnesses}" }
  earlier = (living.placement.start - year).with_noun("year", "years")

  <p class="year">"{game.site.calendar_year(year)}"</p>
  <div class="story">
    <h2>"The year of the great storm"</h2>
    <p>
      "It broke the corals and scarred {everyone} of your clams that were alive, {earlier} before {living.shell.name} was born. "
      "Nobody wrote it down but the shells."
    </p>
  </div>
  <dl>
    <NotableYear label="Best year" year={history.best_year(game.record)}/>
    <NotableYear label="Leanest year" year={history.leanest_year(game.record)}/>
    <div><dt>"Hints"</dt><dd>"{game.puzzle.hints_used}"</dd></div>
  </dl>
  if Site.all.get(Int(game.site) + 1) is some(next) {
    <button class="primary" on.click={game.visit(next)}>"Sail to {next.title}"</button>
  } else {
    <button class="primary" on.click={await ask_to_dive_again()}>"Dive again"</button>
  }
}

view NotableYear(label: Str, year: Int?) {
  known = year else return

  <div><dt>{label}</dt><dd>"{game.site.calendar_year(known)}"</dd></div>
}
