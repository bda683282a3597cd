import icons { Icon }
import widgets/dialog
import widgets/tabs
import ../game
import ../sites { Site }
import ./help { Help }

pub view Masthead() {
  var shows_help = false

  <header>
    <hgroup>
      <h1>"A Century in " <em>"Clamshells"</em></h1>
      <p>
        "Line up the good and lean years in old shells, and find out when the great storm struck."
      </p>
    </hgroup>
    <div class="row">
      <tabs.Tabs
        id="sites"
        aria-label="Reefs"
        items={Site.all}
        selected={game.site}
        on.select={game.visit(value)}
      >
        view label(site) { {site.title} }
      </tabs.Tabs>
      <button class="ghost" aria-label="New shells" on.click={await ask_to_dive_again()}>
        <Icon name={icons.refresh_cw}/><span class="wide-only">"New shells"</span>
      </button>
      <button class="ghost" aria-label="How to play" on.click={@shows_help = true}>
        <Icon name={icons.book_open}/><span class="wide-only">"How to play"</span>
      </button>
    </div>
  </header>
  if @shows_help { <Help on.close={@shows_help = false}/> }
}

pub fn ask_to_dive_again() {
  if game.puzzle.is_under_way() {
    detail = "The record and any rafts that you’ve built at {game.site.title} will be lost."
    is_sure =
      await dialog.confirm("Start over with new shells?", detail: detail, accept: "Start over")
    if not is_sure { return }
  }

  game.dive_again()
}
