import icons { Icon }
import widgets/dialog
import widgets/shortcuts
import widgets/tabs
import widgets/tooltips
import ./commands
import ./game
import ./sites { Site }
import ./views/bench { Bench }
import ./views/dock { Dock }
import ./views/finale { Finale }

view Page() {
  var listener = shortcuts.Listener()

  <main
    class="dark"
    on.keydown={
      if game.puzzle.is_complete() { return }
      if event.key == "Escape" { game.cancel_drag() }
      if @listener.press(event, commands.all) is some(command) { commands.run(command) }
    }
  >
    <header>
      <hgroup>
        <h1>"A Century in " <em>"Clamshells"</em></h1>
        <p>
          "Line up the good and lean years in old shells, and find out when the great storm struck."
        </p>
      </hgroup>
      <div class="row">
        <tabs.Tabs
          id="sites"
          aria-label="Reefs"
          items={Site.all}
          selected={game.site}
          on.select={game.visit(value)}
        >
          view label(site) { {site.title} }
        </tabs.Tabs>
        <button class="ghost" on.click={await ask_to_dive_again()}>
          <Icon name={icons.shell}/>"New shells"
        </button>
      </div>
    </header>
    <tabs.Panel id="sites" class="site">
      <Bench key={game.site}/>
      if game.puzzle.is_complete() { <Finale/> } else { <Dock/> }
    </tabs.Panel>
    <dialog.ConfirmDialog/>
    <tooltips.Tooltips/>
  </main>
}

fn ask_to_dive_again() {
  is_under_way = game.puzzle.dated().size > 1 and not game.puzzle.is_storm_revealed
  if is_under_way {
    detail = "The record that you’ve built at {game.site.title} will be lost."
    is_sure =
      await dialog.confirm("Start over with new shells?", detail: detail, accept: "Start over")
    if not is_sure { return }
  }

  game.dive_again()
}
