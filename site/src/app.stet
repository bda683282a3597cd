import widgets/dialog
import widgets/shortcuts
import widgets/tabs
import widgets/tooltips
import ./commands
import ./game
import ./views/bench { Bench }
import ./views/dock { Dock }
import ./views/finale { Finale }
import ./views/masthead { Masthead }

view Page() {
  var listener = shortcuts.Listener()

  <main
    class="dark"
    on.keydown={
      if game.puzzle.is_complete() { return }
      if event.key == "Escape" { game.cancel_drag() }
      if @listener.press(event, commands.all) is some(command) { commands.run(command) }
    }
  >
    <Masthead/>
    <tabs.Panel id="sites" class="site">
      <Bench key={game.site}/>
      if game.puzzle.is_complete() { <Finale/> } else { <Dock/> }
    </tabs.Panel>
    <dialog.ConfirmDialog/>
    <tooltips.Tooltips/>
  </main>
}
