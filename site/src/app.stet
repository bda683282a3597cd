import widgets/shortcuts
import widgets/tooltips
import ./commands
import ./game
import ./views/bench { Bench }
import ./views/dock { Dock }

view Page() {
  var listener = shortcuts.Listener()

  <main
    class="dark"
    on.keydown={
      if event.key == "Escape" { game.cancel_drag() }
      if @listener.press(event, commands.all) is some(command) { commands.run(command) }
    }
  >
    <header>
      <hgroup>
        <h1>"A Century in " <em>"Clamshells"</em></h1>
        <p>
          "Line up the good and lean years in old shells, and find out when the great storm struck."
        </p>
      </hgroup>
    </header>
    <Bench/>
    <Dock/>
    <tooltips.Tooltips/>
  </main>
}
