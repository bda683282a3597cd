import widgets/dialog
import widgets/shortcuts
import widgets/tabs
import widgets/tooltips
import ./commands
import ./drag
import ./fairness
import ./game
import ./gesture
import ./history
import ./placement { Placement }
import ./puzzle { Puzzle }
import ./saving { SavedReef }
import ./strip { Strip }
import ./views/bench { Bench }
import ./views/dock { Dock }
import ./views/finale { Finale }
import ./views/masthead { Masthead }

// A handler can only change a puzzle by its methods, which never disturb a dated strip. These stop
// it from making another puzzle instead, except to open a reef.
claim never uses Puzzle.new except [SavedReef.restore]
claim never uses Puzzle.resumed except [SavedReef.restore]

claim never uses SavedReef.restore except [
  game.first_puzzle,
  game.visit,
  game.dive_again,
  game.catch_up,
]

claim never uses game.visit except [Masthead, finale.Revelation]
claim never uses game.dive_again except [Masthead, finale.Revelation]

// New shells never replace a raft or a record that's under way, unless the player agrees.
claim before game.dive_again() {
  Puzzle.is_under_way returned false or dialog.confirm returned true
}

// There's one way to date a shell, and only the storm's question or a save reveals the storm.
claim never uses Puzzle.date except [game.date_chosen]
claim never uses Puzzle.reveal_storm except [finale.Question, SavedReef.restore]

// The player's gaps are closed with an eye on the record. The others serve a hint and a gap's drag.
claim never uses Placement.with_gap_undone except [
  Strip.with_gap_removed_by_player,
  Placement.with_only_gaps,
  Placement.with_gap_in_year,
]

// A view can only ask the puzzle for the storm's year, which withholds it until the end.
claim never uses history.storm_year except [Puzzle.storm, Puzzle.guess_storm, fairness.is_fair]
claim never uses history.is_storm except [history.storm_year, fairness.is_fair]

view Page() {
  var listener = shortcuts.Listener()

  <main
    class="dark"
    on.keydown={
      gesture.note(:key)
      if game.puzzle.is_complete() { return }
      if event.key == "Escape" { drag.cancel() }
      if @listener.press(event, commands.all()) is some(command) { commands.run(command) }
    }
  >
    <Masthead/>
    <tabs.Panel id="sites" class="site">
      <Bench key={game.site}/>
      if game.puzzle.is_complete() { <Finale/> } else { <Dock/> }
    </tabs.Panel>
    <dialog.ConfirmDialog/>
    <tooltips.Tooltips/>
  </main>
}
