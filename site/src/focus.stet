// Where the page moves the focus, and when. A strip that gets the focus is chosen, so it's only
// ever sent to the chosen strip, or to one of its gaps.
//
// - Up and Down always take it there, and so does any other key that changes the chosen strip.
// - A finger that's lifted from the chosen strip gives it to whatever that finger touched.
// - Otherwise it stays where the browser put it, unless that's on a strip that isn't chosen.
import browser
import page
import ./drag
import ./game
import ./gesture

pub fn grip_id(index: Int) -> HtmlName { "grip-{index}" }

// How a command was asked for.
pub type Source = key | pointer

// A click with no count comes from the keyboard.
pub fn source_of(click: PointerEvent) -> Source {
  if click.click_count == 0 { :key } else { :pointer }
}

// `went_to_strip` is whether the command was Up or Down, or else changed the chosen strip.
pub fn after_command(source: Source, went_to_strip: Bool) {
  if source == :key and went_to_strip { Window.focus(grip_id(game.chosen_index)) }
}

// After a tap, a browser clicks and focuses whatever is at that point by then, which may be another
// strip or a tool. This gives the focus to what was touched instead, if the touch chose it.
pub fn after_touch(handle: EventHandle, is_chosen: Bool) {
  touch = browser.event_of(handle) else return

  // This one scrolled the page, and so has no click.
  if not touch.cancelable { return }
  touch.prevent_default()
  if is_chosen and touch.target?.as<HTMLElement>() is some(touched) {
    touched.focus(focus_visible: false, prevent_scroll: true)
  }
}

// This draws nothing. It takes the focus off a strip that's no longer chosen, which would be chosen
// again when the player came back to the page.
pub view FocusKeeper() {
  task keep_on_chosen {
    run while not drag.is_active
    restart on game.chosen_index

    await next_draw()
    if not page.exists(".lane:not(.chosen) .grip:focus") { return }
    grip = document.element(".chosen .grip")
    grip.focus(focus_visible: gesture.latest.shows_focus_ring, prevent_scroll: true)
  }
}
