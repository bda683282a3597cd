// What the player did last, which decides how the page scrolls and moves the focus by itself.

// How far the page goes to show what matters now. views/spotlight.css has the distances.
pub type Scrolling = with_room | only_if_hidden | keeping_tools | not_at_all

// Scrolling after a swipe would undo it. A focus ring would only distract someone who's pointing.
pub table Gesture | scrolling: Scrolling | shows_focus_ring: Bool {
  reef_opened     | :with_room           | true
  key             | :with_room           | true
  resize          | :with_room           | true
  on_strip        | :only_if_hidden      | false
  on_tools        | :keeping_tools       | false
  swipe           | :not_at_all          | false
}

pub var latest = Gesture.reef_opened

pub fn note(next: Gesture) { @latest = next }
