// Screens, fingers and mice, for page tests.
import test_tabs { BoundingBox, BrowserTab, css, open_blank_tab, wait }
import ./player { lanes }

pub type Pointer = finger | mouse

// A first visit, on a screen of this size.
pub fn open_screen(width: Int, height: Int, pointer: Pointer = :finger) -> BrowserTab {
  tab = open_blank_tab()
  if pointer == :finger { tab.add_touch_screen() }
  tab.set_reduced_motion(true)
  tab.resize(width, height)
  tab.visit("/")
  wait(100ms)
  tab
}

pub fn scroll_to_bottom(tab: BrowserTab) {
  tab.scroll_by(lanes, 0.0, 2000.0)
  wait(100ms)
}

pub fn pixels(tab: BrowserTab, year_count: F64) -> F64 {
  tab.bounding_box(lanes).width * year_count / 100.0
}

// A point of the screen, whatever has scrolled there.
pub data Point { x: F64, y: F64 }

pub fn middle(box: BoundingBox) -> Point {
  Point { x: box.x + box.width / 2.0, y: box.y + box.height / 2.0 }
}

// A finger or a mouse button that's down, and where it came down.
pub data Hold { tab: BrowserTab, pointer: Pointer, from: Point }

fn press(tab: BrowserTab, target: Str, from: Point, pointer: Pointer) -> Hold {
  box = tab.bounding_box(target)
  if pointer == :finger {
    tab.finger_down(target, from.x - box.x, from.y - box.y)
  } else {
    tab.point_at(target, from.x - box.x, from.y - box.y)
    tab.pointer_down()
  }

  Hold { tab, pointer, from }
}

// Presses on a strip or a gap, `inset` pixels into the part of it that the bench shows. The usual
// inset is the middle of a gap's knob, and clear of the gaps on a strip.
pub fn hold(tab: BrowserTab, handle: Str, pointer: Pointer = :mouse, inset: F64 = 15.0) -> Hold {
  (box, bench) = (tab.bounding_box(handle), tab.bounding_box(css("#bench")))
  from = Point { x: max(box.x, bench.x) + inset, y: middle(box).y }

  // A step checks that it hits its target, but would first scroll one that's cut off into view.
  is_cut_off = box.x < bench.x or box.x + box.width > bench.x + bench.width
  press(tab, if is_cut_off { css("main") } else { handle }, from, pointer)
}

// Each move is measured from where the pointer came down. This one is in pixels.
pub fn Hold.move(self, across: F64, down: F64 = 0.0) {
  main = css("main")
  origin = @tab.bounding_box(main)
  (x, y) = (@from.x + across - origin.x, @from.y + down - origin.y)
  if @pointer == :finger { @tab.finger_move(main, x, y) } else { @tab.point_at(main, x, y) }
}

// A mouse also wanders into the next lane, which mustn't matter. A finger would scroll if it did.
pub fn Hold.move_by(self, years: F64) {
  down = if @pointer == :mouse { @tab.bounding_box(css(".lane:first-child")).height } else { 0.0 }
  @move(pixels(@tab, years), down: down)
}

// Moves to this many years from the bench's old end.
pub fn Hold.move_to(self, year: F64) {
  @move_by(year - (@from.x - @tab.bounding_box(lanes).x) / pixels(@tab, 1.0))
}

pub fn Hold.let_go(self) {
  if @pointer == :finger { @tab.finger_up() } else { @tab.pointer_up() }
}

pub fn drag(tab: BrowserTab, handle: Str, years: F64, pointer: Pointer = :mouse) {
  held = hold(tab, handle, pointer: pointer)
  held.move_by(years)
  held.let_go()
}

// Taps or clicks, and strays this many pixels sideways before letting go.
pub fn tap_at(tab: BrowserTab, point: Point, pointer: Pointer = :finger, strays: F64 = 0.0) {
  held = press(tab, css("main"), point, pointer)
  if strays != 0.0 { held.move(strays) }
  held.let_go()
  wait(100ms)
}

// How many of these are wholly on the screen, and neither cut off by the bench nor under the dock.
pub fn count_in_view(tab: BrowserTab, selector: Str) -> Int {
  (bench, dock) = (tab.bounding_box(css("#bench")), tab.bounding_box(css(".dock")))
  tab.bounding_boxes(css(selector)).count(box => {
    fits_across = bench.x < box.x and box.x + box.width < bench.x + bench.width
    fits_across and box.y >= 0.0 and box.y + box.height <= dock.y
  })
}
