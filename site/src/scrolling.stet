// Where the page is scrolled to for a fresh start. In a narrow window the whole page scrolls, and
// the strip can go under the map. In a wide one only the console does, beside the map and the
// strip.

// Starting over leaves none of the last visitor's scrolling, in either kind of window.
pub fn for_next_visitor() {
  for id in ["html", "console"] { Window.scroll(id, 0, 0) }
}

// A shift needs the strip and its own panel. So the page goes to its top, and then down only as far
// as it takes to show the panel. The console can't hide the strip, so it isn't sent to its top, and
// moves only if the panel is out of sight.
pub fn for_shift() {
  Window.scroll("html", 0, 0)
  Window.scroll_into_view("shift")
}
