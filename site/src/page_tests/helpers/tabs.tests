// Opening the exhibit in a test's browser, and letting time pass there.
//
// A run of a test has 30 seconds, and Stet lets only the test's own block ask for more. One that's
// slow asks for several times what it takes, so that it passes on a slower machine too.
import test_tabs { BrowserTab, open_blank_tab, wait }

// A window's width and height, in pixels.
pub type WindowSize = (Int, Int)

pub const desktop: WindowSize = (1280, 800)
pub const phone: WindowSize = (390, 800)
pub const small_phone: WindowSize = (320, 568)

pub const windows: [WindowSize; 11] = [
  (320, 568), (390, 700), (480, 320), (568, 320), (640, 360), (667, 375), (800, 1280), (820, 1180),
  (844, 390), (1101, 700), (1280, 800),
]

// What the visitor points with. A finger's screen has larger text and controls.
pub type Device = mouse | finger

// Without a GPU, the exhibit's time stands still. With one it's drawn in software, so a test has
// few frames, and draws only those that it looks at. The land is engraved in the first frame, so a
// test that reads colors has to draw that one too.
pub type Gpu = missing | undrawn | drawn_at_first

pub fn open_exhibit(size: WindowSize, device: Device = :mouse, gpu: Gpu = :undrawn) -> BrowserTab {
  tab = open_blank_tab()
  if gpu != :missing {
    tab.add_gpu()
    tab.set_gpu_drawing(gpu == :drawn_at_first)
    tab.set_frame_rate(4)
  }

  if device == :finger { tab.add_touch_screen() }
  tab.resize(size.0, size.1)
  tab.visit("/")
  if gpu != :missing {
    wait(500ms)
    tab.set_gpu_drawing(false)
  }

  tab
}

// Even when nothing is drawn, Chromium paints the whole window for each frame. So this spends most
// of the time in a tiny one, and the last two frames at the given size. That moves the page from
// under the pointer, so it isn't for a test of holding, hovering or scrolling, or one of colors.
pub fn wait_unseen(tab: BrowserTab, time: Duration, size: WindowSize) {
  tab.resize(40, 40)
  wait(time - 500ms)
  tab.resize(size.0, size.1)
  wait(500ms)
}
