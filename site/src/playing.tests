// Helpers for the page tests. A test plays bog 7 unless it opens another. There, he told Nan
// Tully's secret at the chapel in the year of the comet. These are its rows from the far side, with
// each subject's links:
//
//          station 2     winter -      flood -       bicycle 3
//     wireless 2   potatoes -    father 2      big wind 3    dance hall 4
//          boats 3       fiddle -      bees -        Nan 1
//     school 4     mother -      dogs -        Davy 4        Peg 2
//          turf 2        comet 1       chapel 1      electric -
//     forge 3      curlews -     mill 4        Big Col -     dry summer 3
import test_tabs { BrowserTab, css, open_blank_tab, wait }

// This way keeps to firm ground as far as it can, and ends with a trust of 10.
pub const kind_way = ["Big Col", "the electric", "Cousin Davy", "bees", "the big wind", "the flood"]

pub const the_truth = ["Nan Tully", "the chapel", "the comet", "a secret told"]

// A touch screen has larger buttons, and gives a touch that misses to whichever is near.
pub type Pointer = mouse | finger

// Tabs share a window, so opening a second one also sets the size of the first.
pub fn open_bog(
  bog: Int = 7,
  size: (Int, Int) = (1360, 820),
  pointer: Pointer = :mouse,
) -> BrowserTab {
  tab = open_blank_tab()
  if pointer == :finger { tab.add_touch_screen() }
  tab.resize(size.0, size.1)
  visit(tab, "/?bog={bog}")
  tab
}

// A test has to sit through every frame that's painted, so each page that's loaded is given few.
const frames_per_second = 4

pub fn visit(tab: BrowserTab, address: Str) {
  tab.visit(address)
  tab.set_frame_rate(frames_per_second)
}

pub fn reload(tab: BrowserTab) {
  tab.reload()
  tab.set_frame_rate(frames_per_second)
}

// Touches a point of the window, whatever is there.
pub fn touch(tab: BrowserTab, x: F64, y: F64) {
  page = tab.bounding_box(css("body"))
  tab.finger_down(css("body"), x - page.x, y - page.y)
  tab.finger_up()
}

pub fn raise(tab: BrowserTab, subjects: [Str]) {
  for subject in subjects { tab.click(css(".tussock[aria-label='{subject}']")) }
}

// In bog 7, this ends in Good company.
pub fn finish_kindly(tab: BrowserTab) {
  raise(tab, kind_way)
  for button in ["Go to the gate", "Walk him around it"] { tab.click(button) }
}

pub fn finish_any_way(tab: BrowserTab) {
  for _ in 0..6 {
    raise(tab, [tab.texts(css(".tussock.open .name")).reversed()[0]])
  }

  for button in ["Go to the gate", "Walk him around it"] { tab.click(button) }
}

// Waits until the knots have slid into place.
pub fn go_under(tab: BrowserTab) {
  tab.click("Look under the bog")
  wait(2s)
}

// His trust, and the steps of light.
pub fn gauges(tab: BrowserTab) -> List<Text> { tab.texts(css(".gauge b"))[..2] }

pub fn follow_ups_left(tab: BrowserTab) -> Text { tab.texts(css(".gauge b"))[2] }

// The follow-ups and the silence that are on offer.
pub fn offers(tab: BrowserTab) -> List<Text> { tab.texts(css(".asides button")) }

// The mark on a subject's label in the bog, if it has one.
pub fn mark_on(tab: BrowserTab, subject: Str) -> Text? {
  tab.texts(css(".tussock[aria-label='{subject}'] b")).first()
}

pub fn suspect(tab: BrowserTab, labels: [Str]) {
  for label in labels { tab.click(css(".guess button", showing: label)) }
}
