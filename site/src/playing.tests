// Helpers for the page tests. A test plays bog 7 unless it opens another. There, he told Nan
// Tully's secret at the chapel in the year of the comet. These are its rows from the far side, with
// each subject's links:
//
//          station 2     winter -      flood -       bicycle 3
//     wireless 2   potatoes -    father 2      big wind 3    dance hall 4
//          boats 3       fiddle -      bees -        Nan 1
//     school 4     mother -      dogs -        Davy 4        Peg 2
//          turf 2        comet 1       chapel 1      electric -
//     forge 3      curlews -     mill 4        Big Col -     dry summer 3
import test_tabs { BrowserTab, css, in_row, open_blank_tab, wait }

// This way keeps to firm ground as far as it can, and ends with a trust of 10.
pub const kind_way = ["Big Col", "the electric", "Cousin Davy", "bees", "the big wind", "the flood"]

// This way treads on the chapel and on Nan, and ends with a trust of 0.
pub const clumsy_way = [
  "the mill", "the chapel", "Cousin Davy", "Nan Tully", "the big wind", "his bicycle",
]

pub const the_truth = ["Nan Tully", "the chapel", "the comet", "a secret told"]

// A touch screen has larger buttons, and gives a touch that misses to whichever is near.
pub type Pointer = mouse | finger

// Tabs share a window, so opening a second one also sets the size of the first.
pub fn open_bog(
  bog: Int = 7,
  size: (Int, Int) = (1360, 820),
  pointer: Pointer = :mouse,
) -> BrowserTab {
  tab = open_blank_tab()
  if pointer == :finger { tab.add_touch_screen() }
  tab.resize(size.0, size.1)
  visit(tab, "/?bog={bog}")
  tab
}

// A test has to sit through every frame that's painted, so each page that's loaded is given few.
const frames_per_second = 4

pub fn visit(tab: BrowserTab, address: Str) {
  tab.visit(address)
  tab.set_frame_rate(frames_per_second)
}

pub fn reload(tab: BrowserTab) {
  tab.reload()
  tab.set_frame_rate(frames_per_second)
}

// Touches a point of the window, whatever is there.
pub fn touch(tab: BrowserTab, x: F64, y: F64) {
  page = tab.bounding_box(css("body"))
  tab.finger_down(css("body"), x - page.x, y - page.y)
  tab.finger_up()
}

pub fn raise(tab: BrowserTab, subjects: [Str]) {
  for subject in subjects { tab.click(css(".tussock[aria-label='{subject}']")) }
}

// Takes the farthest step that's open. Returns false if there's none.
pub fn step_onward(tab: BrowserTab) -> Bool {
  subject = tab.texts(css(".tussock.open .name")).last() else return false
  raise(tab, [subject])
  true
}

// Goes on to the last row of any bog, and returns how many steps that took.
pub fn cross(tab: BrowserTab) -> Int {
  var steps = 0
  while tab.count(css(".gate.open")) == 0 {
    expect step_onward(tab)
    steps += 1
  }

  steps
}

// Presses these in the notebook or at the gate, whichever is open.
pub fn suspect(tab: BrowserTab, labels: [Str]) {
  for label in labels { tab.click(css(".guess button", showing: label)) }
}

// Takes these steps, opens the gate's dialog and marks the guess.
pub fn go_to_gate(tab: BrowserTab, way: [Str] = kind_way, guess: [Str] = []) {
  raise(tab, way)
  tab.click("Go to the gate")
  suspect(tab, guess)
}

// Goes to the gate and chooses. Left to its defaults, this ends in Good company.
pub fn finish(
  tab: BrowserTab,
  way: [Str] = kind_way,
  guess: [Str] = [],
  choice: Str = "Walk him around it",
) {
  go_to_gate(tab, way: way, guess: guess)
  tab.click(choice)
}

// The ending's title, if the talk shows one.
pub fn ending(tab: BrowserTab) -> Text? { tab.texts(css(".farewell h2")).first() }

// Waits until the picture has changed over, and the labels have slid to their knots.
pub fn go_under(tab: BrowserTab) {
  tab.click("Look under the bog")
  wait(2s)
}

// His trust, and the steps of light.
pub fn gauges(tab: BrowserTab) -> List<Text> { tab.texts(css(".gauge b"))[..2] }

pub fn follow_ups_left(tab: BrowserTab) -> Text { tab.texts(css(".gauge b"))[2] }

// The follow-ups and the silence that are on offer.
pub fn offers(tab: BrowserTab) -> List<Text> { tab.texts(css(".asides button")) }

// The mark on a subject's label in the bog, if it has one.
pub fn mark_on(tab: BrowserTab, subject: Str) -> Text? {
  tab.texts(css(".tussock[aria-label='{subject}'] b")).first()
}

// Turns to the notebook, and reads the guess.
pub fn marked(tab: BrowserTab) -> List<Text> {
  tab.click("Notebook")
  tab.texts(css(".guess [aria-pressed=true]"))
}

// Turns to the notebook, and reads what's struck out under one of its questions, such as "Who?".
pub fn struck(tab: BrowserTab, question: Str) -> List<Text> {
  tab.click("Notebook")
  tab.texts(in_row(question, css("s")))
}

// The note over the bog about a step that couldn't be taken, if there is one.
pub fn refusal(tab: BrowserTab) -> Text? { tab.texts(css(".refusal span")).first() }

// The words of one part of the latest exchange, such as ".him".
pub fn latest(tab: BrowserTab, part: Str) -> List<Text> {
  tab.texts(css(".exchange:last-child {part}"))
}
