// What the page tests share.
import test_tabs { BrowserTab, css, open_blank_tab, open_tab, wait }
import ./rules/pattern { Place, Spot }
import ./rules/pose { Pose, back_and_reaching, utmost }
import ./shape/camera { Camera }
import ./shape/figure { Figure }
import ./shape/vector { Vector, xy }

pub const canvas = css("#gentleman")

// The show runs the same at any frame rate, and a low one keeps the tests quick.
pub fn open_show() -> BrowserTab {
  tab = open_tab("/")
  tab.set_frame_rate(5)
  wait(500ms)
  tab
}

pub fn open_on_touch_screen(width: Int, height: Int) -> BrowserTab {
  tab = open_blank_tab()
  tab.add_touch_screen()
  tab.resize(width, height)
  tab.visit("/")
  tab.set_frame_rate(5)
  wait(500ms)
  tab
}

pub fn click_all(tab: BrowserTab, controls: [Str]) {
  for control in controls { tab.click(control) }
}

pub fn pixel_of(tab: BrowserTab, point: Vector) -> Vector {
  box = tab.bounding_box(canvas)
  Camera { width: box.width, height: box.height }.to_pixel(point)
}

// The color that's painted at a point of the stage, as in "#f6c5a0", or "" if there's only scenery.
pub fn color_at(tab: BrowserTab, point: Vector) -> Text {
  pixel = pixel_of(tab, point)
  color = tab.color_at(canvas, pixel.x, pixel.y)
  if color.a == 0 { "" } else { "#{color.r.hex(2)}{color.g.hex(2)}{color.b.hex(2)}" }
}

pub fn point_at(tab: BrowserTab, point: Vector) {
  pixel = pixel_of(tab, point)
  tab.point_at(canvas, pixel.x, pixel.y)
}

pub const hat_black = "#2b2230"
pub const hat_when_standing = xy(0.0, -640.0)
pub const face = xy(10.0, -520.0)

// Pulling his face to here bows him fully.
pub const low_in_front = xy(330.0, -100.0)

// Where a stitch or button is while he's at ease. The top one is number 1.
pub fn stitch(place: Place, number: Int) -> Vector {
  Figure(Pose {}).position_of(Spot { place, at: number - 1 })
}

pub fn click_needle(tab: BrowserTab, point: Vector) {
  point_at(tab, point)
  tab.pointer_down()
  tab.pointer_up()
}

// Presses the needle at the top of a seam, draws it down over so many stitches with a pause at
// each, and keeps it there.
pub fn begin_stroke(tab: BrowserTab, place: Place, count: Int, pause: Duration = 0s) {
  for number in 1..=count {
    point_at(tab, stitch(place, number))
    if number == 1 { tab.pointer_down() }
    wait(pause)
  }
}

// Sets the sliders, and holds the pose for a time.
pub fn strike(tab: BrowserTab, pose: Pose, time: Duration) {
  for (label, amount) in [("Bow", pose.bow), ("Squat", pose.squat), ("Stretch", pose.reach)] {
    tab.type(label, (amount * 100.0).to_fixed(0))
  }

  wait(time)
}

pub fn tear_to_rags(tab: BrowserTab) {
  strike(tab, utmost, 4s)
  strike(tab, back_and_reaching, 3s)
}

// Starts a routine, and waits for as long as the longest takes.
pub fn play_routine(tab: BrowserTab, routine: Str) {
  tab.click(routine)
  wait(9s)
}

pub fn is_playing(tab: BrowserTab, routine: Str) -> Bool {
  tab.attribute(routine, "aria-pressed") == "true"
}

// What the Bow, Squat and Stretch sliders say.
pub fn sliders(tab: BrowserTab) -> List<Text> {
  ["Bow", "Squat", "Stretch"].map(label => tab.value(label))
}

pub fn bow_of(tab: BrowserTab) -> Int {
  tab.value("Bow").to_int() else panic("a slider has a number")
}

// What the workbench says of each seam, such as "12 of 12 holding, tight".
pub fn seam_reports(tab: BrowserTab) -> List<Text> { tab.texts(css(".seams small")) }

pub const as_delivered: List<Text> = [
  "12 of 12 holding, tight",
  "10 of 10 holding, tight",
  "5 of 5 holding, tight",
  "12 of 12 holding, loose",
  "10 of 10 holding, tight",
]

// How many stitches or buttons the workbench says are holding in each of these seams.
pub fn holding(tab: BrowserTab, places: [Place]) -> List<Int> {
  reports = seam_reports(tab)
  places.map(place => reports[Int(place)].cut(' ').0.to_int() else panic("it starts with a number"))
}

// The bar of a stitch or button in its seam's gauge, or else a `part` of it, such as " > span".
pub fn gauge_bar(place: Place, number: Int, part: Str = "") -> Text {
  css(".seams li:nth-child({Int(place) + 1}) .gauge > span:nth-child({number}){part}")
}

pub const loose_blue = "#5cc8ff"
pub const elastic_green = "#62e388"

// The numbers of the bars in a seam's gauge whose thread has this color.
pub fn bars_colored(tab: BrowserTab, place: Place, color: Str) -> List<Int> {
  List
    .filled_by(place.count, at => at + 1)
    .filter(number => (tab.attribute(gauge_bar(place, number), "style") else "").contains(color))
}

// The lines of the incident book, which this opens.
pub fn book(tab: BrowserTab) -> List<Text> {
  tab.click("Incident book")
  tab.texts(css(".incidents p"))
}

// The book after Hail a cab, with the sleeve and the waistcoat as they were delivered.
pub const cab_book: List<Text> = [
  "Waistcoat 5 buttons popped in 1.0 s",
  "Sleeve 10 stitches raced in 0.3 s",
]

// The book after Greet the Duchess, in a new suit.
pub const duchess_book: List<Text> = [
  "Back 12 stitches raced in 0.4 s",
  "Seat 12 stitches ticked along in 3.3 s",
]

// The titles of the dares that have been won, whose list this opens.
pub fn dares_won(tab: BrowserTab) -> List<Text> {
  tab.click(css("[role=tab]", showing: "Dares"))
  tab.texts(css(".won strong"))
}

// The button of the book's newest run in a seam, such as "Seat".
pub fn replay_button(tab: BrowserTab, seam: Str) -> Text {
  row = book(tab).find_where(line => line.starts_with(seam)) else panic("it's not in the book")
  css(".incidents li:nth-child({row + 1}) button")
}

// Whether a replay is open. The stage's sign and the replay's controls have to agree.
pub fn is_replaying(tab: BrowserTab) -> Bool {
  has_sign = tab.texts(css(".stage .replay-sign")) == ["Replay"]
  expect tab.count(css(".replay")) == Int(has_sign) and tab.is_visible(css(".replay")) == has_sign
  has_sign
}

pub fn replay_caption(tab: BrowserTab) -> Text { tab.texts(css(".replay p")).join("") }
