// What the page tests share.
import test_tabs { BrowserTab, css, open_blank_tab, open_tab, wait }
import ./rules/pose { Pose }
import ./shape/camera { Camera }
import ./shape/vector { Vector }

pub const canvas = css("#gentleman")

// The show runs the same at any frame rate, and a low one keeps the tests quick.
pub fn open_show() -> BrowserTab {
  tab = open_tab("/")
  tab.set_frame_rate(5)
  wait(500ms)
  tab
}

pub fn open_on_touch_screen(width: Int, height: Int) -> BrowserTab {
  tab = open_blank_tab()
  tab.add_touch_screen()
  tab.resize(width, height)
  tab.visit("/")
  tab.set_frame_rate(5)
  wait(500ms)
  tab
}

pub fn pixel_of(tab: BrowserTab, point: Vector) -> Vector {
  box = tab.bounding_box(canvas)
  Camera { width: box.width, height: box.height }.to_pixel(point)
}

// The color that's painted at a point of the stage, as in "#f6c5a0", or "" if there's only scenery.
pub fn color_at(tab: BrowserTab, point: Vector) -> Text {
  pixel = pixel_of(tab, point)
  color = tab.color_at(canvas, pixel.x, pixel.y)
  if color.a == 0 { "" } else { "#{color.r.hex(2)}{color.g.hex(2)}{color.b.hex(2)}" }
}

// Sets the sliders, and holds the pose for a time.
pub fn strike(tab: BrowserTab, pose: Pose, time: Duration) {
  for (label, amount) in [("Bow", pose.bow), ("Squat", pose.squat), ("Stretch", pose.reach)] {
    tab.type(label, (amount * 100.0).to_fixed(0))
  }

  wait(time)
}

pub fn point_at(tab: BrowserTab, point: Vector) {
  pixel = pixel_of(tab, point)
  tab.point_at(canvas, pixel.x, pixel.y)
}

// What the Bow, Squat and Stretch sliders say.
pub fn sliders(tab: BrowserTab) -> List<Text> {
  ["Bow", "Squat", "Stretch"].map(label => tab.value(label))
}

// What the workbench says of each seam, such as "12 of 12 holding, tight".
pub fn seam_reports(tab: BrowserTab) -> List<Text> { tab.texts(css(".seams small")) }

// The lines of the incident book, which this opens.
pub fn book(tab: BrowserTab) -> List<Text> {
  tab.click("Incident book")
  tab.texts(css(".incidents p"))
}

// The book after Hail a cab, with the sleeve and the waistcoat as they were delivered.
pub const cab_book: List<Text> = [
  "Waistcoat 5 buttons popped in 1.0 s",
  "Sleeve 10 stitches raced in 0.3 s",
]

// The button of the book's newest run in a seam, such as "Seat".
pub fn replay_button(tab: BrowserTab, seam: Str) -> Text {
  row = book(tab).find_where(line => line.starts_with(seam)) else panic("it's not in the book")
  css(".incidents li:nth-child({row + 1}) button")
}

pub const as_delivered: List<Text> = [
  "12 of 12 holding, tight",
  "10 of 10 holding, tight",
  "5 of 5 holding, tight",
  "12 of 12 holding, loose",
  "10 of 10 holding, tight",
]
