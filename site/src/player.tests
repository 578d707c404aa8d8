// What page tests share: a player who sees the seabed in millimeters.
import json
import test_tabs { BrowserTab, TestColor, css, open_blank_tab, wait }
import ./geometry/placement { Placement }
import ./geometry/plane { Vector, vector }
import ./lakes/journal { Journal, Page }
import ./lakes/place { Place }
import ./play/school { School }
import ./rules/formation { Formation, Pose }
import ./rules/lake { Lake }
import ./samples { poses_on }
import ./search/survey { survey }

// Few frames are needed, and each one is slow in a browser that has no graphics card.
pub fn open_game(address: Str = "/") -> BrowserTab {
  tab = open_blank_tab()
  tab.set_frame_rate(4)
  tab.visit(address)
  tab
}

pub fn open_on_touch_screen(address: Str, size: (Int, Int)? = none) -> BrowserTab {
  tab = open_blank_tab()
  tab.add_touch_screen()
  tab.set_frame_rate(4)
  if size is some((width, height)) { tab.resize(width, height) }
  tab.visit(address)
  tab
}

pub fn place_in_address(tab: BrowserTab) -> Place {
  Place.from_code(tab.address().strip_prefix("/?lake=") else "") else panic("no lake")
}

// The 10 m of seabed fill the shorter side of the picture.
fn pixel_of(tab: BrowserTab, place: Vector) -> Vector {
  box = tab.bounding_box(css(".stage"))
  vector(box.width, box.height) / 2.0 + place * (min(box.width, box.height) / 10_000.0)
}

pub fn color_at(tab: BrowserTab, canvas: Str, place: Vector) -> TestColor {
  pixel = pixel_of(tab, place)
  tab.color_at(css(canvas), pixel.x, pixel.y)
}

pub fn point_at(tab: BrowserTab, place: Vector) {
  pixel = pixel_of(tab, place)
  tab.point_at(css("#water"), pixel.x, pixel.y)
}

// Drags from one place to another, and doesn't let go.
pub fn carry(tab: BrowserTab, from: Vector, to: Vector) {
  point_at(tab, from)
  tab.pointer_down()
  point_at(tab, to)
}

pub fn drag(tab: BrowserTab, from: Vector, to: Vector) {
  carry(tab, from, to)
  tab.pointer_up()
}

pub fn put_finger(tab: BrowserTab, finger: Int, place: Vector) {
  pixel = pixel_of(tab, place)
  tab.finger_down(css("#water"), pixel.x, pixel.y, finger: finger)
}

pub fn slide_finger(tab: BrowserTab, finger: Int, place: Vector) {
  pixel = pixel_of(tab, place)
  tab.finger_move(css("#water"), pixel.x, pixel.y, finger: finger)
}

// Where the eels of a square begin.
pub const start = [
  vector(-900.0, -1300.0), vector(1300.0, -900.0), vector(900.0, 1300.0), vector(-1300.0, 900.0),
]

pub fn gaps(tab: BrowserTab) -> List<Text> { tab.texts(css(".crew .gap")) }

// The same gaps, as numbers of centimeters.
pub fn figures(tab: BrowserTab) -> List<Int> {
  gaps(tab).flat_map(gap => gap.words().list().filter_map(word => word.to_int()))
}

// The number of the eel whose head is drawn at each place, once they've had time to swim there.
pub fn eels_at(tab: BrowserTab, places: [Vector]) -> List<Int> {
  wait(1s)
  inks = [(255, 143, 122), (183, 242, 107), (108, 200, 255), (215, 162, 255)]
  places.filter_map(place => {
    color = color_at(tab, "#water", place)
    inks.find_where(
      ((r, g, b)) => (color.r - r).abs() + (color.g - g).abs() + (color.b - b).abs() < 40
    )
  })
}

// The corners at which a lantern's white middle is drawn.
pub fn lanterns(tab: BrowserTab, corners: [Vector]) -> List<Int> {
  wait(1s)
  [0, 1, 2, 3].filter(
    i => color_at(tab, "#water", corners[i]) == TestColor { r: 255, g: 255, b: 255, a: 255 }
  )
}

pub fn tally(tab: BrowserTab) -> Text { tab.texts(css(".tally p")).join("") }

pub fn caption(tab: BrowserTab) -> Text { tab.texts(css(".caption p")).join("") }

// What the cards in Lakes say, once the complete lakes have been checked.
pub fn cards(tab: BrowserTab) -> List<Text> {
  wait(1s)
  tab.texts(css(".cards small"))
}

// The corners of each fit that a lake advertises.
pub fn answers(lake: Lake) -> List<List<Vector>> {
  survey(lake).entries.map(entry => Placement.of(entry.pose).corners(lake.formation))
}

// Regroups, and brings the first and third eels to two places. It doesn't let go of the last.
pub fn carry_to(tab: BrowserTab, first: Vector, third: Vector, formation: Formation = :square) {
  tab.click("Regroup")
  school = School(formation)
  drag(tab, school.corner(0), first)
  carry(tab, school.corner(2), third)
}

pub fn play(tab: BrowserTab, corners: [Vector], formation: Formation = :square) {
  carry_to(tab, corners[0], corners[2], formation: formation)
  tab.pointer_up()
}

// Lets go on four corners, with whichever eels the formation needs on them.
pub fn play_on(tab: BrowserTab, formation: Formation, points: [(Int, Int)]) {
  pose = poses_on(formation, points).first() else panic("it doesn't have these corners")
  play(tab, Placement.of(pose).corners(formation), formation: formation)
}

// Writes the journal as another tab would, and says that the lake is complete.
pub fn save_finds(tab: BrowserTab, place: Place, finds: List<Pose>) {
  var journal = Journal {}
  journal.pages[place.code()] = Page { finds, is_complete: true }
  tab.store(:local, "journal", json.encode(journal))
}

// The outlines of the player's own shapes, as the buttons beside the lake draw them.
pub fn offered(tab: BrowserTab) -> List<Text> {
  List.filled_by(tab.count(css("[aria-label='Your formations'] button")), i => {
    tab.attribute(css(".own-tools [aria-label='Shape {i + 1}'] polygon"), "points") else ""
  })
}
