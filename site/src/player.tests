// What page tests share: a player who sees the seabed in millimeters.
import test_tabs { BrowserTab, TestColor, css, open_blank_tab, wait }
import ./geometry/plane { Vector, vector }

// Few frames are needed, and each one is slow in a browser that has no graphics card.
pub fn open_game(address: Str = "/") -> BrowserTab {
  tab = open_blank_tab()
  tab.set_frame_rate(4)
  tab.visit(address)
  tab
}

// The 10 m of seabed fill the shorter side of the picture.
pub fn pixel_of(tab: BrowserTab, place: Vector) -> Vector {
  box = tab.bounding_box(css(".stage"))
  vector(box.width, box.height) / 2.0 + place * (min(box.width, box.height) / 10_000.0)
}

pub fn color_at(tab: BrowserTab, canvas: Str, place: Vector) -> TestColor {
  pixel = pixel_of(tab, place)
  tab.color_at(css(canvas), pixel.x, pixel.y)
}
