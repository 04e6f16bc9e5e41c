// Helpers for the page tests: sizes of screen, and whether a box is in view.
import test_tabs { BoundingBox, BrowserTab, open_blank_tab }

// The narrowest phone, a common one, a phone on its side, a tablet and a small laptop.
pub const screens: List<(Int, Int)> = [(320, 568), (390, 800), (844, 390), (768, 1024), (1366, 650)]

// A touch screen gets larger buttons and text.
pub fn open_device(is_touch: Bool) -> BrowserTab {
  tab = open_blank_tab()
  if is_touch { tab.add_touch_screen() }
  tab.visit("/")
  tab
}

pub fn screen_box(width: Int, height: Int) -> BoundingBox {
  BoundingBox { x: 0.0, y: 0.0, width: F64(width), height: F64(height) }
}

// A page scrolls by whole pixels, so a box that it has scrolled to may stick out by less than one.
pub type Fit = exactly | to_a_pixel

fn allows(fit: Fit, overhang: F64) -> Bool {
  if fit == :exactly { overhang <= 0.0 } else { overhang < 1.0 }
}

pub fn fits_across(box: BoundingBox, frame: BoundingBox, fit: Fit = :exactly) -> Bool {
  allows(fit, frame.x - box.x) and allows(fit, (box.x + box.width) - (frame.x + frame.width))
}

pub fn fits_down(box: BoundingBox, frame: BoundingBox, fit: Fit = :exactly) -> Bool {
  allows(fit, frame.y - box.y) and allows(fit, (box.y + box.height) - (frame.y + frame.height))
}

pub fn is_within(box: BoundingBox, frame: BoundingBox, fit: Fit = :exactly) -> Bool {
  fits_across(box, frame, fit: fit) and fits_down(box, frame, fit: fit)
}
