import test_tabs { BrowserTab, css, open_blank_tab, open_tab }
import ./playing { Who, link_shown, nest_of, tally }

with test_tabs

fn point_at(tab: BrowserTab, bird: Who) { tab.point_at(css(nest_of(bird)), 100.0, 80.0) }

test "dragging a bird to a neighbor pairs them, and doing it again changes nothing" {
  tab = open_tab("/")
  for _ in 0..2 {
    tab.drag(css(nest_of(:eli)), css(nest_of(:hana)))
    expect link_shown(tab, :eli, :hana) == "couple" and tally(tab)[0] == "1 of 4"
  }
}

test "a drag that ends on a stranger, back at home or in the sea pairs nobody" {
  tab = open_tab("/")
  point_at(tab, :ada)
  tab.pointer_down()
  point_at(tab, :ben)
  expect tab.count(css(".supposed, .courting")) == 2
  match each(some(Who.cleo), some(Who.ada), none) {
    some(bird) => point_at(tab, bird)
    none => tab.point_at(css("h1"), 5.0, 5.0)
  }

  tab.pointer_up()
  point_at(tab, :ben)
  expect tally(tab)[0] == "0 of 4" and tab.count(css(".supposed, .courting")) == 0
}

fn hold_ada_over_dot() -> BrowserTab {
  tab = open_blank_tab()
  tab.add_touch_screen()
  tab.visit("/")
  tab.finger_down(css(nest_of(:ada)), 100.0, 80.0)
  tab.finger_move(css(nest_of(:dot)), 100.0, 80.0)
  tab
}

test "a finger can drag a bird, and a stray tap by another doesn't drop it" {
  tab = hold_ada_over_dot()
  tab.finger_down(css("#island"), 20.0, 20.0, finger: 2)
  tab.finger_up(finger: 2)
  expect link_shown(tab, :ada, :dot) == "open"
  tab.finger_up()
  expect link_shown(tab, :ada, :dot) == "couple"
}

test "a drag that turns into a pinch pairs nobody" {
  tab = hold_ada_over_dot()
  tab.finger_down(css("#island"), 20.0, 300.0, finger: 2)
  tab.finger_move(css("#island"), 20.0, 20.0, finger: 2)
  tab.finger_up(finger: 2)
  tab.finger_up()
  expect tally(tab)[0] == "0 of 4" and tab.count(css(".supposed, .courting")) == 0
}

test "a drag that the browser cancels pairs nobody, then or at the next touch" {
  tab = hold_ada_over_dot()
  expect tab.count(css(".supposed, .courting")) == 2
  tab.cancel_touch()
  expect tab.count(css(".supposed, .courting")) == 0
  tab.tap(css(nest_of(:dot)))
  expect tally(tab)[0] == "0 of 4"
}
