// The hint that's being acted out.
import page
import ./hints { Hint }

const reading_time = 2800ms
const flying_time = 4500ms

pub var hint: Hint? = none
pub var cue = 0
pub live beat = @hint?.beats.get(@cue)

// The height of the hint's tallest line, in pixels, which the styles make room for.
pub var tallest_line = 0.0

pub fn show(take chosen: Hint) {
  @hint = chosen
  perform()
}

action perform() {
  restart if running

  beats = @hint?.beats else return
  for index, shown in beats {
    go_to(index)
    await sleep(if shown.act is :eloping(_, _) { flying_time } else { reading_time })
  }
}

pub fn hold_at(index: Int) {
  perform.stop()
  go_to(index)
}

// The styles leave room for the island and the hint's card together. On a screen that's too small
// even so, the island and the line matter most, and so they're scrolled to last.
fn go_to(index: Int) {
  @cue = index
  Window.scroll_into_view("hint")
  Window.scroll_into_view("line-{index}")
  Window.scroll_into_view("island")
}

// How the lines wrap depends on the device's fonts, so they're measured once they've been drawn.
pub fn fit_lines() {
  lines = @hint?.beats.size else return
  @tallest_line = 0.0
  for index in 0..lines {
    if page.rect("#line-{index}") is some(box) { @tallest_line = max(@tallest_line, box.height) }
  }

  go_to(@cue)
}

pub fn close() {
  perform.stop()
  @hint = none
}

// Whether a hint is on, and this bird has no part in it.
pub fn is_offstage(bird: Int) -> Bool { @beat is some(shown) and not shown.cast.has(bird) }
