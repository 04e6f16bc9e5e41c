// The hint that's being acted out.
import ./fitting
import ./hints { Hint }

const reading_time = 2800ms
const flying_time = 4500ms

pub var hint: Hint? = none
pub var cue = 0
pub live beat = @hint?.beats.get(@cue)

pub fn show(take chosen: Hint) {
  @hint = chosen
  perform()
}

action perform() {
  restart if running

  beats = @hint?.beats else return
  for index, shown in beats {
    go_to(index)
    await sleep(if shown.act is :eloping(_, _) { flying_time } else { reading_time })
  }
}

pub fn hold_at(index: Int) {
  perform.stop()
  go_to(index)
}

fn go_to(index: Int) {
  @cue = index
  fitting.scroll_to_line(index)
}

pub fn close() {
  perform.stop()
  @hint = none
}

// Whether a hint is on, and this bird has no part in it.
pub fn is_offstage(bird: Int) -> Bool { @beat is some(shown) and not shown.cast.has(bird) }
