// Keeps a hint's line and the whole island on the screen together, however small that is. It takes
// three steps, and they're all in this file and its style sheet.
// 1. `Fitting` measures the hint's tallest line, and gives that to the styles as --tallest-line.
// 2. fitting.css makes room for a line that tall. It shortens the list of lines, which then
//    scrolls by itself, and on a phone it shrinks the island.
// 3. `scroll_to_line` brings the line and the island into view. The theater calls it at each line,
//    and `Fitting` does after each measuring.
//
// It finds the parts by name: #island, its .sea, and the #hint and #line-N that captions.stet
// draws.
import page
import ./hints { Hint }

// The box around the whole page. `cue` is the line that's being acted.
pub view Fitting(hint: Hint?, cue: Int, children: view(), ...div) {
  var tallest_line = 0.0

  // How the lines wrap depends on the device's fonts, so they're measured once they've been drawn,
  // and again when the screen turns. A phone's height also changes as its bars slide away, which
  // mustn't undo a scroll by hand, so only a new width counts.
  task keep_fitted {
    restart on hint

    lines = hint?.beats.size else return
    _ = await Window.next_frame()
    loop {
      @tallest_line = height_of_tallest(lines)
      scroll_to_line(cue)
      width = page.rect("html")?.width
      while page.rect("html")?.width == width { await Window.wait_for(["resize"]) }
    }
  }

  <div class="fitting" class.staged={hint is not none} style.--tallest-line="{@tallest_line}px" ...>
    children()
  </div>
}

// In pixels.
fn height_of_tallest(lines: Int) -> F64 {
  var tallest = 0.0
  for index in 0..lines {
    if page.rect("#line-{index}") is some(box) { tallest = max(tallest, box.height) }
  }

  tallest
}

// On a screen that's too small for the hint's whole card, the island and the line matter most, and
// so they're scrolled to last.
pub fn scroll_to_line(index: Int) {
  Window.scroll_into_view("hint")
  Window.scroll_into_view("line-{index}")
  Window.scroll_into_view("island")
}
