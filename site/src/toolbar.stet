// The commands, as buttons and as keyboard shortcuts.
import icons { Icon }
import widgets/shortcuts { Command }
import ./session

pub type Action = nudge | hint | close | undo | redo | switch_tool | help

pub const commands: List<Command<Action>> = [
  Command { id: :nudge, label: "Show a nudge", keys: "n" },
  Command { id: :hint, label: "Show a hint", keys: "h" },
  Command { id: :close, label: "Close the nudge or the hint", keys: "escape" },
  Command { id: :switch_tool, label: "Switch between Pair and Rule out", keys: "x" },
  Command { id: :undo, label: "Undo", keys: "mod+z" },
  Command { id: :redo, label: "Redo", keys: "mod+shift+z" },
  Command { id: :help, label: "Show this help", keys: "?" },
]

pub var shows_help = false

pub fn close_help() { @shows_help = false }

pub fn run(command: Action) {
  match command {
    :help => @shows_help = true
    :nudge => session.ask_for_nudge()
    :hint => session.ask_for_hint()
    :close => session.close_nudge_or_hint()
    :undo => session.step_back()
    :redo => session.step_forward()
    :switch_tool => session.choose_tool(if session.tool == :couple { :ruled_out } else { :couple })
  }
}

pub view Toolbar() {
  <div class="toolbar">
    <div class="segmented" role="group" aria-label="What a click or a drag does">
      <button aria-pressed={session.tool == :couple} on.click={session.choose_tool(:couple)}>
        <Icon name={icons.heart}/>"Pair"
      </button>
      <button aria-pressed={session.tool == :ruled_out} on.click={session.choose_tool(:ruled_out)}>
        <Icon name={icons.x}/>"Rule out"
      </button>
    </div>
    <button
      class="ghost icon"
      aria-label="Undo"
      data-tip="Undo"
      disabled={not session.history.can_undo()}
      on.click={run(:undo)}
    >
      <Icon name={icons.undo_2}/>
    </button>
    <button
      class="ghost icon"
      aria-label="Redo"
      data-tip="Redo"
      disabled={not session.history.can_redo()}
      on.click={run(:redo)}
    >
      <Icon name={icons.redo_2}/>
    </button>
    <button
      class="ghost icon"
      aria-label="Start over"
      data-tip="Start over"
      disabled={session.marks.is_empty()}
      on.click={session.start_over()}
    >
      <Icon name={icons.eraser}/>
    </button>
  </div>
}
