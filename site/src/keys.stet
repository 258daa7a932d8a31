// The keyboard's shortcuts.
import widgets/shortcuts { Command }
import ./pointer
import ./rules/viewer { Viewer }
import ./state

pub type Action =
  | flip
  | previous_day
  | next_day
  | previous_stretch
  | next_stretch
  | zoom_in
  | zoom_out
  | escape

pub const commands: List<Command<Action>> = [
  Command { id: :flip, label: "Flip the axis", keys: "f" },
  Command { id: :previous_day, label: "Previous day", keys: "left" },
  Command { id: :next_day, label: "Next day", keys: "right" },
  Command { id: :previous_stretch, label: "Previous stretch", keys: "p" },
  Command { id: :next_stretch, label: "Next stretch", keys: "n" },
  Command { id: :zoom_in, label: "Zoom in", keys: "plus" },
  Command { id: :zoom_out, label: "Zoom out", keys: "-" },
  Command { id: :escape, label: "Cancel a drag, or select all", keys: "escape" },
]

var listener = shortcuts.Listener()

pub fn press(event: KeyEvent) {
  claim never uses Viewer.select except [perform]

  if event.in_text_field or is_menu_open() { return }
  perform(@listener.press(event, commands) else return)
}

// The table's menus let their keys bubble up to the page. Tooltips and notices are popovers too.
fn is_menu_open() -> Bool { not Window.find(".trips :popover-open", "").is_empty() }

fn perform(chosen: Action) {
  claim if chosen == :flip {
    state.looking.axis != old state.looking.axis
      and state.looking.selection == old state.looking.selection
  }

  match chosen {
    :flip => state.flip()
    :previous_day => state.select_and_frame(state.looking.previous_day())
    :next_day => state.select_and_frame(state.looking.next_day())
    :previous_stretch =>
      state.select_and_frame(state.open.ledger.previous_stretch(state.looking.selection))
    :next_stretch => state.select_and_frame(state.open.ledger.next_stretch(state.looking.selection))
    :zoom_in => state.zoom_in()
    :zoom_out => state.zoom_out()
    :escape => if pointer.is_dragging { pointer.cancel() } else { state.select_all() }
  }
}
