// The keyboard's shortcuts.
import widgets/shortcuts { Command, Listener }
import ./building
import ./editing
import ./gestures
import ./playback
import ./rules/part { Part }
import ./selection
import ./steps
import ./workshop

pub type PageAction = play | skip | back | undo | redo
pub type BedAction = move(right: Int, up: Int) | tilt(degrees: Int) | remove
pub type PartAction = move(right: Int, up: Int) | remove

pub const page_commands: List<Command<PageAction>> = [
  Command { id: :play, label: "Send the dozen, or pause", keys: "p" },
  Command { id: :skip, label: "Skip to the end", keys: "e" },
  Command { id: :back, label: "Back to building, or cancel a drag", keys: "escape" },
  Command { id: :undo, label: "Undo", keys: "mod+z" },
  Command { id: :redo, label: "Redo", keys: "mod+shift+z" },
]

pub const bed_commands: List<Command<BedAction>> = [
  Command { id: :move(-10, 0), label: "Move left", keys: "left" },
  Command { id: :move(10, 0), label: "Move right", keys: "right" },
  Command { id: :move(0, 10), label: "Move up", keys: "up" },
  Command { id: :move(0, -10), label: "Move down", keys: "down" },
  Command { id: :tilt(-1), label: "Tilt left", keys: "shift+left" },
  Command { id: :tilt(1), label: "Tilt right", keys: "shift+right" },
  Command { id: :remove, label: "Remove", keys: "delete" },
]

pub const part_commands: List<Command<PartAction>> = [
  Command { id: :move(-10, 0), label: "Move 10 cm left", keys: "left" },
  Command { id: :move(10, 0), label: "Move 10 cm right", keys: "right" },
  Command { id: :move(0, 10), label: "Move 10 cm up", keys: "up" },
  Command { id: :move(0, -10), label: "Move 10 cm down", keys: "down" },
  Command { id: :remove, label: "Remove", keys: "delete" },
]

var listener = Listener()

pub fn press_on_page(event: KeyEvent) {
  chosen = @listener.press(event, page_commands) else return

  // During a drag, a shortcut only cancels the drag.
  if gestures.cancel() { return }
  match chosen {
    :play => playback.play_or_pause()
    :skip => playback.seek(playback.end_tick)
    :back => playback.close()
    :undo => steps.undo()
    :redo => steps.redo()
  }
}

pub fn press_on_picture(event: KeyEvent) {
  match selection.chosen {
    :bed(index) => press_on_bed(event, index)
    :part(part) => press_on_part(event, part)
    :nothing => {}
  }
}

// Only the canvas and a bed's letter listen for these, so sliders and tabs keep their arrow keys.
pub fn press_on_bed(event: KeyEvent, index: Int) {
  chosen = @listener.press(event, bed_commands) else return
  bed = workshop.built.beds[index]
  selection.choose(:bed(index))
  match chosen {
    :move(right, up) => building.move(index, bed.x + right, bed.y + up)
    :tilt(degrees) => building.tilt(index, bed.tilt + degrees)
    :remove => building.remove(index)
  }

  steps.commit()
}

pub fn press_on_part(event: KeyEvent, part: Part) {
  chosen = @listener.press(event, part_commands) else return
  (x, y) = part.place(workshop.design)
  selection.choose(:part(part))
  match chosen {
    :move(right, up) => editing.alter(part.moved_to(workshop.design, (x + right, y + up)))
    :remove => editing.alter(part.removed() else return)
  }
}
