// The keyboard's shortcuts.
import widgets/shortcuts { Command }
import ../rules/edits { grip_on, grip_on_end, step }
import ../rules/rhythm { Tier }
import ./drag
import ./editor
import ./library
import ./playback
import ./screen
import ./selection

pub type Action =
  | play
  | earlier(Int)
  | later(Int)
  | place(Tier)
  | delete
  | let_go
  | undo
  | redo
  | save
  | print
  | help

pub const page_commands: List<Command<Action>> = [
  Command { id: :undo, label: "Undo", keys: "mod+z" },
  Command { id: :redo, label: "Redo", keys: "mod+shift+z" },
  Command { id: :save, label: "Save in the library", keys: "mod+s" },
  Command { id: :print, label: "Go to the handout, and then print it", keys: "mod+p" },
  Command { id: :help, label: "Help", keys: "?" },
]

pub const editor_commands: List<Command<Action>> = [
  Command { id: :play, label: "Play or pause", keys: "p" },
  Command { id: :place(:atria), label: "Place an atrial impulse at the playhead", keys: "a" },
  Command { id: :place(:junction), label: "Place a junctional one", keys: "j" },
  Command { id: :place(:ventricles), label: "Place a ventricular one", keys: "v" },
  Command { id: :delete, label: "Delete the selected impulse or pause", keys: "delete" },
  Command { id: :let_go, label: "Call off a drag, or select nothing", keys: "escape" },
] + page_commands

// These work only while the focus is on the ladder or its lanes, since sliders and tabs need the
// same keys.
pub const ladder_commands: List<Command<Action>> = [
  Command {
    id: :earlier(step),
    label: "Move the selected impulse, or a pause's end, 10 ms earlier",
    keys: "left",
  },
  Command { id: :later(step), label: "Move it 10 ms later", keys: "right" },
  Command { id: :earlier(100), label: "Move it 100 ms earlier", keys: "shift+left" },
  Command { id: :later(100), label: "Move it 100 ms later", keys: "shift+right" },
  Command { id: :delete, label: "Delete it", keys: "backspace" },
]

var listener = shortcuts.Listener()

pub var shows_help = false

pub fn close_help() { @shows_help = false }

pub fn hear_page(event: KeyEvent) {
  commands = if screen.current == :editor { editor_commands[..] } else { page_commands[..] }
  action = @listener.press(in_latin(event), commands) else return
  if not event.repeat or action is :undo | :redo { run(action) }
}

// With an Arabic keyboard layout, a letter's shortcut goes by where its key is. That layout has a
// question mark of its own, too.
fn in_latin(take event: KeyEvent) -> KeyEvent {
  if event.key == "؟" { return KeyEvent { ..event, key: "?" } }
  letter = event.code.strip_prefix("Key") else return event
  if event.key.size == 1 { event } else { KeyEvent { ..event, key: letter.lower_ascii() } }
}

pub fn hear_ladder(event: KeyEvent) {
  if @listener.press(event, ladder_commands) is some(action) { run(action) }
}

pub fn run(action: Action) {
  match action {
    :play => playback.toggle()
    :earlier(ms) => nudge(-ms)
    :later(ms) => nudge(ms)
    :place(tier) => {
      editor.shift(:space(tier, playback.now), 0)
      Window.focus("ladder")
    }
    :delete => editor.remove_selected()
    :let_go => if editor.is_dragging { drag.cancel() } else { selection.clear() }
    :undo => editor.undo()
    :redo => editor.redo()
    :save => library.save()
    :print => if screen.current == :handout { Window.print() } else { screen.show(:handout) }
    :help => @shows_help = true
  }
}

// Holding a key down is one step to undo, which the ladder ends when the key comes up.
fn nudge(ms: Int) {
  if editor.is_dragging { return }
  if editor.selected is some(journey) {
    editor.shift(grip_on(journey), ms, run: "nudge")
  } else if editor.selected_pause is some(pause) {
    editor.shift(grip_on_end(pause), ms, run: "nudge")
  }
}
