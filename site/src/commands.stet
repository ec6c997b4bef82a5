// The keyboard's shortcuts. The arrows are left to the sliders.
import widgets/shortcuts { Command }

pub type Action =
  | earlier_leg
  | later_leg
  | play
  | zoom_in
  | zoom_out
  | whole_shift
  | pan_left
  | pan_right
  | first_cursor
  | last_cursor
  | help

pub const all: List<Command<Action>> = [
  Command { id: :earlier_leg, label: "Earlier move or swing", keys: "k" },
  Command { id: :later_leg, label: "Later move or swing", keys: "j" },
  Command { id: :play, label: "Play or pause it", keys: "p" },
  Command { id: :first_cursor, label: "First cursor to its start", keys: "i" },
  Command { id: :first_cursor, label: "First cursor to its start", keys: "[" },
  Command { id: :last_cursor, label: "Last cursor to its end", keys: "o" },
  Command { id: :last_cursor, label: "Last cursor to its end", keys: "]" },
  Command { id: :zoom_in, label: "Zoom in", keys: "=" },
  Command { id: :zoom_out, label: "Zoom out", keys: "-" },
  Command { id: :whole_shift, label: "Whole shift", keys: "0" },
  Command { id: :pan_left, label: "Pan left", keys: "h" },
  Command { id: :pan_right, label: "Pan right", keys: "l" },
  Command { id: :help, label: "How it works", keys: "?" },
]

// A French keyboard needs Alt or AltGr to type these, and a shortcut does nothing with Alt held.
test "every action has a key that a French keyboard types without Alt" (action: Action) {
  expect all.any(command => command.id == action and not `~#{[|\^@]}€`.contains(command.keys))
}
