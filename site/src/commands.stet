// The keys that work anywhere on the page.
import widgets/shortcuts { Command }
import ./game

pub type Action = hint | trouble | undo | redo

pub const all: List<Command<Action>> = [
  Command { id: :hint, label: "Take a hint", keys: "h" },
  Command { id: :trouble, label: "Show or hide the trouble spot", keys: "t" },
  Command { id: :undo, label: "Undo", keys: "mod+z" },
  Command { id: :redo, label: "Redo", keys: "mod+shift+z" },
]

pub fn run(chosen: Action, is_repeat: Bool) {
  // They all act on the open panel, which is out of sight behind the whole coat.
  if game.shows_whole_coat { return }
  match chosen {
    :hint => if not is_repeat { game.request_hint() }
    :trouble => game.toggle_trouble()
    :undo => game.play(:undo)
    :redo => game.play(:redo)
  }
}
