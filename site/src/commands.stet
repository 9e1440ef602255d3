// The keyboard's shortcuts.
import widgets/shortcuts { Command }
import ./gardener
import ./player
import ./wall { Heading }

pub type Action = play | season | prune | tie(Heading) | undo | redo

const main_commands: List<Command<Action>> = [
  Command { id: Action.play, label: "Play or stop", keys: "p" },
  Command { id: Action.season, label: "Let a season pass", keys: "s" },
  Command { id: Action.undo, label: "Undo", keys: "mod+z" },
  Command { id: Action.redo, label: "Redo", keys: "mod+shift+z" },
  Command { id: Action.prune, label: "Prune the chosen shoot", keys: "x" },
]

pub live commands = main_commands + Heading.all.map(tie_command)

var listener = shortcuts.Listener()

fn tie_command(heading: Heading) -> Command<Action> {
  Command { id: Action.tie(heading), label: "Tie it {heading.label}", keys: "{Int(heading) + 1}" }
}

pub fn press(event: KeyEvent) {
  // A key that's held down shouldn't age the tree by years.
  if event.repeat { return }
  chosen = @listener.press(event, @commands) else return
  match chosen {
    :play => player.toggle()
    :season => gardener.pass_season()
    :prune => gardener.prune()
    :tie(heading) => gardener.tie(heading)
    :undo => gardener.step_back()
    :redo => gardener.step_forward()
  }
}
