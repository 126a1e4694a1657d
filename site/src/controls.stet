// The line that says what to do next, and the buttons and keys that do it.
import widgets/shortcuts { Command }
import ./play

pub type Action =
  | left
  | right
  | up
  | down
  | look_left
  | look_right
  | look_up
  | look_down
  | tie
  | pull
  | wish(position: Int)
  | back_out

// As a constant, this would stop the proof of app.stet's claim about asking first.
pub fn commands() -> List<Command<Action>> {
  [
    Command { id: :left, label: "Steer left", keys: "left" },
    Command { id: :right, label: "Steer right", keys: "right" },
    Command { id: :up, label: "Steer up", keys: "up" },
    Command { id: :down, label: "Steer down", keys: "down" },
    Command { id: :look_left, label: "Look in on the home to the left", keys: "shift+left" },
    Command { id: :look_right, label: "Look in on the home to the right", keys: "shift+right" },
    Command { id: :look_up, label: "Look in on the home above", keys: "shift+up" },
    Command { id: :look_down, label: "Look in on the home below", keys: "shift+down" },
    Command { id: :tie, label: "Tie a knot", keys: "k" },
    Command { id: :pull, label: "Pull, or let go", keys: "p" },
    Command { id: :wish(0), label: "Choose or clear the first wish", keys: "1" },
    Command { id: :wish(1), label: "Choose or clear the second wish", keys: "2" },
    Command { id: :wish(2), label: "Choose or clear the third wish", keys: "3" },
    Command {
      id: :back_out,
      label: "Close the card, clear the choice, or else unpick",
      keys: "escape",
    },
  ]
}

// `is_repeat` is true of a key that's being held down.
pub fn run(action: Action, is_repeat: Bool) {
  if is_repeat and action is :tie | :pull | :wish(_) | :back_out { return }
  match action {
    :left => play.nudge(-1.0, 0.0)
    :right => play.nudge(1.0, 0.0)
    :up => play.nudge(0.0, -1.0)
    :down => play.nudge(0.0, 1.0)
    :look_left => play.look(-1, 0)
    :look_right => play.look(1, 0)
    :look_up => play.look(0, 1)
    :look_down => play.look(0, -1)
    :tie => play.tie()
    :pull => play.pull_or_let_go()
    :wish(position) => if play.world.wishes.open.get(position) is some(wish) {
      play.choose_quest(:wish(wish))
    }
    :back_out if play.card_home is not none => play.close_card()
    :back_out if play.world.quest is not none => play.clear_quest()
    :back_out => play.unpick()
  }
}

fn hint() -> Text {
  needle = play.world.needle
  match needle.phase {
    :in_shaft if play.world.block.friendships.count() > 0 =>
      "Tap a home to see who they know, or sew again."
    :in_shaft => "Drag the elevator sideways, out of its shaft."
    :rewinding => "The cloth falls flat, and the cable winds back in."
    _ if needle.cloth.is_tight() => {
      doorways = needle.cloth.doorways().size.with_noun("doorway is", "doorways are")
      "{doorways} open. Let go to strand everyone where they stand."
    }
    _ if play.is_pulling => "Tighter… nobody can cross until the sides touch."
    _ if not play.would_open_doorways => "Keep going sideways. A pleat takes three homes."
    :resting => "Pull the tassel! Or drag the needle on, and knot this home to another."
    else => "Put the needle down in a home to tie a knot there."
  }
}

pub view Controls() {
  <div class="controls">
    <p class="hint" role="status">{hint()}</p>
    <button class="ghost" disabled={not play.world.needle.cloth.is_sewn()} on.click={play.unpick()}>
      "Unpick"
    </button>
    <button
      class="primary"
      disabled={not play.would_open_doorways}
      on.click={play.pull_or_let_go()}
    >
      if play.is_pulling { "Let go" } else { "Pull" }
    </button>
  </div>
}
