// The keyboard. Each chick's keys are in the same order as the chicks, a row for each move.
import widgets/shortcuts { Command, Keys }
import ./game { Beak, Move }

pub table feed_key(beak: Beak) -> Keys {
  :pip  => "1"
  :tuck => "2"
  :moss => "3"
  :dot  => "4"
}

pub table digest_key(beak: Beak) -> Keys {
  :pip  => "q"
  :tuck => "w"
  :moss => "e"
  :dot  => "r"
}

pub table cough_key(beak: Beak) -> Keys {
  :pip  => "x"
  :tuck => "c"
  :moss => "v"
  :dot  => "b"
}

pub const drop_key: Keys = "d"
pub const skip_key: Keys = "s"
pub const take_back_key: Keys = "z"

pub type Action = play(Move) | skip | take_back

fn command(action: Action, label: Str, keys: Keys) -> Command<Action> {
  Command { id: action, label, keys }
}

pub fn commands() -> List<Command<Action>> {
  Beak.all.map(beak => command(:play(:feed(beak)), "Feed {beak.label}", feed_key(beak)))
    + Beak.all.map(
      beak => command(:play(:digest(beak)), "Digest for {beak.label}", digest_key(beak))
    )
    + Beak.all.map(beak => command(:play(:cough(beak)), "Cough for {beak.label}", cough_key(beak)))
    + [
      command(:play(:drop), "Drop the letter", drop_key),
      command(:skip, "Skip unwanted letters", skip_key),
      command(:take_back, "Take back a move", take_back_key),
    ]
}
