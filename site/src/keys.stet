// The keyboard. Each chick's two keys are one above the other.
import widgets/shortcuts { Command, Keys }
import ./game { Beak, Move }

pub table feed_key(beak: Beak) -> Keys {
  :pip  => "1"
  :tuck => "2"
  :moss => "3"
  :dot  => "4"
}

pub table digest_key(beak: Beak) -> Keys {
  :pip  => "q"
  :tuck => "w"
  :moss => "e"
  :dot  => "r"
}

pub const drop_key: Keys = "d"

pub fn commands() -> List<Command<Move>> {
  var all = List<Command<Move>>()
  for beak in Beak.all {
    all.push(Command { id: Move.feed(beak), label: "Feed {beak.label}", keys: feed_key(beak) })
  }

  for beak in Beak.all {
    all.push(Command {
      id: Move.digest(beak),
      label: "Digest for {beak.label}",
      keys: digest_key(beak),
    })
  }

  all.push(Command { id: Move.drop, label: "Drop the letter", keys: drop_key })
  all
}
