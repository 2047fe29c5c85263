// Writes a game's moves as one character each, which keeps years of saved games small.
import ./game { Move }

// Saved games depend on these, so they don't follow the keyboard's keys, though they match today.
table symbol(move: Move) -> Ascii {
  :feed(:pip)    => '1'
  :feed(:tuck)   => '2'
  :feed(:moss)   => '3'
  :feed(:dot)    => '4'
  :digest(:pip)  => 'q'
  :digest(:tuck) => 'w'
  :digest(:moss) => 'e'
  :digest(:dot)  => 'r'
  :cough(:pip)   => 'x'
  :cough(:tuck)  => 'c'
  :cough(:moss)  => 'v'
  :cough(:dot)   => 'b'
  :drop          => 'd'
}

table move_of(symbol: u8) -> Move? {
  '1'  => :feed(:pip)
  '2'  => :feed(:tuck)
  '3'  => :feed(:moss)
  '4'  => :feed(:dot)
  'q'  => :digest(:pip)
  'w'  => :digest(:tuck)
  'e'  => :digest(:moss)
  'r'  => :digest(:dot)
  'x'  => :cough(:pip)
  'c'  => :cough(:tuck)
  'v'  => :cough(:moss)
  'b'  => :cough(:dot)
  'd'  => :drop
  else => none
}

claim every move: Move { move_of(symbol(move)) == move }

pub fn write_moves(moves: [Move]) -> Text { moves.map(symbol).as_str() }

pub fn read_moves(text: Str) -> List<Move> { text.bytes.filter_map(move_of) }

pub proof fn moves_read_back(moves: [Move]) { claim read_moves(write_moves(moves)) == moves }

test "moves read back as they were written" (moves: List<Move>) {
  expect read_moves(write_moves(moves)) == moves
}
