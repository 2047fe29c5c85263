import ./helpers { start }
import ./notation { read_moves }

test "a cough has a sound of its own" {
  var game = start("antsee")
  var songs = List<List<Chirp>>()
  for move in read_moves("111q1dx") {
    game.play(move)
    songs.push(song_for(game))
  }

  cough = songs.pop() else panic("no move was played")
  expect not cough.is_empty() and not songs.has(cough)
}
