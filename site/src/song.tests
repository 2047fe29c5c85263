import test_tabs
import ./helpers { open_game, start }
import ./notation { read_moves }

test "a cough has a sound of its own" {
  var game = start("antsee")
  var songs = List<List<Chirp>>()
  for move in read_moves("111q1dx") {
    game.play(move)
    songs.push(song_for(game))
  }

  cough = songs.pop() else panic("no move was played")
  expect not cough.is_empty() and not songs.has(cough)
}

test "turning the sound off is remembered" with test_tabs {
  tab = open_game()
  expect tab.attribute("Sound", "aria-pressed") == "true"
  tab.click("Sound")
  tab.reload()
  expect tab.attribute("Sound", "aria-pressed") == "false"
}
