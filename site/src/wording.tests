import ./advice { should_cough }
import ./helpers { played }

test "digesting isn't said to make room in a chick that would fly off" {
  expect refusal_report(played("almonda", "111111"), :begins_no_word(:pip))
    == "No listed word begins with ALMONDA. Digest ALMOND to fledge Pip."
}

test "after the last letter, each chick that must cough is named, with how often" {
  // Each digests STORK, and then they hold HER, HERA, HERAL and BACKWAR.
  moves = "1234".repeat(5) + "qwer" + "1234".repeat(3) + "2343444"
  game = played("ssssttttoooorrrrkkkk" + "hhhbeeearrrcaaklwar", moves)
  expect report(game) == "Dot has BACKWAR. Tuck must cough once, Moss twice, and Dot 3 times."
  expect Beak.all.map(beak => should_cough(game, beak)) == [false, true, true, true]
}
