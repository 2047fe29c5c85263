// The lemmas behind day.stet's claims. None of this runs.
//
// The main one is `plan_wins`. It follows the game a bite at a time, and shows that each chick
// always holds the start of its next word, and has missed only the bites that `interleave` let it
// miss.
part of day

proof fn strands_are_interleaved(bites: [Bite], courses: [Course]) {
  require every beak: Beak { share(bites, beak) == strand(courses, beak) }
  claim is_interleaving_of(bites, courses)

  prove every beak: Beak {
    share(bites, beak).map(bite => u8(bite.letter))
      == courses_for(courses, beak).flat_map(course => course.word.bytes)
  } by {
    spelling_keeps_the_letters(courses_for(courses, beak))
  }
}

proof fn spelling_keeps_the_letters(courses: [Course]) {
  claim courses.flat_map(spelled).map(bite => u8(bite.letter))
    == courses.flat_map(course => course.word.bytes)

  if courses.size > 0 { spelling_keeps_the_letters(courses[..courses.size - 1]) }
}

// The bites interleave just enough words for each chick, in time, and the supply begins with them.
spec fn is_good_order(
  weather: Weather,
  courses: [Course],
  bites: [Bite],
  supply: [Letter],
) -> Bool {
  bites.size < supply.size
    and (every i, bite in bites { supply[i] == bite.letter })
    and (every beak: Beak { is_just_enough(courses_for(courses, beak), weather) })
    and (every beak: Beak { share(bites, beak) == strand(courses, beak) })
    and every count in 0..=bites.size { is_in_time(bites[..count], courses, weather) }
}

// The chick has had the first `count` bites of its own courses, and has digested each whole word.
spec fn has_eaten(chick: Chick, own: [Course], count: Int) -> Bool {
  done = chick.meals.size
  done <= own.size
    and chick.growth() == feathers_in(own[..done])
    and count == own[..done].flat_map(spelled).size + chick.letters.size
    and if done == own.size {
      chick.letters.size == 0
    } else {
      chick.letters.size < own[done].word.size
        and chick.letters.bytes == own[done].word.bytes[..chick.letters.size]
    }
}

// The game is where the plan has it after these bites.
spec fn is_on_course(game: Game, courses: [Course], done: [Bite]) -> Bool {
  game.served.size == done.size
    and every beak: Beak { is_chick_on_course(game, beak, courses, done) }
}

spec fn is_chick_on_course(game: Game, beak: Beak, courses: [Course], done: [Bite]) -> Bool {
  opaque

  chick = game.chick(beak)
  has_eaten(chick, courses_for(courses, beak), share(done, beak).size)
    and chick.hunger < game.weather.patience
    and (chick.growth() >= game.weather.feathers_to_fledge or chick.hunger == missed(done, beak))
}

// A chick fledges on its last bite, and until then its next bite is the next letter of its word.
proof fn where_it_is(chick: Chick, own: [Course], count: Int, weather: Weather) {
  require has_eaten(chick, own, count) and is_just_enough(own, weather)

  spec bites = own.flat_map(spelled)
  claim count <= bites.size
  claim (count == bites.size) == (chick.meals.size == own.size)
  claim (count == bites.size) == (chick.growth() >= weather.feathers_to_fledge)
  claim if count < bites.size {
    bites[count] == spelled(own[chick.meals.size])[chick.letters.size]
  }

  done = chick.meals.size
  if done < own.size {
    prove own == own[..done] + [own[done]] + own[done + 1..]
    prove every course in own { course.word.size >= 3 }
  }
}

// The plan has got as far as this bite.
spec fn is_next(game: Game, courses: [Course], bites: [Bite], at: Int) -> Bool {
  is_good_order(game.weather, courses, bites, game.all_letters())
    and 0 <= at < bites.size
    and is_on_course(game, courses, bites[..at])
}

// The next bite is the next letter of its chick's word.
proof fn next_bite(game: Game, courses: [Course], bites: [Bite], at: Int) {
  require is_next(game, courses, bites, at)

  spec bite = bites[at]
  spec chick = game.chick(bite.beak)
  spec own = courses_for(courses, bite.beak)
  claim has_eaten(chick, own, share(bites[..at], bite.beak).size)
  claim chick.meals.size < own.size and bite == spelled(own[chick.meals.size])[chick.letters.size]
  claim chick.growth() < game.weather.feathers_to_fledge and game.letter() == bite.letter
  claim share(bites[..at + 1], bite.beak).size == share(bites[..at], bite.beak).size + 1
  claim missed(bites[..at + 1], bite.beak) == 0

  prove bites == bites[..at] + [bite] + bites[at + 1..]
  where_it_is(chick, own, share(bites[..at], bite.beak).size, game.weather)
}

proof fn bite_is_allowed(game: Game, courses: [Course], bites: [Bite], at: Int) {
  require is_next(game, courses, bites, at)
  claim if game.refusal(:feed(bites[at].beak)) returns refusal { refusal is none }

  bite = bites[at]
  chick = game.chick(bite.beak)
  next_bite(game, courses, bites, at)
  prove every beak: Beak {
    is_chick_on_course(game, beak, courses, bites[..at])
      and game.chick(beak).hunger < game.weather.patience
  }

  prove courses_for(courses, bite.beak)[chick.meals.size].word.bytes
    .starts_with(chick.letters.bytes + [bite.letter])
}

// The other chicks are a little hungrier after that, but none is too hungry.
proof fn others_wait(before: Game, after: Game, courses: [Course], bites: [Bite], at: Int) {
  require is_next(before, courses, bites, at) and follows(before, :feed(bites[at].beak), after)
  claim every other: Beak {
    other == bites[at].beak or is_chick_on_course(after, other, courses, bites[..at + 1])
  }

  prove every other: Beak {
    if other != bites[at].beak { is_chick_on_course(after, other, courses, bites[..at + 1]) }
  } by {
    prove after.chick(other).hunger
      == before.chick(other).hunger
        + if before.chick(other).growth() >= before.weather.feathers_to_fledge { 0 } else { 1 }
    prove share(bites[..at + 1], other).size >= strand(courses, other).size
      or missed(bites[..at + 1], other) < before.weather.patience
    prove share(bites[..at + 1], other) == share(bites[..at], other)
    prove missed(bites[..at + 1], other) == missed(bites[..at], other) + 1
    where_it_is(
      before.chick(other),
      courses_for(courses, other),
      share(bites[..at], other).size,
      before.weather,
    )
  }
}

proof fn word_goes_on(before: Game, after: Game, courses: [Course], bites: [Bite], at: Int) {
  require is_next(before, courses, bites, at) and not bites[at].ends_word
  require follows(before, :feed(bites[at].beak), after)
  claim is_on_course(after, courses, bites[..at + 1])

  beak = bites[at].beak
  next_bite(before, courses, bites, at)
  others_wait(before, after, courses, bites, at)
  prove is_chick_on_course(after, beak, courses, bites[..at + 1])
}

proof fn word_is_whole(before: Game, after: Game, courses: [Course], bites: [Bite], at: Int) {
  require is_next(before, courses, bites, at) and bites[at].ends_word
  require follows(before, :feed(bites[at].beak), after)
  claim if after.refusal(:digest(bites[at].beak)) returns refusal { refusal is none }

  beak = bites[at].beak
  next_bite(before, courses, bites, at)
  others_wait(before, after, courses, bites, at)
  prove after.chick(beak).letters == courses_for(courses, beak)[before.chick(beak).meals.size].word
  prove listed.words.has(after.chick(beak).letters)
  prove after.chick(beak).growth() < after.weather.feathers_to_fledge
  prove every other: Beak { after.chick(other).hunger < after.weather.patience }
  prove after.letters_left() > 0
}

proof fn word_is_digested(
  before: Game,
  fed: Game,
  after: Game,
  courses: [Course],
  bites: [Bite],
  at: Int,
) {
  require is_next(before, courses, bites, at) and bites[at].ends_word
  require follows(before, :feed(bites[at].beak), fed)
    and follows(fed, :digest(bites[at].beak), after)
  claim is_on_course(after, courses, bites[..at + 1])

  beak = bites[at].beak
  own = courses_for(courses, beak)
  done = before.chick(beak).meals.size
  next_bite(before, courses, bites, at)
  others_wait(before, fed, courses, bites, at)
  prove own[..done + 1] == own[..done] + [own[done]]
  prove feathers_in(own[..done + 1]) == feathers_in(own[..done]) + own[done].word.size - 2
  prove fed.chick(beak).letters.size == own[done].word.size
  prove after.chick(beak).meals == before.chick(beak).meals + [fed.chick(beak).letters]
  prove after.chick(beak).growth() == before.chick(beak).growth() + own[done].word.size - 2
  prove is_chick_on_course(after, beak, courses, bites[..at + 1])
  prove every other: Beak {
    if other != beak {
      is_chick_on_course(fed, other, courses, bites[..at + 1])
        and is_chick_on_course(after, other, courses, bites[..at + 1])
    }
  }
}

proof fn all_have_fledged(game: Game, courses: [Course], bites: [Bite]) {
  require is_good_order(game.weather, courses, bites, game.all_letters())
  require is_on_course(game, courses, bites)
  claim every beak: Beak { game.chick(beak).growth() >= game.weather.feathers_to_fledge }

  prove every beak: Beak { game.chick(beak).growth() >= game.weather.feathers_to_fledge } by {
    where_it_is(game.chick(beak), courses_for(courses, beak), share(bites, beak).size, game.weather)
  }
}

proof fn move_is_played(weather: Weather, supply: [Letter], moves: [Move], n: Int) {
  require 0 <= n < moves.size and is_winning(weather, supply, moves) returns _
  require is_winning.given(weather, supply, moves).reaches(n)
  require if is_winning.given(weather, supply, moves)
      .after(n).game
      .refusal(moves[n]) returns refusal {
    refusal is none
  }

  claim is_winning.given(weather, supply, moves).reaches(n + 1)
  claim follows(
    is_winning.given(weather, supply, moves).after(n).game,
    moves[n],
    is_winning.given(weather, supply, moves).after(n + 1).game,
  )
}

// By induction, the plan is still on course after any number of its bites.
proof fn plan_is_followed(
  weather: Weather,
  courses: [Course],
  bites: [Bite],
  supply: [Letter],
  plan: [Move],
  count: Int,
) {
  require is_good_order(weather, courses, bites, supply) and 0 <= count <= bites.size
  require plan == plan_for(bites) and is_winning(weather, supply, plan) returns _
  decreases count

  spec moves = plan_for(bites[..count]).size
  claim is_winning.given(weather, supply, plan).reaches(moves)
  claim is_winning.given(weather, supply, plan).after(moves).game.weather == weather
  claim is_winning.given(weather, supply, plan).after(moves).game.all_letters() == supply
  claim is_on_course(
    is_winning.given(weather, supply, plan).after(moves).game,
    courses,
    bites[..count],
  )

  if count == 0 {
    new_game_is_on_course(is_winning.given(weather, supply, plan).after(0).game, courses)
    return
  }

  at = count - 1
  made = plan_for(bites[..at]).size
  plan_is_followed(weather, courses, bites, supply, plan, at)
  moves_of_bite(bites, at)
  before = is_winning.given(weather, supply, plan).after(made).game
  bite_is_allowed(before, courses, bites, at)
  move_is_played(weather, supply, plan, made)
  fed = is_winning.given(weather, supply, plan).after(made + 1).game
  if bites[at].ends_word {
    word_is_whole(before, fed, courses, bites, at)
    move_is_played(weather, supply, plan, made + 1)
    word_is_digested(
      before,
      fed,
      is_winning.given(weather, supply, plan).after(made + 2).game,
      courses,
      bites,
      at,
    )
  } else {
    word_goes_on(before, fed, courses, bites, at)
  }
}

proof fn new_game_is_on_course(game: Game, courses: [Course]) {
  require game.served.is_empty() and every beak: Beak { game.chick(beak).is_new() }
  claim is_on_course(game, courses, [])
}

proof fn moves_of_bite(bites: [Bite], at: Int) {
  require 0 <= at < bites.size

  spec made = plan_for(bites[..at]).size
  claim plan_for(bites[..at + 1]).size == made + if bites[at].ends_word { 2 } else { 1 }
  claim plan_for(bites[..at + 1]).size <= plan_for(bites).size
  claim plan_for(bites)[made] == :feed(bites[at].beak)
  claim if bites[at].ends_word { plan_for(bites)[made + 1] == :digest(bites[at].beak) }
}

// The plan wins, whichever words were chosen and however the turns fell.
proof fn plan_wins(
  weather: Weather,
  courses: [Course],
  bites: [Bite],
  supply: [Letter],
  plan: [Move],
) {
  require is_good_order(weather, courses, bites, supply) and plan == plan_for(bites)
  claim if is_winning(weather, supply, plan) returns wins { wins }

  if is_winning(weather, supply, plan) returns _ {
    plan_is_followed(weather, courses, bites, supply, plan, bites.size)
    prove bites[..bites.size] == bites
    all_have_fledged(is_winning.given(weather, supply, plan).after(plan.size).game, courses, bites)
  }
}

proof fn strand_has_bites(courses: [Course]) {
  require courses.size > 0
  claim strand(courses, courses[0].beak).size > 0

  prove courses == [courses[0]] + courses[1..]
}
