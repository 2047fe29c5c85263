// The card under each chick, which has its figures and its buttons.
import icons { Icon }
import ./advice { should_cough }
import ./game { Beak, Game, Move }
import ./hints
import ./keys
import ./lexicon { listed }
import ./wording { capital }

pub view Card(game: Game, beak: Beak, on.move: Move, on.look_up) {
  chick = game.chick(beak)

  <section class="chick {beak.name}" class.in-danger={game.is_hungry(beak)} aria-label={beak.label}>
    <div class="heading">
      <h2>{beak.label}</h2>
      <Feathers game={game} beak={beak}/>
    </div>
    if game.has_fledged(beak) {
      <p class="flown"><strong>"Fledged!"</strong>" "{chick.meals.join(", ")}</p>
    } else {
      <p class="letters sr-only">{chick.letters.upper_ascii()}</p>
      <p class="digested">
        if not chick.meals.is_empty() { <span class="sr-only">"Digested: "</span> }
        {chick.meals.join(", ")}
      </p>
      <Strength left={game.strength(beak)} full={game.weather.patience}/>
      <Ideas game={game} beak={beak} on.look_up={on.look_up()}/>
      <Buttons game={game} beak={beak} on.move={on.move(value)}/>
    }
  </section>
}

// The feathers that digesting would grow are drawn in outline.
view Feathers(game: Game, beak: Beak) {
  goal = game.weather.feathers_to_fledge
  grown = min(game.chick(beak).feathers(), goal)
  on_offer = game.chick(beak).feathers_on_offer()

  <div class="feathers" role="img" aria-label="{grown} of {goal} feathers">
    for i in 0..goal {
      <span class.grown={i < grown} class.on-offer={grown <= i < grown + on_offer}>
        <Icon name={icons.feather}/>
      </span>
    }
  </div>
}

view Strength(left: Int, full: Int) {
  <div class="strength">
    <div class="bar"><div style.width="{100 * left / full}%"></div></div>
    <p>
      if left == 0 { "Too hungry" } else { "Feed within " <b>{left}</b> }
    </p>
  </div>
}

// Each idea has its next letter in bold, since that's the one to watch for.
view Ideas(game: Game, beak: Beak, on.look_up) {
  letters = game.chick(beak).letters

  <button class="ideas plain" aria-label="Words for {beak.label}" on.click={on.look_up()}>
    if letters == "" {
      <span class="examples">"any word"</span>
      <span class="more">"see the list"</span>
    } else {
      ideas = hints.ideas(letters, game.in_sight().as_str())
      <span class="examples">
        if ideas.is_empty() {
          if hints.extensions(letters).is_empty() {
            "full up"
          } else {
            <span class="no-idea">"see the list"</span>
          }
        }
        for idea in ideas.first_items(3) { <Idea word={idea} next={letters.size}/> }
      </span>
      <span class="more">{listed.beginning_with(letters).size.with_noun("word", "words")}</span>
    }
  </button>
}

view Idea(word: Str, next: Int) {
  <span class="idea">{word[..next]}<b>{word[next..next + 1]}</b>{word[next + 1..]}</span>
}

// A button for a move that's refused can still be pressed, so that the page can say why.
view Buttons(game: Game, beak: Beak, on.move: Move) {
  feathers = game.chick(beak).feathers_on_offer()
  cough = if game.chick(beak).last_letter() is some(letter) {
    "Cough {capital(letter)}"
  } else {
    "Cough"
  }

  <div class="moves">
    <button
      class="feed"
      aria-label="Feed {beak.label}"
      aria-disabled={not game.allows(:feed(beak))}
      on.click={on.move(:feed(beak))}
    >
      "Feed {game.letter().map(capital) else ""}"
      <kbd>{keys.feed_key(beak)}</kbd>
    </button>
    <button
      class="digest"
      aria-label="Digest for {beak.label}"
      aria-disabled={not game.allows(:digest(beak))}
      on.click={on.move(:digest(beak))}
    >
      <span>
        if feathers > 0 { "Digest +{feathers}" } else { "Digest" }
      </span>
      <kbd>{keys.digest_key(beak)}</kbd>
    </button>
    <button
      class="cough"
      class.advised={should_cough(game, beak)}
      aria-label="{cough} for {beak.label}"
      aria-disabled={not game.allows(:cough(beak))}
      on.click={on.move(:cough(beak))}
    >
      <span>{cough}</span>
      <kbd>{keys.cough_key(beak)}</kbd>
    </button>
  </div>
}
