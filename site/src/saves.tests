// A game is saved as its moves, and is played again from them at each visit. So the games that
// players have saved depend on the word list, on the form of the journal, and on each day's letters
// (see day.tests). If one of these tests fails, the change would lose those games or cut them
// short.
import json
import ./game { Beak }
import ./helpers { fingerprint, todays_nest, winning_moves }
import ./journal { Journal }
import ./lexicon { listed }

// A new word harms no saved game. Name it here when it joins the list, and it has to stay too.
const later_text = """
  adjacent aircraft aliases allayed allaying allays amassed amasses amassing analyst analysts
  annexed annexes annexing anymore appendix arrayed arraying aspired aspires aspiring asterisk
  attitude audience availed availing averaged averages avowed avowing barer barest basement
  bathroom bedtime bedtimes bestowed bestows bettered betters birthday blanked blanking blunted
  blunting blunts bottomed braved braves braving breezed breezing briars briefer briefest browned
  browning browns buffered buffers buntings busied busies busying calmed calming calms campaign
  capacity carriers champion cheerful chorused cleanest clearer clearest closer closest colorful
  compound contrast coolest coverage cowboys crated crating crisper crispest cubed cubing currents
  customer damper dampest darkness darlings daybreak decrease defeated deluged deluges deluging
  denoted denotes denoting dinosaur dirtied dirties dirtying disaster dished dishing distance
  district ditched ditching divorce divorced divorces doctored doorbell doughnut drawings driest
  droughts duller dullest eighteen electron elephant elevator eligible emailed emailing emperor
  emperors employee employer emptier emptiest endings entitled entrance ethical everyday evidence
  exposure fainter faintest fancier fanciest farthest faster fastest fathered faulted faulting
  featured feelings ferments ferried ferrying festival fielded fielding financed finances finer
  finest fingered fireman firemen firework firmer firmest fitter fittest flamingo flecked flecking
  fleeced fleecing football forbade forehead forgiven fouler foulest fountain fourteen freedoms
  freer freest freezer freezers friendly fronted fronting funneled furthers furthest gamed gaming
  gardened gated gateway gateways gating generals gloved gloving goldfish goodbye goodbyes graduate
  grandma grandmas grandpa grandpas grandson grateful graver gravest grays greens gutsier gutsiest
  haircut haircuts handbag handbags handler handlers handsome hanged harbored hardship headache
  hedged hedgehog hedging heeled heeling hillside hilltop hilltops holed holing homed homeland
  homework homing honestly horrible hospital humbler humblest hundreds idler idlest improper
  incurred indirect industry interval inverse journal journals judgment juiced juicing kangaroo
  kindness knighted ladybird ladybug ladybugs lanced lancing laughter leaner leanest lemonade
  lexicon lexicons lifeboat lifetime lightest lipstick loaned loaning lobbied lobbying longer
  longest lowest lumbered lumbers macros magazine majority marriage mattered mattress meaner
  meanest meatball medicine mellower mermaid mermaids messaged midnight millions minded minding
  minister mosquito mothered motioned motored motoring mushroom musician narrower nearer nearest
  necklace neighbor nineteen notebook numeric obstruct openings outdoors overcoat overflow overlaps
  override pajamas paler palest pancake pancakes papered papering paraded parading partied partying
  penciled pictured pinks pioneer pioneers pleasant pleasure poisoned politics pressure prevail
  prevails preview previews princess prisoner prized prizing profiled prohibit publicly purchase
  purples pursed pursing quested questing quieter quietest railed railing railroad rationed
  reaction readings rebuffed rebuffs recently reds refereed relation reliance reporter republic
  research riddled riddling roomed rooming rounder roundest sailboat sandwich sayings schemed
  scheming scissors seashell seashore seasoned serviced services shedding shelved shelving shier
  shiest shoelace sidewalk singled singling skeleton skirted skirting slacker slackest slighter
  slimmed slimming slims slower slowest smarter smartest smoother snowball snowfall snowmen
  solution sometime songbird sourer sourest spacious spammed spamming spams sparer sparest sported
  sporting squashed stabled stabling staked staking stapled stapling steadier steeper steepest
  stiller stillest strength struggle stupider styled styling suddenly sugared sugaring suitcase
  surprise sweating sweets swifts swindled swindles tabled tabling tailored tamer tamest tanked
  tanking tarter tartest teaspoon teenager tenser tensest thinned thinning thins thirteen threaten
  ticketed tidier tidiest tomorrow torched torching trimmer trimmest triumphs unlisted upgraded
  upstairs vacation veiled veiling visibly volleyed voyaged voyaging wardrobe warmer warmest
  warranty weakness weighted whites wildlife woodland wormed worming wrinkled writings zeroed
  zeroing

  armour armoured armours astern attest attested attests bot bots centre centred centres centring
  colour coloured colours earner earners emoji emojis enrol enrols honour honoured honours litre
  litres metre metres odour odours orc orcs relearn relearns relearnt reseal resealed reseals retest
  retested retests
  """

test "no word ever leaves the list" {
  later_words = later_text.words().list()
  first_words = listed.words.filter(word => not later_words.has(word))
  expect first_words.size == 18_836
  expect fingerprint(first_words) == "e3d2456f3bafbf7f"
  expect later_words.all(word => listed.has(word))
}

test "a journal from the first version still gives the same games, take-backs and stars" {
  journal = json.decode<Journal>("""
    \{"attempts":\{
      "2027-03-01 sunny":\{"moves":"{winning_moves}","take_backs":2,"best_stars":3},
      "2027-03-01 breezy":\{"moves":"1d2","take_backs":0,"best_stars":1},
      "2027-03-01 stormy":\{"moves":"43d","take_backs":1,"best_stars":0}
    }}
    """)
  nests = [todays_nest(:sunny), todays_nest(:breezy), todays_nest(:stormy)]
  attempts = nests.map(nest => journal.attempt(nest))
  expect attempts.map(attempt => (attempt.take_backs, attempt.best_stars))
    == [(2, 3), (0, 1), (1, 0)]

  games = nests.map(nest => journal.attempt(nest).game(nest.day()))
  expect Beak.all.map(beak => games[0].chick(beak).meals.join(" "))
    == ["tern river", "stoat bark", "stork almond", "air crab heron"]
  expect Beak.all.map(beak => games[1].chick(beak).letters) == ["o", "c", "", ""]
  expect Beak.all.map(beak => games[2].chick(beak).letters) == ["", "", "m", "b"]
  expect games.map(game => "{game.dropped().as_str()}") == ["", "p", "f"]
}
