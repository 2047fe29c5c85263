ability accent accident account ace acid acorn acre acrobat action actor adder addition address
adult affair agency agenda agent airline airport aisle album alcove ale alias alibi alien alley
alloy almond aloe alphabet altar alto amateur amp amulet anagram analyst ancestor angel animal
ankle anorak ant anthem antic antler anvil ape aphid apostle app apple apricot apron arbor arcade
archer archive arena argument aria ark armada armor army aroma arrow artery article artist ash
aspect aspen asset aster athlete atlas atom attic aunt aura author auto autumn avatar avenue
avocado award axe axle baby badge bagel baker bakery balcony ballad ballet balloon ballot balm
bamboo banana bandit bane banjo banker banner barber bard barn baron barrel barrier basic basin
basket bath bather baton battery bay beach beacon beak beaker bean beard beast beauty beaver
bedroom bedtime bee beech beer beet beetle behavior belief bell belly bench benefit beret berry bib
bicycle biker bin binder biped birch bird birth biscuit bishop bistro biter blade blanket blazer
blender blimp blob bloc blog bloke blouse bluebell blurb boa boar body bog boiler bonnet bonus boon
booth bosom bot bottom bough boulder boundary bouquet bout boxer boy bra bracket brain bramble brat
breath breeze briar brick bride brig brim brine brook broom broth brother brow browser brute bucket
buddy buffalo buffet bug buggy bugle builder bulb bull bullet bun bunker bunny bunting bureau
burger burglar burr bus bush business butler buyer byte cab cabbage cabin cabinet cable cadet cafe
cairn calendar caller calorie camel cameo camera camper campus canal canary candle candy cannon
canon canopy canyon cape caper capital capsule captain car caramel carat caravan carb career carol
carp carpel carpet carriage carrier carrot carton cartoon case cashew casino cask castle cat
catalog category catkin cavern cavity cedar ceiling cell cellar cello cent center century cereal
chalet channel chap chapel chapter charity charter chateau cheek cheese cheetah chef chemist cherry
chest chick chicken chief chimney chimp chin chive choir chord chore chorus chum chunk church chute
cicada cider cigar cinder cinema cipher circuit circus citizen city clam clan clause cleaner cleat
clerk client cliff climate climber clinic clod cloister closet cloth clove clover clump coal
coaster cob cobra cobweb cocoa coconut cocoon coda coffee coffin cog coil cola collar college colon
colonel colony colt column coma combo comedy comet comic comma company computer concept concert
condo cone conflict constant consumer context contract cooker cookie cooler coop coot copper copse
coral cord corn corona corset cortex cosmetic costume cot cottage cotton couch cougar council
country county coupon course cousin cove coven cow coward cowboy coyote crab cracker craft crag
crane crate crater crayon creation creator creature creed creek crepe crest crevice crew crib
cricket crime critic crock crocus crone crony crook crumb crust crutch crypt crystal cub cube
cuckoo cud cuff cult culture cupcake cur curfew curio current curry curtain cushion custom cutlet
cutter cygnet cynic cyst dad daddy dagger dahlia dairy daisy dale dame damsel dancer danger darling
database daughter day deacon dealer dean debit debt debut decade decal decimal decision decoy deed
default defeat degree deity deli delivery dell delta demo demon den denial denim dentist depot
depth deputy derby desk dessert detour device devil dial dialog diamond diary diet digit dike dime
dimple diner dinghy dinner dipper disc disco disease dish disk ditch ditty diva diver division
divot doc docket doctor document doe dog dogma doll dollar dolly dolphin dolt domain dome donkey
donor donut door doorway dorm dough dove dowel dowry dozen dragon drake drama drawer drawing
drifter driver drought drummer dryer duchy duct dud dude due duet dugout duke dummy dunce dune duo
duration dusk duty dynamo eagle ear earl earner earring earth earwig easel eater eatery eave edict
edition
editor eel effect effort egg ego egret eight elder elegy element elixir elk elm email ember emblem
emoji
emotion emperor empire emu enamel ending enemy energy engine enigma entity entree entry envelope
envoy enzyme eon epic episode era eraser errand error essay estate ester ether ethic evening event
evil ewe exam example exchange exercise expert expo extra fable fabric facet facility fact factor
factory fad failure fairy faith falcon family fang farmer fate father faucet fault fawn feat
feather feature fee feeder feeling feline fellow felon female fen fender fern ferret ferry fever
fiber fiddler field fiend fiesta fifth fig filly fin final finale finch finder finger fir firefly
fisher fist five fjord flagon flair flange flask flaw flea fleck fleet flier flight flint floe
flora fluid fluke flute flyer foal foe folder folio folk folly font food foray forest format
formula fort fortune forum fossil four fowl fox foyer fraction fraud freedom freezer friar fridge
friend fright frill fringe frock frog frond front fruit function fund funnel fur furrow fury future
gable gadget gait gal gala galaxy gale galley gallon game gamer gamut gander gang gap garage garden
garment garnet garret garter gas gasket gate gateway gazelle gecko geek gel gem gender gene general
genie genius genre gent gerbil germ geyser ghost ghoul giant gibbon gig gill gin ginger giraffe
girder girl girth gizmo glacier glade gland glen glider glob globe glory glove glyph gnat gnome
goal goalie goat goblet goblin god gong goodbye goon gopher gorge gorilla gosling gospel gourd gown
grain gram grammar grandma grandpa granite granny grape graph grass grave gravel gravy gray green
grid griddle grocer groove grotto grouse grove growth grub guest guild guitar gulf gull gullet
gully guppy guru gusset gut gutter guy gym habit hag hair haircut hall hallway halo ham hamlet
hamper hamster handbag handful handler hangar hanger harbor hare harness harp harpy hart hat
hatchet hater hatter haven hawk hazel header hearse heart hearth heater heath heaven hedge heel
heifer height heir heist helm helmet helper hen herb hermit heroine heron highway hiker hill
hilltop hip hippo history hitter hive hobby hoe holder hole holiday holly home honey hood hoodie
hopper horde horizon horn hornet horror horse hostel hostess hotel hour hovel hub hue hulk hull
human hundred hunk hunter hurdle husband husk hut hutch hybrid hyena hymn hyphen iceberg icicle
icon idea ideal identity idiom idiot idol igloo iguana image imp impala inch income index infant
ingot inlet inmate inn inning input insect insider instance instant integer interest intern intro
invoice ion iota iris irony island isle islet isotope item ivy jackal jacket jade jaguar jamb
janitor jasmine javelin jaw jay jean jeep jelly jersey jester jetty jewel jib jigsaw jinx job
jockey joint joker journal journey jowl joy jug juice jumbo jumper jungle junior juniper juror jury
karat kayak kebab keeper keg kennel kernel kestrel kettle keyhole keyword kidney killer kiln kilo
kilt kimono kind king kingdom kink kiosk kipper kit kitbag kitchen kite kitten kitty kiwi knack
knave knee knight knob knoll knuckle koala lab lad ladder lady ladybug lagoon lair lake lamb lamp
lance lancer landing lane language lantern lanyard lapel laptop lapwing larch larder lariat lark
laser lass lath lathe latte lattice laundry laurel lava law lawn lawyer layout lea leader leaflet
league learner leather ledge ledger leech leek leg legacy legend legion lemon lemur lender length
lens lentil leopard lesson letter lettuce levee lever lexicon liar library lichen lid liege
lifeline lifter ligament lighter lilac lily limb lime limpet linen liner lineup linnet lintel lion
lioness lip liquid liter litre liver lizard llama loader loafer loan lobby lobe lobster local locale
location locker locket locust lode lodger loft logic logo loin loner lookout loon lord lorry loser
loss lot lotion lottery lotus lounge lout lover lozenge lung lure lute lynx lyre lyrebird lyric
mace machine macro madam maggot magnet magpie maid maiden mailbox major maker male mall mallard
mallet malt mama mammal mammoth manager mandate mane mango mania manner manor mansion mantel mantle
manual maple marble mare margin marina marine marker marlin marmot marrow marsh marten martin
martyr mascot mason mass mast mat material matron matter maw maxim mayfly mayor maze mead meadow
meal meaning meat medal medic meeting melody melon member memo memory mentor menu mercy mermaid
mesa message metal meteor meter method metre metro midge mile miller million mimic mind miner
mineral
mini minion mink minnow minor minute miracle mirage mirror miser misery missile mission mite mitt
mitten mixer mixture moat mode modem module molar mole mom moment money monitor monk monkey monster
month mood moon moor moral morning morsel mosaic mosque moss motel moth mother motif motion motive
motor mound mountain mousse mouth movement movie mower muffin mug mule mullet mum mummy mural
muscle museum musket mussel mustang mustard mutant mutt muzzle mystery myth nacho nadir nanny nape
napkin napper nation native nature navel navy nebula neck nectar needle negative nephew nerd nerve
nester nestling nettle network neuron newt nib niche nickel nickname niece night nightjar nine
ninja ninth nipper nitrate noble node noise nomad noodle nook noon noose norm nostril notation
notion noun nova novel novice nozzle nuance nugget nun nursery nut nuthatch nutmeg nylon nymph oaf
oak oar oat oath oatmeal oboe ocean ocelot octave octet oddity ode odor odour office officer
official
ogre ohm oiler oldie olive omelet omen onion onset opal opener opening opera operator opiate
opinion optic option oracle orange orator orb orc orca orchard orchid ordeal ore organ origin
original
oriole osprey ostrich other otter ounce outcome outfit outing outlaw outlet outline output oval
oven owl owlet owner oxide oyster pacer package packet pact paddock padre pagan pager pagoda pail
painter pal palace palate palette pallet palm pancake panda pane panel pang panini pansy panther
pantry papa papaya paper parade parasol parcel parent parish parka parlor parody parrot parsnip
parson partner party passage passion password pasta pastel pastor pastry pasture patella path
patient patio patron pattern patty paver payer payment pea peach peacock peanut pear pearl peasant
pebble pecan pelican pellet pencil pendant penguin penny pension peony pepper peril period person
persona pest pestle petal petrel pew phantom phase pheasant phoenix photo piano picnic picture pie
pier pig pigeon piglet pike pill pillar pillow pink pint pip pipeline piper piranha pirate pistol
piston pita pitcher pixel pixie pizza placard plaid plain planet plank planner planter plaque
plastic plateau platform platter player playmate plaza plea plinth plover ploy plum plume pod poem
poet pointer poison poker pole policy polka pollen polygon polyp pond pony poodle pope poplar poppy
porch pore port portal porter portion position positive possum poster posy potion potter pouch
prairie pram prank prawn prayer premise pretzel priest primer prince printer prior priority prism
prison prize pro problem product profile program project prong proof property prophet proposal
protein protocol proton proverb prow pub puck pudding puddle puffin pulley pulpit pulsar puma
pumpkin punk pup pupil puppet puppy purple purpose purse pylon pyramid python quad quail quantity
quarry quart quarter quartet quasar quay queen quest quiche quill quince quirk quota quotient rabbi
rabbit raccoon racer racket radar radiator radio radish raft rafter rag raider rail railway rainbow
raincoat raindrop raisin rampart rancher ranger ransom rapid raptor rarity rascal rat ratchet rater
rating ratio ration raven ravine ray razor reader reading reality realm reaper rebate receipt
recess recipe recital rector red redwood reed reef referee reflex refuge regent regime region
relative relic remedy reptile resin resort resource response retina reunion revenue rhino rhythm
rib ribbon rice riddle rider ridge rifle rim rind ringer rink rioter riser rite ritual rival river
roach road roadway roaster robber robe robin robot rod rodent rodeo roe rogue role roller rook
rookie room rooster rosary rose rosebud rosette roster rotor rotunda routine rover rowan rowboat
rower royal rubber rubric ruby rudder ruff rug ruler rum rumor rump rune rung runner runt ruse rut
rye sac sachet saddle safari saga sage sailor saint sake salad salary sale salon saloon salsa
salute salve sampler sandal sandbar sander sapling sardine sari sash satchel satin satire sauce
saucer sauna sausage saver savior saying scale scallop scalp scamp scanner scarab scarf scene
scheme scholar science scone scooter scraper scribe script sea seabird seagull sealer seam seaside
season seaweed second secret sect section sector sedan sedge seedling seeker seer segment seller
semi senate senator sender senior sensor sentence sentry sepal sequel sequence serf serial sermon
serpent serum servant server serving session setter setting settler setup seven sewer shack shaft
shaker shale shank shanty shard shark shaver shawl shed sheen sheet sheik shelter sherbet sheriff
sherry shin shingle shire shirt shoal shoe shooter shopper shore shortcut shot shoulder shrew
shrimp shrine shrub shutter shuttle sibling sickle sidecar siege siesta sight silk sill silo silver
sine sinew singer sinker sinner sinus siphon sir siren sirloin sister sitar sitter six sixth skater
skein skier skiff skill skillet skipper skirt skit skull skunk sky skylark slab slang slat slate
slave sled sleeper sleeve sleigh slicer slider slipper sliver slob sloe slogan sloop sloth slum
smith smock smoker snail snapper snapshot sneaker sniper snippet snorkel snout socket soda sofa
soldier solid solo solvent son sonar sonata song sonnet sorbet sorrow sorter soul soup source
soybean spa spade spaniel spanner sparrow spasm spate spatula speaker speck specter speech sphere
spider spindle spine spinner spire spirit splinter spoiler spoke sponsor spore sport spouse sprat
spree sprig sprite spruce spud squad squash squid squire squirrel stable stadium stag stair stake
stallion stamen stance standard stanza staple stapler starlet starling starter station statue
status stave steak steamer steed steeple stench stereo steward sticker stile stilt stinger stint
stirrup stoat stocking stool stopper storey stork story stove strainer strait stranger strategy
straw streamer street striker stroller strut stud student studio stump style subject suburb subway
sugar suite suitor sultan sultana summer summit sunbeam sundae sunhat sunrise sunset supper surfer
surgeon surname swan swath sweater sweet swift swimmer sword symbol synonym syrup system tab tabby
table tablet taboo taco tactic tadpole tailor tale talent tallow talon tamale tandem tang tangent
tank tankard tanker tanner tapestry tapir tariff tarn tarp tart tartan tassel taster tatter tattoo
tavern taxi tea teacher teacup teal teammate teapot teaser teddy teen teller tempest temple tempo
ten tenant tendon tendril tenet tenor tent tenth terminal termite tern terrace terrain terrier
terror tester textbook textile texture theater theft theme theory thermal thicket thigh thimble
thing thinker third thistle thorn threat three throat throne thrush tiara ticket tide tier tiger
tiller timber timer tine tinker tinsel tissue titan titbit toad toaster toddler toenail toffee toga
toilet token tomb tome ton toner tong tongue tonic tonsil tool toolbox topaz topic topper torch
torrent torso tortilla tortoise tot totem toucan tourist towel town townie toxin tracer tracker
tract tractor trader tragedy trailer trainer trait traitor tram trapeze trapper trawler tray treaty
tree treetop trellis tremor trench tress trestle triad trial tribe tribute trident trinket trio
tripod troll trolley trooper trophy tropic trough troupe trouser trowel truant truce trucker
truffle trumpet trunk truth tsar tsunami tub tuba tube tuber tuft tugboat tulip tumbler tummy tumor
tuna tundra tuner tunic turban turbine turkey turnip turnout turret turtle tusk tutu tuxedo tweed
twig twin twister two typhoon typist typo tyrant tyre udder ukulele ulcer umbrella umpire uncle
unicorn uniform union unit universe upgrade upland uproar upside urchin urn usage user utensil
utility utopia vacancy vaccine vale valet valley valve vampire van vandal vane vanilla vapor
variable variant variety vase vat vector vegan vehicle veil vein velvet vendor veneer venom venue
veranda verb verdict verse version vessel vest veteran vial vibe vicar vice victim victor victory
video viewer vigil villa village villain vine vinegar vintage vinyl viola violet violin viper
virtue virus visa vise vision visitor visor vista visual vitamin vixen vocal volcano vole volley
volt volume voter voucher vowel voyage vulture wafer waffle wagon wagtail waif waist waiter walker
walkway wall wallaby wallet walnut walrus wand warbler warden ware warning warrant warren warrior
wart washer wasp watcher waterway watt way weapon weasel weaver web website wedding week weekday
weekend weevil weight weir welt whale whaler wheat whelk whiff whim whippet whisker whiskey white
whorl wick wicket widow width wig willow wimp windmill window wine winery wingtip winner winter
wiper wisdom wisp wit witch wizard wok womb wombat wood wool workday worker world worm wraith
wrapper wreath wrecker wren wrinkle wrist writ writer writing yacht yak yam yard yarn year yearling
yeast yeti yew yodel yogi yogurt yolk youth yurt zealot zebra zenith zephyr zero zinnia zipper zit
zither zombie zoo
