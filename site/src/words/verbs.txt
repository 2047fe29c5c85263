abide abort absorb abuse accept access accord account accuse ache achieve acquire act activate
adapt add adjust admire adopt adore adorn advance advise affect affirm afford age agree aid ail aim
air alarm alert align allay allocate allow ally alter amass amaze amble ambush amend amount amuse
anchor anger angle annex annoy answer appeal appear append applaud apply approach approve arc arch
argue arm armour arrange array arrest arrive ascend ask aspire assert assess assign assist assume
assure
attach attack attain attempt attend attest attract audit avail avenge average avert avoid avow await
awaken awe baa babble back badger baffle bag bail bait bake balance bale balk ball ban band bandage
bang banish bank banter bar barb bare bargain barge bark barter base bash bask baste bat batch
bathe batter battle bawl bead beam beckon bed beef beep beg behave belch believe bellow belong belt
benefit berth bestow betray better bias bicker bike bilk bill billow bisect blame blanch blank
blare blast blaze bleach bleat bleep blend bless blight blind blink blip blister bloat block bloom
blossom blot bluff blunder blunt blur blurt blush board boast boat bob bode boil bolster bolt bomb
bond bone boo book boom boost boot bop border bore borrow boss botch bother bottle bottom bounce
bound bow bowl box brace brag braid braise brake branch brand brave brawl bray breach breathe
breeze brew bribe bridge bridle brief bristle broil brood brown browse bruise brush bubble buck
buckle bud budge budget buff buffer bulge bulk bully bump bunch bundle bungle bunk bunt buoy burden
burn burp burrow bury bust bustle busy butt butter button buzz bypass cache cackle cage cake call
calm camp can cancel cane canoe canter cap capture card care caress carry cart carve cash cater
cause caution cave caw cease cede cement center centre chafe chain chair chalk champ chance change
chant
char charge charm chart chase chat chatter cheat check cheep cheer cherish chew chide chill chime
chip chirp chisel choke chomp chop chorus chuck chuckle chug churn circle cite clack claim clamber
clamp clang clank clap clash clasp class clatter claw clean cleanse clear clench click climb clinch
clink clip cloak clock clog clone close clot clothe cloud clout clown club cluck clue cluster
clutch clutter coach coast coat coax cobble cock code coerce coil coin collect collide color colour
comb
combine comfort command comment compare compete compile complain comply compose compress compute
con conceal concern conduct confess confirm conform confuse connect consent consider consist
console consult consume contact contain contest continue convert convey coo cook cool cop cope copy
core cork corner correct cough count counter couple court cover covet cower crack crackle cradle
craft cram cramp crank crash crate crave crawl craze creak cream crease create credit crimp cringe
crinkle crisp croak croon crop cross crouch crow crowd crown cruise crumble crumple crunch crush
cry cube cuddle cue cull cup curb curdle cure curl curse curve cycle dab dabble dally dam damage
damn damp dampen dance dangle dapple dare darken darn dart dash date daub daunt dawdle dawn daze
dazzle deafen debate decay deceive decide deck declare decline decode decree deduce deduct deem
deepen default defeat defend define deflate defy delay delete delight deliver deluge delve demand
denote dent deny depart depend depict deploy deposit deprive derive descend describe desert deserve
design desire despair destroy detach detail detain detect detest develop devise devote devour dial
dice dictate differ digest dilate dilute dim dine ding dip direct dirty disable disarm discard
discover discuss dish dislike dismay dismiss dispatch display dispute disturb ditch dither dive
divert divide divorce dock doctor dodge doff dole don donate doodle doom dose dot dote double doubt
douse down download doze draft drag drain drape dread dream dredge drench dress dribble drift drill
drip drizzle drone drool droop drop drown drowse drug drum dry dub duck duel dull dump dunk dupe
dust dwarf dwindle dye earn ease ebb eddy edge edit educate egg eject eke elapse elate elbow elect
elevate elope elude email embark embrace emerge employ empty emulate enable enact encase enclose
encode end endear endorse endow endure enforce engage engrave engulf enhance enjoy enlarge enlist
enrage enrich enroll ensue ensure entail enter entice envy equal equate erase erect erode err erupt
escape escort esteem estimate etch evade evaluate even evict evoke evolve exact exalt examine
exceed exchange excite exclaim exclude excuse execute exercise exert exhale exile exist exit expand
expect expire explain explode exploit explore export expose express extend extract exude exult eye
face fade fail faint fake falter fan fancy fare farm fashion fast fasten father fathom fatten fault
favor fax faze fear feast feature feign feint fell fence fend ferment ferry fester fetch fetter
feud fib fiddle fidget field figure filch file fill film filter fin finance fine finger finish fire
firm fish fit fix fizz fizzle flag flail flake flame flank flap flare flash flatten flatter flaunt
flavor flay fleck fledge fleece flex flick flicker flinch flip flirt flit float flock flog flood
floor flop floss flour flout flow flower fluff flunk flush fluster flutter foam fob focus fog foil
foist fold follow fool foot forage force ford forge fork form foster foul found frame fray freak
free freshen fret frisk fritter front frost froth frown fry fudge fuel fumble fume funnel furl
furnish further fuse fuss gab gag gain gall gallop gamble game gape garb garden gargle garner
garnish gas gash gasp gate gather gauge gawk gaze gear generate gesture gibe gift giggle gild gird
glance glare glaze gleam glean glide glimmer glimpse glint glisten glitter gloat gloss glove glow
glower glue glut gnash gnaw goad gobble golf goof gore gossip gouge govern grab grace grade graft
grant grasp grate graze grease greet grieve grill grimace grin grip gripe grit groan groom grope
ground group grout grovel growl grudge grumble grunt guard guess guide gulp gum gun gurgle gush
gust guzzle hack haggle hail halt halve hammer hand handle happen harass harbor harden hark harm
harrow harry harvest hash hassle hasten hatch hate haul haunt hazard haze head heal heap heat heave
heckle hedge heed heel heft help hem herald herd hew hex hiccup hijack hike hinder hinge hint hire
hiss hitch hoard hoax hobble hog hoist hole holler hollow home hone honk honor honour hoof hook hoop
hoot
hop hope hose host hound house hover howl huddle huff hug hum humble humor hump hunch hunger hunt
hurl hurry hurtle hush hustle hype ice identify idle ignite ignore imagine imitate impact impair
impart impede imply import impose impress improve incite incline include increase indent index
indicate induce indulge infect infest inflate inform infuse ingest inhale inherit initiate inject
injure ink inquire insert insist inspect inspire install insult insure intend interest intone
invade invent invert invest invite invoke involve irk iron isolate issue itch iterate jab jabber
jack jail jam jangle jar jaunt jazz jeer jerk jest jet jig jiggle jilt jingle jive jog join joke
jolt jostle jot joust judge juggle juice jumble jump junk justify jut keel key kick kid kill kindle
kiss knead knight knit knock knot label labor lace lack ladder ladle lag lament lance land lap
lapse lard lash lasso last latch lather laud laugh launch lavish layer laze leach leaf leak lean
leap learn lease leash lecture leer leg lessen level levy license lick lift light lighten like
liken lilt limit limp line linger link lip lisp list listen litter live liven load loaf loan loathe
lob lobby locate lock lodge log loll long look loom loop loosen loot lop lope love low lower lug
lull lumber lump lunch lunge lurch lurk lust mail maim maintain man manage mangle map mar march
mark market maroon marry marvel mash mask massage master match mate matter mature maul meander
measure meddle meld mellow melt menace mend mention meow merge merit mesh mess message mete mew
milk mill mime mince mind mine mingle mint mire mirror miss mist misuse mix moan mob mock model
modify moisten mold molt mop mope morph mother motion motor mount mourn move mow muck muddle muff
muffle mulch mull multiply mumble munch murmur muse mush muster mutate mute mutter nab nag nail
name nap narrate narrow near neaten need negate neglect neigh nest nestle net nibble nick nip nod
nose notch note notice notify nourish nudge numb number nurse nurture nuzzle obey object oblige
observe obtain occupy offend offer ogle oil oink okay ooze open operate oppose opt orate orbit
ordain order orient oust outlive outrage owe own pace pack pad paddle page pain paint pair pale
pall pamper pan pander pant paper parade pardon pare park parry parse part party pass paste pat
patch patent patter pause pave paw pawn peak peal pearl peck pedal peddle peek peel peep peer peeve
peg pelt pen pencil pepper perch perfect perform perish perk perm persist pester pet peter phone
phrase pick picket pickle picture piece pierce pile pilfer pilot pin pinch pine ping pioneer pipe
pique pit pitch pity pivot place plague plait plan plane plant plaster plate play plead please
pleat pledge plod plonk plop plot plow pluck plug plumb plummet plunder plunge ply poach pocket
point poise poison poke police polish poll pollute ponder pool pop portray pose possess post
postpone pot pounce pound pour pout powder power practice praise prance prattle pray preach precede
predict preen prep prepare present preserve press presume pretend prevent preview prey price prick
prickle pride prime primp print prize probe proceed process prod produce profile profit promise
promote prompt prop propose prosper protect protest prove provide provoke prowl prune pry publish
pucker puff pull pulp pulse pump pun punch punish punt purge purify purl purr purse pursue push
putt putter puzzle quack quaff quake qualify quarrel quash quaver quell quench query quest question
queue quibble quicken quiet quilt quiver quote race rack radiate raffle rage raid rail rain raise
rake rally ram ramble ramp ranch range rank rankle rant rap rasp rate ratify ration rattle ravage
rave ravel raze reach react realize ream reap rear reason rebound rebuff rebuke recall recant
recede receive recite reckon reclaim recline recoil record recount recover recycle redden redeem
reduce reek reel referee refill refine reflect reform refresh refuel refund refuse refute regain
regale regard register reheat reign rein reject rejoice rejoin relate relax relay relearn release
relent
relieve relish relive reload rely remain remark remember remind remove rename render renew rent
reopen repair repeal repeat repent replace replay reply report repose request require rescue reseal
resent
reserve reside resign resist resolve respect respond rest restart restore restrict result resume
retail retain retest retire retitle retort retrace retreat retrieve retry return reuse rev reveal
revel
revere reverse revert review revile revise revive revoke revolt revolve reward rhyme rib riddle rig
right rile rim rinse riot rip ripen ripple risk rivet roam roar roast rob rock rocket roil roll
romp roof room roost root rope rot rotate round rouse rout route rove row rub rue ruffle ruin rule
rumble rummage rumple rush rust rustle sack sadden sag sail sally salt salvage sample sand sap sass
sate satisfy saunter save savor saw scald scale scam scamper scan scar scare scatter scent schedule
scheme school scoff scold scoop scoot scope scorch score scorn scour scout scowl scram scrap scrape
scratch scrawl scream screech screen screw scrimp scroll scrub scuff scull sculpt scurry scuttle
seal seam sear search season seat secure seed seem seep seethe seize select sense separate serve
service settle sever sew shackle shade shadow sham shame shampoo shape share sharpen shatter shave
shear shell shelve shield shift shimmer ship shirk shiver shock shoo shop shore shorten shout shove
shovel show shower shred shriek shroud shrug shuck shudder shuffle shun shunt shush shy side sidle
sieve sift sigh sign signal silence silt simmer simplify sin single sip sire site size sizzle skate
sketch skew skewer ski skid skim skimp skin skip skirt skulk slack slake slam slant slap slash sled
slice slight slim slip slither slog slop slope slosh slot slouch slow slug slumber slump slur slurp
smack smart smash smear smell smelt smile smirk smoke smooth smother smudge smuggle snack snag
snake snap snare snarl snatch sneak sneer sneeze sniff snigger snip snipe snitch snoop snooze snore
snort snow snub snuff snuggle soak soap soar sob sock soften soil solder sole solve soothe sop sort
sound sour sow space spam span spank spar spare spark sparkle spatter spawn spear spell spew spice
spike spill spiral splash splay splice splint spoil sponge spoof spook spool spoon sport spot spout
sprain sprawl spray sprint sprout spur spurn spurt spy square squash squawk squeak squeal squeeze
squint squirm squirt stab stable stack staff stage stagger stain stake stalk stall stammer stamp
staple star starch stare start startle starve stash state stay steady steam steel steep steer stem
step stew stifle still stir stitch stock stoke stomp stone stoop stop store storm stow strain
strand strap stray streak stream stress stretch strew strip stripe stroke stroll strum stub study
stuff stumble stun stunt stutter style subdue subside succeed suck suffer sugar suggest suit sulk
sum summon sun sup supply support suppose surf surface surge survey survive suspect suspend sustain
swab swaddle swallow swamp swap swarm swat sway sweat swell swerve swig swill swindle swipe swirl
swish switch swivel swoon swoop table tack tackle tag tail tailor taint talk tally tame tamp tamper
tan tangle tank tap tape taper tar target tarnish tarry task taste tattle taunt tax team tease tee
teem teeter teethe temper tempt tend tense term terrify test tether text thank thatch thaw thicken
thin thirst thrash thread thresh thrill thrive throb throng thud thumb thump thunder thwart tick
ticket tickle tidy tie tighten tile till tilt time tin tingle tinkle tint tip tiptoe tire tithe
title toast toddle toe toggle toil toll tone tool toot top topple torch torment toss total tote
totter touch tour tousle tout tow tower toy trace track trade trail train tramp trample trap trash
travel traverse trawl treat treble tree trek tremble trend trick trickle trifle trigger trill trim
trip triple triumph troop trot trouble truck trudge trump truss trust try tuck tug tumble tune
tunnel turf turn tussle tutor twang tweak tweet tweeze twiddle twine twinge twinkle twirl twist
twitch twitter type unbolt uncoil uncork uncover undress unearth unfold unfurl unhook unify unite
unlace unleash unload unlock unmask unpack unravel unroll unseal unseat untie unveil update upend
upgrade uplift upload uproot urge use usher usurp utter vacate vacuum validate value vamp vanish
varnish vary vault veer veil vend vent venture verge verify vet vex vibrate vie view violate visit
voice void volley vote vouch vow voyage wad waddle wade waft wag wage wager waggle wail wait waive
waken walk wall wallop wallow waltz wander wane want war warble ward warm warn warp wash waste
watch water wave waver wax weaken wean weather wed wedge weed weigh weight welcome weld well wend
whack wheel wheeze whet whimper whine whinny whip whir whirl whisk whisper whistle whiten whittle
whoop widen wield wig wiggle will wilt wince winch wing wink wipe wire wish wither witness wobble
wolf wonder woo woof word work worm worry worsen worship wound wow wrangle wrap wreak wreck wrench
wrest wrestle wriggle wrinkle writhe wrong yank yap yawn yearn yell yellow yelp yield yip yoke yowl
zap zero zest zing zip zone zoom
