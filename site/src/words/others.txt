aback abed ablaze ably aboard abode about above abroad abrupt abs absence absent absolute abstract
absurd abut abuts abyss accuracy accurate acidic acrid across active actual actually acute adage
adept adjacent admit admits ado adobe adrift ads advent advice aerial afar afield afire afloat
afoot afoul afraid afresh aft after again against agape agate aghast agile aglow ago agog agony
aground aha ahead ahem ahoy ahs aircraft ajar akin alas albeit alder alders alga algae alias alight
alike alive all allay allot allots allude allure almost alms aloe aloft aloha alone along aloof
aloud alp alpha alpine alps already also although alum always amass amber amen amid amidst amiss
amity ammo amok among amply analysis ancient and anew angst anise annex annual annul anon another
ante anti antique anxious any anybody anyhow anymore anyone anything anyway anywhere aorta apace
apart apex aplomb appendix apron aptly aqua arable ardent ardor are area areas argon arid arisen
arose around array arrays arson art artful arts arty ascent ashamed ashen ashore ashy aside askew
asleep asp aspire asps assay asterisk astern astir astray astute ate atomic atone atoned atones atop
attire attitude auburn audience audio aught august auk auks aural avail avails average avian aviary
avid avow avows aware awash away awesome awful awhile awl awls awning awoke awoken awry axed axes
axial axiom axis aye ayes azure backup backward bacon bad bade badly bah balsa balsam banal barely
barley barren basal basalt basement basil basis bass basses bathroom batty bayou beady became
because been befit before began begat beget begin begins begun behalf beheld behind beige being
beings belie below beneath benign bent bereft beset beside besides best bestow beta better between
bevel bevy beware beyond bide bided bides bigot bile bilge billion binary bingo bio birthday bison
bit bits bitten bitter bizarre blab blabs blah blanks bled blew bliss blitz blonde blood blown
blues bogus boldly bonny bookish booze borax born borne both bought bovine boyish bran brass brawn
brazen bread breads breadth breast breasts bred briar bridal brink brittle bro broke broken bronze
brought brunch brunt brutal buffer built bum bums bunting bur burlap burnt busily but bye byway
cacao cacti cactus cad caddy cads cagey calf calico calmly calve calves cam came camp campaign cams
candid canine cannot canny cant canvas capacity carbon careful cargo carrier caste casual cattle
caught caulk celery central certain chaff champion chaos chard chasm chaste cheerful chess chi chic
child children chili china chino chintz choice choices choral chose chosen chow chrome chronic
cinch circa circular citrus civic civil clad classic clay clays clearly clef clefs cleft cleverly
clime closely closure clung coastal cod coed cogent coke colic colorful comely commit commits
common commonly compact compass complete complex compound conch concrete content contents contrast
control controls coral corgi corps cosmic cosmos could courage coverage covert covey cowboy cowed
cowl cowls crept cress crick crier crimson crisis critical croft crux cubic cubit cumin cunning
curd curds curious current cursor cushy cusp cusps cuss custard customer cyan cyber czar dab daffy
daily dais dapper darkness darling data datum daybreak daylight dead dealt dearly dearth death
deaths debris debug decaf decent decor decrease decry deeply deer defer defers deice deign deluge
deluxe demure denote dental despite deter deters deuce devout dew dhow dibs did die died dies
diesel digital dill din dingo dinosaur dins dint diode directly dirge dirt disaster dismal distance
distant distinct district ditto divan divine dodo dodos doer doers does doggy doily doing done
doorbell dope dopey doth doughnut dour dozy drank drat drawl drawn dreamt dregs drew drier drily
driven droll dross drought drove droves druid drunk dual dug duh dully duly dun dung durable during
duvet duvets dwelt dyer dying dynamic each eager eagerly earful earnest earthen ease easily east
eastern eaten ebony echo echoed echoes economy ecru eek eerily eft efts eggnog eider eighteen
eighth eighty either eland elastic elderly eldest electron elegant elephant elevator eleven elf
elfin eligible elite ell else elves embed embedded embeds emcee emerald emery emir emirs emit emits
emitted emote emoted emotes employee employer ennui enough enrol enrols entire entirely entitled
entrance
eon
epoch epochs equality equally equine equip equips equity eras ere erg ergo ermine errant erst eta
etas eternal ethical ethnic ethos euro euros eve evenly ever every everyday everyone eves evidence
ewer ewers exactly excel excels except excess exotic expel expels explicit exposure extent external
extol extreme eyeball eyeful eyelash eyelid eyelids eyrie facial fain fairly fallen fallow fame
famed familiar famine famous fanfare far farce faro farther farthest fatal fatally fated fatigue
faulty faun fauna faux favorite fearful fed federal feet feisty felt felts fennel feral ferment
fertile fervor festival festive feta fetal fete fetes fetid fey fez fiasco fickle fiction fie fief
fife fifteen fifty filet filth finally finance finely finite fireman firemen firework firmly first
firsts fiscal fitful flab flak flamingo flan flans flatly flax fled fleece fleeces flesh flew
flexible floral flown flu flub flue fluent flues flume flung flurry flux fluxes focal foci folksy
fondly fondue foolish football fop for forbade forbid fore forehead foreign forever forgave forget
forgets forgiven forgo forgot formal former forte forth forty forward fought fountain fourteen
fourth fragile frantic freedom freely frenzy friendly fro frolic from frontal froze frozen frugal
fully fun fungi fungus funk furor further furthest futile futon fuzz gaff gaffe gaga gaily gallant
gamma gamy garbage garish garlic gassy gator gauze gave gavel gee geese gelatin gelid general
generic genial gently genuine genus geode gilt gimme gismo gist given gladly glass glasses glee
glitz global gloom glop gluey gluten gnarl gnu gnus gob gobs godly goer goes going gold golden
goldfish golly gone goner goo good goods goody gooey goop goose gorse gosh got goth gotten gout
gradual graduate grail gran grandson grateful greatly grew grief grisly grist grog groin grown
gruel guano guava guile guilt guise gulch gumbo gummy gunk gusto gutsy gyro had hah haiku hale half
halves handsome hanged hank hap hapless happily hardly hardship hardware harem harmful harmless
harmony has hasp haste hath hatred have haves having havoc haw haws hay hazily headache headway
health healthy heard heathen heather heavily hectic hedgehog heinous held helium helix hell hello
helpful hemp hence henna her herbal here hereby herein hero heroes heroic herring hers herself
hertz hewn hey heyday hiatus hick hid hidden hie highly hillside hilt hilts him himself hind hippy
his hither hmm hob hobo hobs hock hockey hod hokey homeland homer homework homey honest honestly
hooey hooray hooves hopeful horrible horrid hospital hostile hotly hourly how howdy however hubbub
hubby huffy hugely huh hula humane humbly humid humus hundred hung hurrah hydra hydro hyper ibex
ibis icily icing icky idly idyll iffy ifs ilk ill illegal illness ills imbue immense immune impel
impish improper impure inane inapt inborn incense incur incurred incurs indeed indie indigo
indirect indoor indoors industry inept inert infer infers infinite infinity infirm info initial
inky inlaid inland inlay innate inner ins insane inset insets inside instead intact intake intense
intent inter interim interior internal internet interval intimate into inure invalid inverse inward
iodine ionic irate ire iron ironic isle its itself ivied ivory jaded jagged jargon jasper java
jealous jell jiffy jitters jock joey jointly jovial joyful joyous judgment judo jujube jukebox
junta just justice justly jute kale kangaroo kaput karate karma kazoo keenly kelp ken kept kerb
ketch ketchup khaki kin kindly kindness kindred kingly kinky kinship kip kith kitsch klutz knell
knelt knew knife knifed knives knobby knotty known kohl koi kook kooky krill kudos labial lacquer
laden ladybird lager lagers laid lain laity lama lamely lank largely larva larvae larval lastly
lately latent lateral latex lats latter laughter lawful laxity lazily leaden leant leapt learnt
least led lee leery lees leeway left leftover legal legally legit legume lei leis leisure lemonade
lemony lenient lent less lesser lest lethal liable lib libel liberal liberty lice lido lien liens
lieu life lifeboat lifelike lifetime lightly likewise limber limbo limy lineal linear lingo lino
lint lipid lipstick liquor lira lire lit lite literal lithe little livery livid loam loamy loath
loaves locally loch lochs loco lofts logical lolly lone loo loony loopy lordly lore lost loth lotto
loudly louse lox loyal loyalty luau lube lucid luck lucre luge luggage lumber lunar lupin lurid
luster lusty luxury lye lying lymph macaw macho macro madame madcap made madly madman madness
maestro magazine magenta magi magic magical magma main mainly mains maize majesty majority malady
malice mamba mambo manga mange manger manic mankind manna manse manta mantis mantra many margin
marital marl marriage masque massive math matrix matte mattress mature matzo mauve maven max
maximum may maybe mayhem mayo meager meanly meant measles measly meatball media medial median
medical medicine medium medley meekly mega meh melee men menial mental mere merely merger merrily
mesas met meta mettle mica mice micro mid midday middle midnight midst midway mien miff miffed
might mildew mildly mileage million minimal minimum minister minus minx mirth misfit mishap mislay
misled miso mistook mobile mocha mod modal modern modest modish mods mogul mohair moire moisture
mojo molten momma mommy monarch monarchs mono monthly moo mooch mooed moos moose moot moped morale
morass moray morbid more morel mores morn morose mortal mortar mosquito most mostly mote motes
motley motto mould moult mouse mown much mucus mud multi multiple mumps mundane murder murk
mushroom music musical musician musk muslin must mutely mutiny mutton mutual myna myriad myrrh
myrtle myself mystic mythic naan nah naive naked namely nana nary nasal natal natural naught
naughty nausea naval nave naves nay nays neap nearby nearly neath neatly necklace nee needful
neighbor neither neon nervous nervy nether neural neuter neutral never newborn newel newly news
next nexus nicely nicety nigh nightly nil nimbly nimbus nineteen ninety ninny nit nitro nits nitwit
nix nobly nobody noel nog noir nominal non nonce none nonstop nope nor nori normal normally north
nosey nosh not notable notably notebook nothing nougat nought novelty now nowhere nth nub nubs
nuclear nude nuke null numeral numeric oaken oases oasis oast oaten oats obese obit oblong obscure
obstruct obtuse obvious occult occur occurred occurs ocher ochre octal octane octopus ocular oddly
odds odes odious odium off offal offbeat offense offhand offset offside oft often ogee oho ohs
okapi okra olden ole oleo olio omega ominous omit omits omitted once one ones oneself ongoing
online only onshore onto onus onward onyx oodles oof ooh oomph oops oozy opaque openly opine opium
opposite optical optimal optional opus oral orally orderly ordinary oregano ores organic ornate
ornery orphan orzo osier ouch ought our ours out outage outback outbid outcast outcry outdid outdo
outdone outdoor outdoors outer outfox outgrow outlast outlay outlook outpost outran outrun outs
outset outside outward outwit ouzo ova ovary ovate ovation over overall overcoat overcome overdo
overdue overflow overhead overlap overlaps overly override overt ovine ovoid ovule ovum owlish
oxbow oxen oxygen ozone pacific pacify paddy paean paella paid painful pajamas pallid pallor palmy
palsy paltry panache panic panics pap papal papery papyrus par parallel parch parched parity parka
parley parole parsley partake partial partly partook passe passive past pate pates pathos patina
patrol patrols paunch payee payer payoff peace peaceful peachy peaky pearly peat peaty pectin pee
pekoe penal penalty penance pence pend pending penne pent people peoples pep per percent perfume
perhaps permit permits personal peso pesos pesto petite petrol pewter phew phial phlox phony
physical physics pica picky pied piety piggy pilaf pileup pinky pinto pious piquant pith pitiful
placid plasma pleasant pleasure plenty pliant pliers plural plus pluses ply podium poetic poetry
pogo poi pointy polar polio politely politics polo pomp pompom pompous poncho pooch poof pooh poop
poorly popcorn popular pork porky porous porridge portable posit posse possible possibly postage
postal potato potatoes potent pottery potty poultry poverty powerful pox prate precise prefer
prefers prefix premium presence preset pressure prevail prevails previous prickly prig primal
primary princess prisoner privacy private privet privy probably progress prohibit prom proms prone
pronto proper properly prose prosy proudly proven proxy prude prudent psalm psalms pseudo psyche
public publicly puce pug pugs pulpy pumice pungent pupa pupae purchase puree purely purist purity
purple pus puss putrid putty pyre pyres qua quaky quality qualm qualms quantum quark quarks quartz
quasi quickly quid quietly quip quipped quips quire quit quite quits quitting quiz quizzed quizzes
quoit quoits quorum quoth rabble rabid rabies racial rad radial radiant radical radii radium radius
raffia ragged ragout ragtime rah railroad raja rajah rakish ramen rampant ran rancid rancor random
rang rant rapidly rapier rapport rapt rapture rarely raring rashly raspy rather rattan raucous
rayon reaction readable readily real really rearm rebel rebels rebid reborn rebuff rebuilt rebus
rebut recap recaps recast recent recently recoup recur recurs recut redid redo redoes redone redraw
ref refer referred refers refit refits refs regal regalia regatta reggae regret regrets regrow
regular rehab rehash reindeer relaid relation relearnt relevant reliable reliance reliant relief
relit
remade remiss remit remits remix remnant remorse remote removal renal renown rental rentals rep
repaid repast repel repels reporter repot reps republic reran reread rerun reruns resale research
resell reset resets residue resold respite restful retake retch retie retold retook retro revamp
revelry revenge revue rewound rewrote rhea rheas rhubarb ria ribald riches richly rickety ridden
rife riff riffs rift rifts rightly rigid rigor rile rill rills rime ripely risen risotto ritzy
rivalry roan robust roc rococo rode roguish roil romance rondo rood ropy rosin rota rotary rote
rotten rotund rouge roughly roux royally royalty rubbery rubbish rubble rube ruble ruck rudely
rueful rues rugby rugged rumba rummy runaway runic runway rupee rural rusk rusks russet rustic
saber sable sabre sacred sadly sadness safely safety saffron sago said sailboat saintly salami
saline saliva sallow salmon salvo samba same sandwich sanely sang sanity sank sans sarcasm sari
sarong sat sate satiny satyr saute savage savant savory savvy sawdust sawn sax scab scabs scad
scads scalar scanty scarce scarlet scarp scarves scat scenery scenic schism scion scissors scotch
scree scrum scuba scud scum scurvy scythe seafood seaman seamen seamy sear seashell seashore sec
secede secrecy security sedate seemly seen seer seesaw segue seismic seldom self selfie selfish
selves senile sensible sensory sent sepia septet sere serene serge series serif serious serrate
service sesame sett settee seventh seventy several severe sewage sewn sex sexes shah shaken shall
shallot shallow shalt shaman shapely sharply shaven she sheaf sheath sheaves sheep shelf shelve
shelves shied shies shifty shim shimmy shined shod shoelace shone shook shorn shortly shorts should
shown shrank shrift shrike shrivel shrunk shyly shyness sic sickly sidewalk sierra sigma silage
silent silently silica silken silo silty silvery sim simian similar simile simper simply since
sincere sine sinewy sinful singe singed singes single singles singly sinuous sis sisal sissy
sixteen sixty sizable ska skeleton skittle skua skyline slag slain slaw sleaze sledge sleet slept
sleuth slew slid slightly slime slinky sloshy slough slowly sludge slung slunk slush slushy slyly
smidge smitten smog smolder smote smut snafu snazzy sniffle snob snobs snood snoot snot snowball
snowfall snowman snowmen snuck snugly soccer social society sod sodden sodium sods softly software
soggy solace solar sold solely solemn solution somber some somebody somehow someone sometime
somewhat songbird sonic soot sooth sophist soprano sordid sorely sorrel sortie sot sought soulful
soupy sourly souse south sown soy soya spacious spam spangle spat spatial spats spay spec special
species specific specify specs sped spelt spent sphinx spied spiel spiffy spigot spilt spinach
spinal spite spittle splat spleen splotch spoilt spoken spoor sprang sprung spume spun spunk squab
squall squat squats squatted squelch squib squish staid stamina stank stardom starkly starlit
stasis stat stately static stats stature statute staunch stead stealth stein stellar stencil steno
steppe sterile sternly stigma stimuli stipend stodgy stoic stole stolen stolid stomach stomachs
stood storage straight strata stratum strength strewn strictly strife stringed strode strongly
strop strove struck struggle strung stucco stuck stung stunk stupid stupor sty stye stylish stylus
stymie suave sub sublet sublime submit submits subs subset subtly success such sudden suddenly suds
sudsy sue sued suede sues suet suffix sugary suing suitable suitcase sulfur sullen sully sultry
sumac summary sumo sump sunburn sunder sundial sundown sundry sung sunk sunken sunless sunlight
sunlit sunshine suntan sunup super superb supine supple supreme surely surety surgery surplus
surprise surreal sushi suture svelte swag swain swam swami swampy swank swanky sward swathe sweat
sweated sweats sweetly swelter swept swiftly swindle swine swollen swoosh swore sworn swum swung
sylph sylvan sync synod syntax syrupy tacit tact tactful tad taffy taiga taken taker takers talc
talcum tam tamely tango tansy tapas tapioca tare tarn taro tarot tartar tartly tat tater tatter
tatters tau taught taupe tautly tawdry taxable teak teal tearful teaspoon teat teats tech techno
tedious tedium teenage teenager teensy tees teeth telex tell temp tempi temps tenable tench tender
tenfold tennis tenon tension tenure tepee tepid tern terra terrible terry tersely testify tetra
than that the thee their theirs them then thence there thereby therein therm these theses thesis
theta they thief thieve thieves thine thinly thirsty thirteen thirty this tho thong thorax those
thou though thought thoughts thousand threaten threw thrice thrift thrifty throaty throe throes
through thrown thru thrum thug thugs thus thwack thy thyme tibia tic tics tidal tidbit tidily ties
tiff tiffs tightly tights tigress tilde timbre timely timid timidly tinder tine tinfoil tinge
tinged tinges tipple tirade tireless tit titanic tizzy today toddy toed tofu tog together togs told
tomato tomatoes tomboy tomcat tome tomorrow tonal toner tonight tonne tonnes too took tooth toothy
topical topmost topsoil toque tor tore torn tornado torpid torpor torque torrid tors tort torte
torus totally tote touchy toupee toward towards toxic traffic tragic trance transfer transit trashy
trauma treacle treason treasure trefoil tribal trice trier trike trilogy trinity tripe triplet
triumph trivet trivia trivial trod trodden trope troth trout trove truism truly tryst tubal tubing
tubular tuition tulle tumult tun tuneful turbo tureen turgid turmoil tush tut tutti tux twain twee
tween twelfth twelve twenty twerp twice twiggy twilight twill twit twofold tying tyke tykes typical
tyro ugh ulna ultra umber umbra ump unable unaided unarmed unaware unbar unbent unborn unbound
uncanny uncap unclad unclean unclear unclog uncool uncouth uncurl uncut undated under undergo undid
undo undoes undoing undone undue unduly unease uneasy uneaten unequal uneven unfair unfed unfit
unhappy unheard unhurt unique unison unity unjust unkempt unkind unknown unless unlike unlikely
unlisted unlit unloved unlucky unmade unmet unmoved unnamed unpaid unpin unpinned unpins unplug
unplugs unread unreal unrest unripe unruly unsafe unsaid unseen unsent unset unsold unsound unstuck
unsung unsure untamed untidy until unto untold untried untrue unused unusual unwary unwed unwell
unwise unworn unwound unwrap unwraps unzip unzipped unzips upbeat upheld uphill upkeep upon upped
upper upright uprise ups upset upsets upshot upstairs upstart uptake uptight uptown upturn upward
upwards upwind uranium urban urbane urea urgency urgent urine usable useful useless usual usually
usury utmost utterly uvula vacant vacation vagary vagrant vaguely vainly valiant valid valise valor
vanity vantage vapid varied various varsity vassal vastly vaunt veal veg veggie veld vellum velour
venal venial venison verbal verbose verdant verily verity vermin vernal versus vertex vertical
vertigo verve very vesper vestige vetch veto vetoed vetoes via viable viaduct vibrant vicious vigor
vim viol violent viral virile virtual viscous visible visibly vital vitally viva vivid vividly
vizier vodka vogue voila voile volt vortex votive vulgar vying wack wadi waiver wakeful wale wanly
wannabe wanton wardrobe warfare warily warlike warlock warmly warmth warranty wars wartime warty
was wasabi washy watery wattle waxen wayside wayward weakly weakness weal wealth wealthy wearily
webbed weekly weft welfare welter wen wench went wept were west western wetland wetly wham whammy
wharf what whatever whee whelp when whence whenever where whereas whereby wherever whether whew
whey which while whiles whilst whimsy whiny whisky whist whit whither whiz whizz who whoa whoever
whole wholly whom whoosh whop whopper whose why wicked wicker widely widget wife wifely wigwam wiki
wildcat wildlife wildly wile wiles willful willowy wimpy windup winsome wisely wishful wistful with
withe within without wives wiz wizened woe woeful woes woke woken wold wolves woman women won wonky
wont wooded wooden woodland woolen wore worldly worn worse worst wort worth would wove woven wrack
wrath written wrongly wrote wroth wrought wrung wryly xenon xylem yahoo yaks yaw yawl yaws yay yea
yeah yearly yeas yeasty yen yens yeoman yep yes yeses yet yikes yin yippee yoga yokel yokels yon
yonder yore you your yours yourself yucca yuck yucky yule yum yummy yup yuppie zag zags zeal
zealous zed zeds zen zeroes zeta zig zigs zigzag zilch zinc zingy zodiac zonal
