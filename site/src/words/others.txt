aback abed ablaze ably aboard abode about above abroad abrupt absent absurd abut abuts abyss acidic
acrid across active actual acute adage adept admit admits ado adobe adrift advent advice aerial
afar afield afire afloat afoot afoul afraid afresh aft after again against agape agate aghast agile
aglow ago agog agony aground aha ahead ahem ahoy ajar akin alas albeit alder alders alga algae
alias alight alike alive all allay allot allots allude allure almost alms aloft aloha alone along
aloof aloud alp alpha alpine alps already also alum always amass amber amen amid amidst amiss amity
ammo amok among amply ancient and anew angst anic anise annex annual annul anon another ante anti
antique anxious any anybody anyhow anyone anyway aorta apace apart apex aplomb apron aptly aqua
arable ardent ardor are area areas argon arid arisen arose around array arrays arson art artful
arts arty ascent ashamed ashen ashore ashy aside askew asleep asp aspire asps assay astir astray
astute ate atone atoned atones atop attire auburn audio aught august auk auks aural avail avails
average avian aviary avid avow avows aware awash away awesome awful awhile awl awls awning awoke
awoken awry axed axes axial axiom axis aye ayes azure bacon bad bade badly bah balsa balsam banal
barely barley barren basal basalt basil basis bass basses batty bayou beady became because been
befit before began begat beget begin begins begun behalf beheld behind beige being beings belie
below beneath benign bent bereft beset beside besides best bestow beta better between bevel bevy
beware beyond bide bided bides bigot bile bilge billion bingo bio bison bit bits bitten bitter blab
blabs blah bled blew bliss blitz blonde blood blown blues bogus boldly bonny bookish booze borax
born borne both bought bovine boyish bran brass brawn brazen bread breads breadth breast breasts
bred briar bridal brink brittle bro broke broken bronze brought brunch brunt brutal buffer built
bum bums bunting bur burlap burnt busily but bye byway cacao cacti cactus cad caddy cads cagey calf
calico calmly calve calves cam came camp cams candid canine cannot canny cant canvas carbon careful
cargo carrier caste casual cattle caught caulk celery central certain chaff chaos chard chasm
chaste chess chi chic child children chili china chino chintz choice choices choral chose chosen
chow chrome chronic cinch circa citrus civic civil clad classic clay clays clef clefs cleft clime
clung coastal cod coed cogent coke colic comely common compass complex conch content control coral
corgi corps cosmic cosmos could courage covert covey cowboy cowed cowl cowls crept cress crick
crier crimson crisis croft crux cubic cubit cumin cunning curd curds curious current cursor cushy
cusp cusps cuss custard cyan cyber czar dab daffy daily dais dapper darling data datum dead dealt
dearly dearth death deaths debris debug decaf decent decor decry deeply deer defer defers deice
deign deluge deluxe demure denote dental deter deters deuce devout dew dhow dibs did die died dies
diesel digital dill din dingo dins dint diode dirge dirt dismal distant ditto divan divine dodo
dodos doer doers does doggy doily doing done dope dopey doth dour dozy drank drat drawl drawn
dreamt dregs drew drier drily driven droll dross drought drove droves druid drunk dual dug duh
dully duly dun dung during duvet duvets dwelt dyer dying each eager eagerly earful earnest earthen
easily east eastern eaten ebony echo echoed echoes economy ecru eek eerily eft efts eggnog eider
eighth eighty either eland elastic elderly eldest elegant eleven elf elfin elite ell else elves
embed embedded embeds emcee emerald emery emir emirs emit emits emote emoted emotes ennui enough
entire eon epoch epochs equine equip equips equity ere erg ergo ermine errant erst eta eternal
ethnic ethos euro euros eve evenly ever every eves ewer ewers exactly excel excels except excess
exotic expel expels extent extol eyeball eyeful eyelash eyelid eyelids eyrie facial fain fairly
fallen fallow fame famed famine famous fanfare far farce faro farther fatal fatally fated fatigue
faulty faun fauna faux fearful fed federal feet feisty felt felts fennel feral ferment fertile
fervor festive feta fetal fete fetes fetid fey fez fiasco fickle fiction fie fief fife fifteen
fifty filet filth finally finance finely finite firmly first firsts fiscal fitful flab flak flan
flans flatly flax fled fleece fleeces flesh flew floral flown flu flub flue fluent flues flume
flung flurry flux fluxes focal foci folksy fondly fondue foolish fop for forbid fore foreign
forever forgave forget forgets forgo forgot formal former forte forth forty forward fought fourth
fragile frantic freedom freely frenzy fro frolic from frontal froze frozen frugal fully fun fungi
fungus funk furor further futile futon fuzz gaff gaffe gaga gaily gallant gamma gamy garbage garish
garlic gassy gator gauze gave gavel gee geese gelatin gelid general genial gently genuine genus
geode gilt gimme gismo gist given gladly glass glasses glee glitz global gloom glop gluey gluten
gnarl gnu gnus gob gobs godly goer goes going gold golden golly gone goner goo good goods goody
gooey goop goose gorse gosh got goth gotten gout gradual grail gran grew grief grisly grist grog
groin grown gruel guano guava guile guilt guise gulch gumbo gummy gunk gusto gutsy gyro had hah
haiku hale half halves hank hap hapless happily hardly harem harmful harmony has hasp haste hath
hatred have haves having havoc haw haws hay hazily headway health healthy heard heathen heather
hectic heinous held helium helix hell hello helpful hemp hence henna her herbal here hereby herein
hero heroes heroic herring hers herself hertz hewn hey heyday hiatus hick hid hidden hie highly
hilt hilts him himself hind hippy his hither hob hobo hobs hock hockey hod hokey homer homey honest
hooey hooray hooves hopeful horrid hostile hotly hourly how howdy however hubbub hubby huffy hugely
huh hula humane humbly humid humus hundred hung hurrah hydra hydro hyper ibex ibis icily icing icky
idly idyll iffy ilk ill illegal illness ills imbue immense immune impel impish impure inane inapt
inborn incense incur incurs indeed indie indigo indoor indoors inept inert infer infers infirm info
inky inlaid inland inlay innate inner insane inset insets inside instead intact intake intense
intent inter interim into inure inward iodine ionic irate ire ironic its itself ivied ivory jaded
jagged jargon jasper java jealous jell jiffy jitters jock joey jointly jovial joyful joyous judo
jujube jukebox junta just justice justly jute kale kaput karate karma kazoo keenly kelp ken kept
kerb ketch ketchup khaki kin kindly kindred kingly kinky kinship kip kith kitsch klutz knell knelt
knew knife knifed knives knobby knotty known kohl koi kook kooky krill kudos labial lacquer laden
lager lagers laid lain laity lama lamely lank largely larva larvae larval lastly lately latent
lateral latex latter lawful laxity lazily leaden leant leapt learnt least led lee leery lees leeway
left legal legally legit legume lei leis leisure lemony lenient lent less lesser lest lethal liable
lib libel liberal liberty lice lido lien liens lieu life lifelike lightly limber limbo limy lineal
linear lingo lino lint lipid liquor lira lit lite literal lithe little livery livid loam loamy
loath loaves loch lochs loco lofts logical lolly lone loo loony loopy lordly lore lost loth lotto
loudly louse lox loyal loyalty luau lube lucid luck lucre luge luggage lumber lunar lupin lurid
luster lusty luxury lye lying lymph macaw macho macro madame madcap made madly madman madness
maestro magenta magi magic magical magma main mainly mains maize majesty malady malice mamba mambo
manga mange manger manic mankind manna manse manta mantis mantra many margin marital marl masque
massive matte mature matzo mauve maven max maximum may maybe mayhem mayo meager meanly meant
measles measly media medial median medical medium medley meekly mega meh melee men menial mental
mere merely merger merrily mesas met meta mettle mica mice micro mid midday middle midst midway
mien miff miffed might mildew mildly mileage million minimal minimum minus minx mirth misfit mishap
mislay misled miso mistook mobile mocha mod modal modern modest modish mods mogul mohair moire
moisture mojo molten momma mommy monarch monarchs mono monthly moo mooch mooed moos moose moot
moped morale morass moray morbid more morel mores morn morose mortal mortar most mostly mote motes
motley motto mould moult mouse mown much mucus mud multi mumps mundane murder murk music musical
musk muslin must mutely mutiny mutton mutual myna myriad myrrh myrtle myself mystic mythic naan nah
naive naked namely nana nary nasal natal natural naught naughty nausea naval nave naves nay nays
neap nearby nearly neath neatly nee needful neither neon nervous nervy nether neural neuter neutral
never newborn newel newly news next nexus nicely nicety nigh nightly nil nimbly nimbus ninety ninny
nit nitro nits nitwit nix nobly nobody noel nog noir nominal non nonce none nonstop nope nor normal
north nosey nosh not notable notably nothing nougat nought novelty now nowhere nth nub nubs nuclear
nude nuke null numeral oaken oases oasis oaten obese obit oblong obscure obtuse obvious occult
occur occurs ocher ochre octal octane octopus ocular oddly odds odious odium off offal offbeat
offense offhand offset offside oft often ogee oho okapi okra olden ole oleo omega ominous omit
omits once one ones oneself ongoing online only onshore onto onus onward onyx oodles oof ooh oomph
oops oozy opaque openly opine opium optical optimal opus oral orally orderly oregano organic ornate
ornery orphan orzo osier ouch ought our ours out outage outback outbid outcast outcry outdid outdo
outdone outdoor outer outfox outgrow outlast outlay outlook outpost outran outrun outs outset
outside outward outwit ouzo ova ovary ovate ovation over overall overdo overdue overly overt ovine
ovoid ovule ovum owlish oxbow oxen oxygen ozone pacific pacify paddy paean paella paid painful
pallid pallor palmy palsy paltry panache panic panics pap papal papery papyrus par parch parched
parity parka parley parole parsley partake partial partly partook passe passive past pate pates
pathos patina patrol patrols paunch payee payer payoff peace peaceful peachy peaky pearly peat
peaty pectin pee pekoe penal penalty penance pence pend penne pent people peoples pep per percent
perfume perhaps permit permits peso pesos pesto petite petrol pewter phew phial phlox phony physics
pica picky pied piety piggy pilaf pileup pinky pinto pious piquant pith pitiful placid plasma
plenty pliant pliers plural plus pluses ply podium poetic poetry pogo poi pointy polar polio polo
pomp pompom pompous poncho pooch poof pooh poop poorly popcorn popular pork porky porous porridge
posit posse postage postal potato potatoes potent pottery potty poultry poverty pox prate precise
prefer prefers prefix premium preset prickly prig primal primary privacy private privet privy prom
proms prone pronto proper prose prosy proudly proven proxy prude prudent psalm psalms pseudo psyche
public puce pug pugs pulpy pumice pungent pupa pupae puree purely purist purity purple pus puss
putrid putty pyre pyres qua quaky quality qualm qualms quantum quark quarks quartz quasi quickly
quid quietly quip quipped quips quire quit quite quits quitting quiz quizzed quizzes quoit quoits
quorum quoth rabble rabid rabies racial rad radial radiant radical radii radium radius raffia
ragged ragout ragtime rah raja rajah rakish ramen rampant ran rancid rancor random rang rapidly
rapier rapport rapt rapture rarely raring rashly raspy rather rattan raucous rayon readily real
really rearm rebel rebels rebid reborn rebuff rebuilt rebus rebut recap recaps recast recent recoup
recur recurs recut redid redo redoes redone redraw ref refer refers refit refits refs regal regalia
regatta reggae regret regrets regrow regular rehab rehash reindeer relaid reliant relief relit
remade remiss remit remits remix remnant remorse remote renal renown rental rentals rep repaid
repast repel repels repot reps reran reread rerun reruns resale resell reset resets residue resold
respite restful retake retch retie retold retook retro revamp revelry revenge revue rewound rewrote
rhea rheas rhubarb ria ribald riches richly rickety ridden rife riff riffs rift rifts rightly rigid
rigor rill rills rime ripely risen risotto ritzy rivalry roan robust roc rococo rode roguish
romance rondo rood ropy rosin rota rotary rote rotten rotund rouge roughly roux royally royalty
rubbery rubbish rubble rube ruble ruck rudely rueful rugby rugged rumba rummy runaway runic runway
rupee rural rusk rusks russet rustic saber sable sabre sacred sadly sadness safely safety saffron
sago said saintly salami saline saliva sallow salmon salvo samba same sanely sang sanity sank sans
sarcasm sarong sat satiny satyr saute savage savant savory savvy sawdust sawn sax scab scabs scad
scads scalar scanty scarce scarlet scarp scarves scat scenery scenic schism scion scotch scree
scrum scuba scud scum scurvy scythe seafood seaman seamen seamy sec secede secrecy sedate seemly
seen seesaw segue seismic seldom self selfie selfish selves senile sensory sent sepia septet sere
serene serge series serif serious serrate service sesame settee seventh seventy several severe
sewage sewn sex sexes shah shaken shall shallot shallow shalt shaman shapely sharply shaven she
sheaf sheath sheaves sheep shelf shelve shelves shied shies shifty shim shimmy shined shod shone
shook shorn shortly shorts should shown shrank shrift shrike shrivel shrunk shyly shyness sic
sickly sierra sigma silage silent silica silken silty silvery simian similar simile simper simply
since sincere sine sinewy sinful singe singed singes single singles singly sinuous sis sisal sissy
sixteen sixty sizable ska skittle skua skyline slag slain slaw sleaze sledge sleet slept sleuth
slew slid slime slinky sloshy slough slowly sludge slung slunk slush slushy slyly smidge smitten
smog smolder smote smut snafu snazzy sniffle snob snobs snood snoot snot snowman snuck snugly
soccer social society sod sodden sodium sods softly soggy solace solar sold solely solemn somber
some somehow someone sonic soot sooth sophist soprano sordid sorely sorrel sortie sot sought
soulful soupy sourly souse south sown soy soya spam spangle spat spatial spats spay spec special
species specify specs sped spelt spent sphinx spied spiel spiffy spigot spilt spinach spinal spite
spittle splat spleen splotch spoilt spoken spoor sprang sprung spume spun spunk squab squall squat
squats squatted squelch squib squish staid stamina stank stardom starkly starlit stasis stat
stately static stats stature statute staunch stead stealth stein stellar stencil steno steppe
sterile sternly stigma stimuli stipend stodgy stoic stole stolen stolid stomach stomachs stood
storage strata stratum strewn strife stringed strode strop strove struck strung stucco stuck stung
stunk stupid stupor sty stye stylish stylus stymie suave sub sublet sublime submit submits subs
subset subtly success such sudden suds sudsy sue sued suede sues suet suffix sugary suing sulfur
sullen sully sultry sumac summary sumo sump sunburn sunder sundial sundown sundry sung sunk sunken
sunless sunlight sunlit sunshine suntan sunup super superb supine supple supreme surely surety
surgery surplus surreal sushi suture svelte swag swain swam swami swampy swank swanky sward swathe
sweat sweated sweats sweetly swelter swept swiftly swindle swine swollen swoosh swore sworn swum
swung sylph sylvan sync synod syntax syrupy tacit tact tactful tad taffy taken taker takers talc
talcum tam tamely tango tansy tapas tapioca tare taro tarot tartar tartly tat tater tatter tatters
tau taught taupe tautly tawdry taxable teak tearful teat teats tech techno tedious tedium teenage
teensy teeth telex tell temp tempi temps tenable tench tender tenfold tennis tenon tension tenure
tepee tepid ter terra terrible terry tersely testify tetra than that the thee their theirs them
then thence there thereby therein therm these theses thesis theta they thief thieve thieves thine
thinly thirsty thirty this tho thong thorax those thou though thought thoughts thousand threw
thrice thrift thrifty throaty throe throes through thrown thru thrum thug thugs thus thwack thy
thyme tibia tic tics tidal tidbit tidily tiff tiffs tightly tights tigress tilde timbre timely
timid timidly tinder tinfoil tinge tinged tinges tipple tirade tireless tizzy today toddy tofu tog
together togs told tomato tomatoes tomboy tomcat tonal toner tonight tonne tonnes too took tooth
toothy topical topmost topsoil toque tor tore torn tornado torpid torpor torque torrid tors tort
torte torus totally touchy toupee toward towards toxic traffic tragic trance transit trashy trauma
treacle treason treasure trefoil tribal trice trier trike trilogy trinity tripe triplet triumph
trivet trivia trivial trod trodden trope troth trout trove truism truly tryst tubal tubing tubular
tuition tulle tumult tun tuneful turbo tureen turgid turmoil tush tut tutti tux twain twee tween
twelfth twelve twenty twerp twice twiggy twilight twill twit twofold tying tyke tykes typical tyro
ugh ulna ultra umber umbra ump unable unaided unarmed unaware unbar unbent unborn unbound uncanny
uncap unclad unclean unclear unclog uncool uncouth uncurl uncut undated under undergo undid undo
undoes undoing undone undue unduly unease uneasy uneaten unequal uneven unfair unfed unfit unhappy
unheard unhurt unique unison unity unjust unkempt unkind unknown unless unlike unlit unloved
unlucky unmade unmet unmoved unnamed unpaid unpin unpinned unpins unplug unplugs unread unreal
unrest unripe unruly unsafe unsaid unseen unsent unset unsold unsound unstuck unsung unsure untamed
untidy until unto untold untried untrue unused unusual unwary unwed unwell unwise unworn unwound
unwrap unwraps unzip unzipped unzips upbeat upheld uphill upkeep upon upped upper upright uprise
ups upset upsets upshot upstart uptake uptight uptown upturn upward upwards upwind uranium urban
urbane urea urgency urgent urine usable useful useless usual usually usury utmost utterly uvula
vacant vagary vagrant vaguely vainly valiant valid valise valor vanity vantage vapid varied various
varsity vassal vastly vaunt veal veg veggie veld vellum velour venal venial venison verbal verbose
verdant verily verity vermin vernal versus vertex vertigo verve very vesper vestige vetch veto
vetoed vetoes via viable viaduct vibrant vicious vigor vim viol violent viral virile virtual
viscous visible vital vitally viva vivid vividly vizier vodka vogue voila voile volt vortex votive
vulgar vying wadi waiver wakeful wale wanly wannabe wanton warfare warily warlike warlock warmly
warmth wartime warty was wasabi washy watery wattle waxen wayside wayward weakly weal wealth
wealthy wearily webbed weekly weft welfare welter wen wench went wept were west western wetland
wetly wham whammy wharf what whatever whee whelp when whence where whereas whereby whether whew
whey which while whiles whilst whimsy whiny whisky whist whit whither whiz whizz who whoa whoever
whole wholly whom whoosh whop whopper whose why wicked wicker widely widget wife wifely wigwam wiki
wildcat wildly wile wiles willful willowy wimpy windup winsome wisely wishful wistful with withe
within without wives wiz wizened woe woeful woes woke woken wold wolves woman women won wonky wont
wooded wooden woolen wore worldly worn worse worst wort worth would wove woven wrack wrath wrongly
wrote wroth wrought wrung wryly xenon xylem yahoo yaw yawl yaws yay yea yeah yearly yeas yeasty yen
yens yeoman yep yes yeses yet yikes yin yippee yoga yokel yokels yon yonder yore you your yours
yucca yuck yucky yule yum yummy yup yuppie zag zags zeal zealous zed zeds zen zeroes zeta zig zigs
zigzag zilch zinc zingy zodiac zonal
