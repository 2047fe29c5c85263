able airy ample angry apt baggy bald balmy big black bland blank bleak blond bloody blue blunt
boggy bold bony bossy brainy brash brave breezy bright briny brisk broad brown bubbly bulky bumpy
burly bushy busy calm catty chatty cheap cheeky cheery chewy chilly choppy chubby chunky classy
clever cloudy clumsy coarse cold corny cosy coy cozy crafty cranky crass crazy creaky creamy creepy
crispy crude cruel crusty curly curt curvy cute daft dainty dandy dank dark deadly deaf dear deep
deft dense dewy dim dingy dire dirty dizzy dotty dowdy downy drab dreamy dreary dumb dusky dusty
early earthy easy edgy eerie fair false fat fatty feeble few fierce fiery filmy filthy fishy fizzy
flabby flaky flashy flat flimsy floppy fluffy foamy foggy fond foxy frail frank fresh frilly frisky
frosty frothy fruity full funky funny furry fussy fuzzy gaudy gaunt gawky gay gentle giddy glad
glassy glib gloomy glossy glum goofy gory grainy grand grassy gray greasy great greedy green grey
grim grimy gritty gross grubby gruff grumpy guilty gusty hairy handy happy hard hardy harsh hasty
hazy heady hearty heavy hefty high hilly hoarse hoary holy homely hot huge hungry husky icy inky
itchy jaunty jazzy jerky jolly juicy jumpy keen kind lacy lame lanky large late lax lazy leafy
leaky lewd likely lithe lively lofty lonely loose loud lousy lovely lowly lucky lumpy lush mad
mangy manly marshy mealy meaty meek merry messy mighty mild milky minty misty moist moldy moody
mossy mousy mucky muddy muggy murky mushy musky musty nasty natty neat needy nerdy new nice nifty
nimble nippy noble noisy nosy nutty odd oily old pasty patchy peppy perky pert pesky petty picky
pink pithy plain plucky plump plush poky polite poor portly posh pretty prim proud pudgy puffy puny
pure pushy quaint queasy quick quirky racy rainy rangy rare rash ratty raw ready red reedy rich
ripe risky rocky roomy rosy rough rowdy ruddy rude runny rusty sad safe salty sandy sane sappy
sassy saucy scaly scant scary seedy shabby shady shaggy shaky sharp sheer shiny shoddy short showy
shrewd shrill sick silky silly simple skinny sleek sleepy slender slick slim slimy sloppy sly small
smelly smoky smug snappy sneaky snide snowy snug soapy sober soft soggy soon sooty soppy sore sorry
sparse speedy spicy spiky spiny spongy spooky sporty spotty spry stale stark starry steamy stern
sticky stiff stingy stocky stony stormy stout strange strict strong stubby stuffy sturdy subtle
sulky sunny sure surly sweaty sweet swift tacky tall tangy tardy tasty tatty taut tawny teary teeny
terse testy thick thin thorny tight tinny tiny tipsy tough trendy tricky trite true trusty tubby
ugly vague vain vast vile wacky wan wary wavy waxy weak weary wee weedy weepy weird wet white wide
wild wily windy wintry wiry wise wispy witty wobbly woody woolly woozy wordy wormy worthy wry young
yummy zany zesty zippy
