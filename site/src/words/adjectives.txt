able airy ample angry apt baggy bald balmy bare big black bland blank bleak blond bloody blue blunt
boggy bold bony bossy brainy brash brave breezy brief bright briny brisk broad brown bubbly bulky
bumpy burly bushy busy calm catty chatty cheap cheeky cheery chewy chilly choppy chubby chunky
classy clean clear clever close cloudy clumsy coarse cold cool corny cosy coy cozy crafty cranky
crass crazy creaky creamy creepy crisp crispy crude cruel crusty curly curt curvy cute daft dainty
damp dandy dank dark deadly deaf dear deep deft dense dewy dim dingy dire dirty dizzy dotty dowdy
downy drab dreamy dreary dry dull dumb dusky dusty early earthy easy edgy eerie empty faint fair
false fancy fast fat fatty feeble few fierce fiery filmy filthy fine firm fishy fit fizzy flabby
flaky flashy flat flimsy floppy fluffy foamy foggy fond foul foxy frail frank free fresh frilly
frisky frosty frothy fruity full funky funny furry fussy fuzzy gaudy gaunt gawky gay gentle giddy
glad glassy glib gloomy glossy glum goofy gory grainy grand grassy grave gray greasy great greedy
green grey grim grimy gritty gross grubby gruff grumpy guilty gusty gutsy hairy handy happy hard
hardy harsh hasty hazy heady hearty heavy hefty high hilly hoarse hoary holy homely hot huge humble
hungry husky icy idle inky itchy jaunty jazzy jerky jolly juicy jumpy keen kind lacy lame lanky
large late lax lazy leafy leaky lean lewd light likely lithe lively lofty lonely long loose loud
lousy lovely low lowly lucky lumpy lush mad mangy manly marshy mealy mean meaty meek mellow merry
messy mighty mild milky minty misty moist moldy moody mossy mousy mucky muddy muggy murky mushy
musky musty narrow nasty natty near neat needy nerdy new nice nifty nimble nippy noble noisy nosy
nutty odd oily old pale pasty patchy peppy perky pert pesky petty picky pink pithy plain plucky
plump plush poky polite poor portly posh pretty prim proud pudgy puffy puny pure pushy quaint
queasy quick quiet quirky racy rainy rangy rare rash ratty raw ready red reedy rich ripe risky
rocky roomy rosy rough round rowdy ruddy rude runny rusty sad safe salty sandy sane sappy sassy
saucy scaly scant scary seedy shabby shady shaggy shaky sharp sheer shiny shoddy short showy shrewd
shrill shy sick silky silly simple skinny slack sleek sleepy slender slick slight slim slimy sloppy
slow sly small smart smelly smoky smooth smug snappy sneaky snide snowy snug soapy sober soft soggy
soon sooty soppy sore sorry sour spare sparse speedy spicy spiky spiny spongy spooky sporty spotty
spry stale stark starry steady steamy steep stern sticky stiff still stingy stocky stony stormy
stout strange strict strong stubby stuffy stupid sturdy subtle sulky sunny sure surly sweaty sweet
swift tacky tall tame tangy tardy tart tasty tatty taut tawny teary teeny tense terse testy thick
thin thorny tidy tight tinny tiny tipsy tough trendy tricky trim trite true trusty tubby ugly vague
vain vast vile wacky wan warm wary wavy waxy weak weary wee weedy weepy weird wet white wide wild
wily windy wintry wiry wise wispy witty wobbly woody woolly woozy wordy wormy worthy wry young
yummy zany zesty zippy
