ad ah am an as at aw ax be by do eh ex go ha he hi ho id if in is it lo ma me my no of oh on or ow
ox pa pi so to uh um up us we ye yo

ace act add ado ads aft age ago aha aid ail aim air ale all alp amp and ant any ape app apt arc are
arf ark arm art ash ask asp ate auk awe awl axe aye baa bad bag bah bam ban bap bar bat bay bed bee
beg bet bib bid big bin bio bit biz boa bob bod bog boo bop bot bow box boy bra bro bud bug bum bun
bur bus but buy bye cab cad cam can cap car cat caw cay chi cob cod cog col con coo cop cot cow cox
coy cry cub cud cue cup cur cut dab dad dal dam day den dew did die dig dim din dip doc doe dog don
dos dot dry dub dud due dug duh dun duo dye ear eat ebb eek eel egg ego eke elf elk elm emu end eon
era ere erg err eta eve ewe eye fad fan far fat fax fay fed fee fen few fey fez fib fie fig fin fir
fit fix flu fly fob foe fog fop for fox fro fry fun fur gab gad gag gal gap gas gay gee gel gem get
gig gin gnu gob god goo got gum gun gut guy gym had hag hah ham has hat hay heh hem hen hep her hew
hex hey hid hie him hip his hit hmm hob hod hoe hog hop hot how hub hue hug huh hum hup hut ice icy
ids ifs ilk ill imp ink inn ins ion ire irk its ivy jab jam jar jaw jay jet jib jig job jog jot joy
jut keg ken key kid kin kit koi lab lad lag lam lap law lax lay lea led lee leg lei let lid lie lip
lit lob log loo lop lot low lug lux lye mac mad man map mar mas mat maw max may med men met mew mic
mid mix mob mod mom moo mop mot mow mud mug mum nab nag nah nan nap nay net new nib nil nip nit nix
nod nor not now nth nub nun nut oaf oak oar oat odd ode off oft ohm oho ohs oil old one ooh opt orb
orc ore our out ova owe owl own pad pah pal pan par pas pat paw pax pay pea peg pen pep per pet pew
phi pic pie pig pin pip pit ply pod poi pop pot pox pro pry psi pub pug pun pup pus put qua rad rag
rah ram ran rap rat raw ray red ref rep rev rex rho rib rid rig rim rip rob rod roe rot row rub rue
rug rum run rut rye sac sad sag sap sat saw say sea sec see set sew sex she shy sim sin sip sir sis
sit six ska ski sky sly sob sod sol son sop sot sow soy spa spy sty sub sue sum sun sup tab tad tag
tam tan tap tar tat tau tax tea tee ten the thy tic tie tin tip tit toe tog tom ton too top tor tot
tow toy try tsk tub tug tun tut tux two ugh uke ups urn use vac van vat veg vet vex via vie vim vow
wad wag wan war was wax way web wed wee wet who why wig win wit wiz woe wok won woo wow wry yak yam
yap yay yea yen yep yes yet yew yin yip yon you yuk yum zag zap zed zen zig zip zit zoo

abet able abut aced aces ache acid acne acre acts adds aeon afar aged ages agog ahem ahoy aide aids ails
aims airs airy ajar akin alas ales alga ally alms aloe alps also alto alum amen amid amok amps anew
anon ante anti ants aped apes apex apps arch arcs area aria arid arks arms arts arty ashy asks asps
atom atop auks aunt aura auto avid avow away awed awes awls awry axed axes axis axle axon ayes baas
babe baby back bade bags bail bait bake bald bale balk ball balm band bane bang bank bans baps barb
bard bare bark barn bars base bash bask bass bath bats baud bawl bays bead beak beam bean bear beat
beds beef been beep beer bees beet begs bell belt bend bent best beta bets bevy bias bibs bide bids
bier bike bile bilk bill bind bins bird bite bits blab blah bled blew blip blob bloc blog blot blow
blue blur boar boas boat bobs bode bods body bogs boil bold bole boll bolt bomb bond bone bony book
boom boon boor boos boot bops bore born boss both bots bout bowl bows boys brae brag bran bras brat
bray bred brew brie brig brim bros brow buck buds buff bugs bulb bulk bull bump bums bunk buns bunt
buoy burg burn burp burr burs bury bush bust busy butt buys buzz byre byte cabs cads cafe cage cake
calf call calm came camp cams cane cans cape caps card care carp cars cart case cash cask cast cats
cave caws cays cede cell cent cert chap char chat chef chew chic chin chip chop chow chug chum ciao
cite city clad clam clan clap claw clay clef clip clod clog clot cloy club clue coal coat coax cobs
cock coda code cods cogs coif coil coin cola cold cols colt coma comb come cone cons cook cool coop
coos coot cope cops copy cord core cork corn cosh cost cosy cots coup cove cowl cows cozy crab crag
cram crew crib crop crow crud crux cube cubs cuds cued cues cuff cull cult cups curb curd cure curl
curs curt cusp cute cuts cyan cyst czar dabs dace dado dads daft dais dale dals dame damn damp dams
dank dare dark darn dart dash data date daub dawn days daze dead deaf deal dean dear debt deck deed
deem deep deer deft defy deli dell demo dens dent deny desk dewy dhow dial dice died dies diet digs
dike dill dime dims dine ding dins dips dire dirt disc dish disk diva dive dock docs dodo doer does
doff dogs dole doll dolt dome done dons doom door dope dorm dory dose dote doth dots dour dove down
doze drab drag dram drat draw drew drip drop drub drug drum dual dubs duck duct dude duds duel dues
duet duke dull duly dumb dump dune dung dunk duns duos dupe dusk dust duty dyad dyed dyer dyes each
earl earn ears ease east easy eats eave ebbs echo ecru eddy edge edgy edit eels eggs egos eked ekes
elks elms else emir emit emus ends envy eons epic eras ergs errs espy etch even ever eves evil ewer
ewes exam exes exit expo eyed eyes face fact fade fads fail fain fair fake fall fame fang fans fare
farm fast fate fats faun faux fawn faze fear feat feed feel fees feet fell felt fend fens fern fess
fest fete feud fiat fibs fief fife figs file fill film find fine fink fins fire firm firs fish fist
fits five fizz flab flag flak flan flap flat flaw flax flay flea fled flee flew flex flip flit floe
flog flop flow flub flue flux foal foam fobs foes fogs foil fold folk fond font food fool foot fops
ford fore fork form fort foul four fowl foxy fray free fret frog from fuel full fume fund furl furs
fury fuse fuss fuzz gabs gads gaff gaga gags gain gait gala gale gall gals game gang gaol gape gaps
garb gash gasp gate gave gawk gaze gear geek gels gems gene gent germ gets gift gigs gild gill gilt
gins gird girl gist give glad glee glen glib glob glow glue glum glut gnat gnaw gnus goad goal goat
gods goes gold golf gone gong good goof goon gore gory gosh gout gown grab grad gram gray grew grey
grid grim grin grip grit grog grot grow grub gulf gull gulp gums guns guru gush gust guts guys gyms
gyro hack hags hail hair hake hale half hall halo halt hams hand hang hank hard hare hark harm harp
hart hash hasp hate hath hats haul have hawk haze hazy head heal heap hear heat heck heed heel heft
heir held hell helm help hemp hems hens herb herd here hero hers hewn hews hide high hike hill hilt
hind hint hips hire hiss hits hive hoax hobo hobs hock hods hoed hoes hogs hold hole holy home hone
honk hood hoof hook hoop hoot hope hops horn hose host hour howl hows hubs hued hues huff huge hugs
hulk hull hump hums hung hunk hunt hurl hurt hush husk huts hymn hype iced ices icky icon idea idle
idol iffy ills imps inch info inks inky inns into ions iota iris irks iron isle isms itch item jabs
jack jade jail jamb jams jape jars jaws jays jazz jean jeep jeer jell jerk jest jets jibe jibs jigs
jilt jinx jive jobs jock jogs join joke jolt jots jowl joys judo jump junk jury just jute juts kale keel
keen keep kegs kelp kepi kept kerb keys kick kids kill kiln kilo kilt kind king kink kiss kite kith
kits kiwi knee knew knit knob knot know kois kook labs lace lack lacy lads lady lags laid lain lair
lake lama lamb lame lamp lams land lane lank laps lard lark lash lass last late lath laud lava lawn
laws lays laze lazy lead leaf leak lean leap leas leek leer lees left legs leis lend lens lent less
lest lets levy lewd liar lice lick lido lids lied lien lies lieu life lift like lilt lily limb lime
limp line link lint lion lips lisp list lite live load loaf loam loan lobe lobs loch loci lock lode
loft logo logs logy loin loll lone long look loom loon loop loot lope lops lord lore lose loss lost
loth lots loud lout love lows luck luge lugs lull lump lung lure lurk lush lust lute lynx lyre mace macs
made mage magi maid mail maim main make male mall malt mama mane mans many maps mare mark mars mart
mash mask mass mast mate math mats maul maws mayo maze mead meal mean meat meds meek meet meld melt
meme memo mend menu meow mere mesa mesh mess mete mewl mews mica mice mics mien mike mild mile milk
mill mime mind mine mini mink mint minx mire miss mist mite mitt moan moat mobs mock mode mods mold
mole molt moms monk mono mood moon moor moos moot mope mops more morn moss most mote moth moue move
mown mows much muck muff mugs mule mull mums murk muse mush musk must mute mutt myth nabs nags nail
name nape naps nark nary nave navy nays neap near neat neck need neon nerd nest nets news newt next
nibs nice nick nigh nine nips nits node nods noel noes none nook noon nope norm nose nosh nosy note
noun nova nubs nude null numb nuns nuts oafs oaks oars oath oats obey oboe odds odes odor ogee ogle
ogre ohms oils oily okay okra omen omit once ones only onto onus onyx oops ooze opal open opts opus
oral orbs orca orcs ores ouch ours oust outs oval oven over owed owes owls owns oxen pace pack pact
pads page paid pail pain pair pale pall palm pals pane pang pans pant papa pare park pars part pass
past pate path pats pave pawn paws pays peak peal pear peas peat peck peek peel peen peep peer pegs
pelf pelt pens pent peon peps perk perm pert pest pets pews phew pica pick pics pied pier pies pigs
pike pile pill pine ping pink pins pint pipe pips pith pits pity plan play plea plod plop plot plow
ploy plug plum plus pods poem poet poke pole poll polo pomp pond pone pony pool poor pops pore pork
port pose posh post posy pots pour pout pram pray prep prey prig prim prod prof prom prop pros prow
pubs puce puck puff pugs pull pulp puma pump punk puns punt puny pupa pups pure purl purr push puts
putt pyre quad quay quid quip quit quiz race rack racy raft raga rage rags raid rail rain rake ramp
rams rang rank rant raps rapt rare rash rasp rate rats rave rays raze read real ream reap rear redo
reds reed reef reek reel refs rein rely rend rent reps rest revs rhea ribs rice rich rick ride rids
rife rift rigs rile rill rime rims rind ring rink riot ripe rips rise risk rite road roam roan roar
robe robs rock rode rods roes roil role roll romp rood roof rook room root rope ropy rose rosy rota
rote rots rout roux rove rows rube rubs ruby rude rued rues ruff rugs ruin rule rump rums rune rung
runs runt ruse rush rust ruts ryes sack sacs safe saga sage sago sags said sail sake sale salt same
sand sane sang sank sans saps sari sash sass sate save sawn saws says scab scam scan scar scat scow
scud scum seal seam sear seas seat secs sect seed seek seem seen seep seer sees self sell semi send
sent sere serf sets sewn sews sexy shad shah sham shed shim shin ship shiv shod shoe shoo shop shot
show shun shut sick side sift sigh sign silk sill silo silt sims sine sing sink sins sips sire sirs
site sits size skew skid skim skin skip skis skit skua slab slag slam slap slat slaw slay sled slew
slid slim slip slit slob sloe slog slop slot slow slue slug slum slur smog smug smut snag snap snip
snit snob snow snub snug soak soap soar sobs sock soda sods sofa soft soil sold sole solo some song
sons soon soot sops sore sort sots soul soup sour sown sows soya spam span spar spas spat spay spec
sped spew spin spit spiv spot spry spud spun spur stab stag star stat stay stem step stew stir stop
stow stub stud stun subs such suck suds sued sues suet suit sulk sumo sums sung sunk suns sups sure
surf swab swag swam swan swap swat sway swig swim swot swum sync tabs tack taco tact tads tael tags
tail take talc tale talk tall tame tamp tams tang tank tans tape taps tare tarn taro tarp tars tart
task tats taut taxi teak teal team tear teas teat tech teed teem teen tees tell temp tend tens tent
term tern test text than that thaw thee them then they thin this thou thru thud thug thus tick tics
tide tidy tied tier ties tiff tile till tilt time tine tins tint tiny tips tire tits toad toed toes
toff tofu toga togs toil told toll tomb tome toms tone tong tons took tool toot tops tore tori torn
tors tort tosh toss tote tots tour tout town tows toys trap tray tree trek trim trio trip trod trot
true tsar tuba tube tubs tuck tuft tugs tuna tune tuns turf turn tusk tutu twee twig twin twos tyke
type typo tyre tyro ugly ukes ulna undo unit unto upon urea urge urns used user uses vacs vain vale
vamp vane vans vary vase vast vats veal veep veer veil vein veld vend vent verb very vest veto vets
vial vibe vice vied vies view vile vine viol visa vise viva void vole volt vote vows wade wadi wads
waft wage wags waif wail wait wake walk wall wand wane want ward ware warm warn warp wars wart wary
wash wasp watt wave wavy ways weak weal wean wear webs weds weed week weep weft weir weld well welt
wend went wept were west wets wham what when whet whey whim whip whir whit whoa whom whys wick wide
wife wigs wiki wild wile will wilt wily wimp wind wine wing wink wins wipe wire wiry wise wish wisp
with wits woes woke woks wold wolf womb wont wood woof wool woos word wore work worm worn wove wows
wrap wren writ yaks yams yang yank yaps yard yarn yawl yawn yeah year yeas yell yelp yens yeti yews
yips yoga yogi yoke yolk yore your yowl yoyo yuck yule yurt zags zany zaps zeal zero zest zeta zigs
zinc zing zips zits zone zoom zoos

aback abaft abate abbey abets abhor abide abler abode abort about above abuse abuts abuzz abyss
ached aches acids acing acorn acres acrid acted actor acute adage adapt added adder adept adieu
admin admit adobe adopt adore adorn adult aegis aeons affix afire afoot afoul after again agape
agate agave agent agile aging aglow agony agree ahead aided aider aides ailed aimed aired aisle
alack alarm album alder alert algae alias alibi alien align alike alive allay alley allot allow
alloy aloes aloft aloha alone along aloof aloud alpha altar alter altos amass amaze amber ambit
amble amend amigo amino amiss amity among ample amply amuse angel anger angle angry angst anime
anion anise ankle annal annex annoy annul anode antes antic antsy anvil aorta apace apart aphid
aping apple apply apron apter aptly arbor arced ardor areas arena argue arias arise armed armor
aroma arose arras array arrow arson artsy ascot ashen ashes aside asked askew aspen aspic assay
asset aster astir atlas atoll atoms atone atria attic audio audit auger aught augur aunts aural
auras autos avail avert avian avoid avows await awake award aware awash awful awing awoke axial
axing axiom axles axons azure babes backs bacon badge badly bagel baggy bails baits baked baker
bakes baled bales balks balls balms balmy balsa banal bands bandy banes bangs banjo banks banns
barbs bards bared barer bares barge barks barmy barns baron basal based baser bases basic basil
basin basis basks baste batch bated bathe baths batik baton batty bawdy bawls bayed bayou beach
beads beady beaks beams beans beard bears beast beats beaut beech beefs beefy beeps beers beery
beets befit befog began begat beget begin begot begun beige being belch belie belle bells belly
below belts bench bends beret berry berth beryl beset betas bevel bible biddy bided bides bidet
biers bigot bijou biked biker bikes bilge bilks bills binds binge bingo biome biped birch birds
birth bison bites bitty blabs black blade blame bland blank blare blase blast blaze bleak bleat
bleed bleep blend blent bless blimp blind blink blips bliss blitz bloat blobs block blocs blogs
bloke blond blood bloom blots blown blows bluer blues bluff blunt blurb blurs blurt blush board
boars boast boats boded bodes bogey boggy bogus boils boles bolls bolts bombs bonds boned bones
bongo bonny bonus booed books booms boons boors boost booth boots booty booze boozy borax bored
bores borne boron bosom bossy bosun botch bough bound bouts bowed bowel bower bowls boxed boxer boxes brace
brags braid brain brake brand brash brass brats brave bravo brawl brawn brays bread break breed
brews briar bribe brick bride brief brier brigs brims brine bring brink briny brisk broad broil
broke brood brook broom broth brown brows brunt brush brute bucks buddy budge buffs buggy bugle
build built bulbs bulge bulks bulky bulls bully bumps bumpy bunch bunks bunny bunts buoys burly
burns burnt burps burro burrs burst buses bushy busts butch butte butts buxom buyer bylaw bytes
byway cabal cabby cabin cable cacao cache cacti caddy cadet cafes caged cages cagey cairn caked
cakes calls calms calyx camel cameo camps campy canal candy caned caner canes canny canoe canon
canto caper capes carat cards cared carer cares caret cargo carob carol carps carry carts carve
cased cases casks caste casts catch cater catty cause caved caves cawed cease cedar ceded cedes
cello cells cents certs chafe chaff chain chair chalk champ chant chaos chaps chard charm chars
chart chary chase chasm chats cheap cheat check cheek cheep cheer chefs chess chest chews chewy
chick chide chief child chili chill chime chimp china chins chips chirp chive chock choir choke
chomp chops chord chore chose chuck chugs chums chunk churn chute cider cigar cinch cited cites
civet civic civil clack claim clamp clams clang clank clans claps clash clasp class claws clays
clean clear cleat clefs cleft clerk click cliff climb clime cling clink clips cloak clock clods
clogs clomp clone close cloth clots cloud clout clove clown cloys clubs cluck clued clues clump
clung coach coals coast coats cobra cocoa codas coded coder codes codex coils coins colas colds colon
color colts comas combo combs comer comes comet comfy comic comma conch condo cones conga conic
cooed cooks cools coops coots coped copes copse coral cords cored corer cores corks corns corny
corps costs couch cough could count coupe coups court coven cover coves covet cowed cower cowls
coxes coyer coyly crabs crack craft crags cramp crams crane crank crash crass crate crave crawl
craze crazy creak cream creed creek creep crepe crept cress crest crews cribs crick cried crier
cries crime crimp crisp croak crock croft crone crony crook croon crops cross croup crowd crown
crows crude cruel cruet crumb crush crust crypt cubed cubes cubic cubit cuffs cuing culls cults
cumin curbs curds cured cures curio curls curly curry curse curve curvy cushy cusps cuter cutie
cycle cynic cysts czars daddy daffy daily dairy daisy dales dally dames damns damps dance dandy
dared dares darns darts dated dates datum daubs daunt dawns dazed dazes deals dealt deans death
debar debit debts debug debut decaf decal decay decks decor decoy decry deeds deems defer deify
deign deity delay delis dells delta delve demon demos denim dense dents depot depth derby desks
deter devil dials diary diced dices dicey diets digit dikes dills dimes dimly dined diner dines
dingo dings dingy dinky diode direr dirge dirts dirty disco discs disks ditch ditto ditty ditzy
divan divas diver dives divot dizzy docks dodge dodgy dodos doers doffs doggy dogma doily doing
doled doles dolls dolly dolts domes donor donut dooms doors doped dopes dopey dorms dosed doses
doted dotes dotty doubt dough douse doves dowdy dowel dower downs downy dowry dowse doyen dozed
dozen dozes draft drags drain drake drama drams drank drape drawl drawn draws dread dream drear
dregs dress dried drier dries drift drill drink drips drive droll drone drool droop drops dross
drove drown drugs druid drums drunk dryad dryer dryly ducal ducat duchy ducks ducts dudes duels
duets dukes dulls dully dummy dumps dumpy dunce dunes dunks duped dupes dusks dusky dusts dusty
duvet dwarf dwell dwelt dyers dying eager eagle eared earls early earns earth eased easel eases
eaten eater eaves ebbed ebony edged edges edict edify edits eerie egged egret eider eight eject
eking elate elbow elder elect elegy elfin elide elite elope elude elven elves email embed ember
emirs emits emoji emote empty enact ended endow enemy enjoy ennui enrol ensue enter entry envoy
epics epoch epoxy equal equip erase erect ergot erode erred error erupt essay ester ether ethic
ethos etude evade evens event every evict evils evoke ewers exact exalt exams excel exert exile
exist exits expel expos extol extra exude exult eyrie fable faced faces facet facts faded fades
fails faint fairs fairy faith faked faker fakes falls false famed fancy fangs farad farce fared
fares farms fasts fatal fated fates fatty fault fauna fauns favor fawns faxed faxes fazed fazes
fears feast feats feeds feels feign feint fells felon femur fence fends feral ferns ferry fests
fetal fetch fetes fetid fetus feuds fever fewer fiber fibre fiefs field fiend fiery fifes fifth
fifty fight filed filer files filet fills filly films filmy filth final finch finds fined finer
fines finis fiord fired fires firms first fishy fists fives fixed fixer fixes fizzy fjord flags
flail flair flake flaky flame flank flans flaps flare flash flask flats flaws flays fleas fleck
flees fleet flesh flick flier flies fling flint flips flirt flits float flock floes flogs flood
floor flops flora floss flour flout flown flows flues fluff fluid fluke fluky flume flung flunk
flush flute flyer foals foams foamy focal focus foggy foils foist folds folio folks folly fonts
foods fools foray force fords forge forgo forks forms forte forth forts forty forum fouls found
fount fours fowls foxed foxes foyer frail frame franc frank fraud frays freak freed freer frees
fresh frets friar fried fries frill frisk frizz frock frogs frond front frost froth frown froze
fruit fudge fuels fugue fully fumed fumes funds fungi funky funny furls furor furry fused fuses
fussy fusty fuzzy gabby gable gaffe gaily gains gaits galas gales galls gamed gamer games gamma
gamut gangs gaped gapes garbs gases gasps gassy gated gates gator gaudy gauge gaunt gauze gauzy
gavel gawks gawky gazed gazes gears gecko geeks geeky geese genes genie genii genre gents genus
geode germs ghost ghoul giant giddy gifts gilds gills gimme gipsy girds girls girly girth gists
given giver gives gizmo glade gland glare glass glaze gleam glean glens glide glint glitz gloat
globe globs gloom glory gloss glove glows glued glues gluts glyph gnash gnats gnaws gnome goads
goals goats godly gofer going golds golem golfs golly goner gongs goods goody gooey goofs goofy
goons goose gored gores gorge gorse gouge gourd gowns grabs grace grade grads graft grail grain
grams grand grant grape graph grasp grass grate grave gravy graze great grebe greed green greet
grids grief grill grime grimy grind grins gripe grips grist grits groan groat groin groom grope
gross group grout grove growl grown grows grubs gruel gruff grunt guano guard guava guess guest
guide guild guile guilt guise gulag gulch gulfs gulls gully gulps gumbo gummy guppy gurus gusto
gusts gusty gutsy gyros habit hacks haiku hails hairs hairy hakes haler halls halos halts halve
hammy hands handy hangs hanks happy hardy hared harem hares harks harms harps harpy harry harsh
harts haste hasty hatch hated hater hates hauls haunt haven haves havoc hawks hazel hazes heads
heady heals heaps heard hears heart heath heats heave heavy hedge heeds heels hefts hefty heirs
heist helix hello hells helms helps hence henna herbs herds heron hertz hewed hewer hexed hexes
hider hides highs hiked hiker hikes hills hilly hilts hinds hinge hints hippo hired hires hitch hives
hoard hoary hobby hobos hocks hoist hokum holds holed holes holly homed homer homes homey honed
hones honey honks honor hooch hoods hooks hoops hoots hoped hopes horde horns horse horsy hosed
hoses hosts hotel hotly hound hours house hovel hover howdy howls huffs huffy huger hulks hulls
human humid humor humph humps humus hunch hunks hunky hunts hurls hurry hurts husks husky hutch
hydra hydro hyena hymns hyped hyper hypes icier icily icing icons ideal ideas idiom idiot idled
idler idles idols idyll igloo image imbue impel imply inane inapt incur index indie inept inert
infer infra ingot inked inlay inlet inner input inset inter intro inure ionic iotas irate irked
irons irony isles islet issue itchy items ivies ivory jacks jaded jades jails jambs japes jaunt
jazzy jeans jeeps jeers jells jelly jerks jerky jests jetty jewel jibed jibes jiffy jilts jived
jives jocks joins joint joist joked joker jokes jolly jolts joule joust jowls judge juice juicy
julep jumbo jumps jumpy junks junta juror kaput karat karma kayak kazoo kebab keels keeps kerbs
ketch keyed khaki kicks kiddo kills kilns kilos kilts kinds kings kinks kinky kiosk kites kitty
kiwis knack knave knead kneel knees knell knelt knife knits knobs knock knoll knots known knows
knurl koala krill kudos label labor laced laces lacks laden ladle lager laird lairs laity lakes
lamas lambs lamer lamps lance lands lanes lanky lapel lapse larch lards large larks larva laser
lasso lasts latch later latex lathe laths latte lauds laugh lawns laxer layer lazed lazes leach
leads leafy leaks leaky leans leant leaps leapt learn lease leash least leave ledge leech leeks
leers leery lefty legal leggy legit lemon lemur lends leper levee level lever liars libel licks
liege liens lifts light liked liken likes lilac lilts limbo limbs limes limit limps lined linen
liner lines lingo links lions lipid lisle lisps lists liter lithe litre lived liven liver lives
livid llama loads loafs loamy loans loath lobby lobed lobes local locks locus lodes lodge lofts
lofty logic login logos loins lolls loner longs looks looms loons loops loopy loose loots loped
lopes lords loris lorry loser loses lossy lotus louse lousy louts loved lover loves lower lowly
loyal lucid lucky lucre lulls lumen lumps lumpy lunar lunch lunge lungs lupin lurch lured lures
lurid lurks lusts lusty lutes lying lymph lyres lyric macaw maces macho macro madam madly mafia
mages magic magma maids mails maims mains maize major maker makes males malls malts mamas mamba
mambo mamma maned manes mange mango mangy mania manic manly manna manor manse manta maple march
mares marks marry marsh marts maser masks mason masts match mated mates matey maths matte mauls
mauve maven maxim maybe mayor mazes meads meals mealy means meant meats meaty mecca medal media
medic meets melds melee melon melts memes memos mends menus meows mercy merge merit merry mesas
messy metal meted meter metes metre metro mewed midge midst might mikes miler miles milks milky
mills mimed mimer mimes mimic mince minds mined miner mines minis minks minor mints minty minus
mired mires mirth miser missy mists misty miter mites mitre mitts mixed mixer mixes moans moats
mocha mocks modal model modem modes mogul moist molar molds moldy moles molts momma mommy money
monks month moods moody mooed moons moors moose moots moped mopes moral moray morel morns morph
mossy motel motes motet moths motif motor motto mould moult mound mount mourn mouse mousy mouth
moved mover moves movie mowed mower mucks mucky mucus muddy muffs muggy mulch mules mulls mummy
munch mural murky mused muses mushy music musky musts musty muted muter mutes mutts myrrh myths
nabob nacho nadir nails naive naked named names nanny napes nappy nasal nasty natal natty naval
navel naves nears necks needs needy neigh nerds nerdy nerve nervy nests never newer newly newsy
newts nexus nicer niche nicks niece nifty night nines ninja ninny ninth nippy niter nitre nixed
nixes noble nobly nodal nodes noels nohow noise noisy nomad nonce nooks noose norms north nosed
noses nosey notch noted notes nouns novas novel nudes nudge nulls numbs nurse nutty nylon nymph
oaken oared oases oasis oaten oaths obese obeys oboes occur ocean ocher ochre octal octet odder
oddly odors odour offal offer often ogled ogles ogres oiled okays olden older oldie olive omega
omens omits onion onset oomph oozed oozes opals opens opera opine opium opted optic orals orate
orbit orcas order organ oriel orris other otter ought ounce ousts outdo outed outer outgo ovals
ovary ovate ovens overs overt ovine ovoid ovule owing owlet owned owner oxide ozone paced pacer
paces packs pacts paddy padre paean pagan paged pager pages pails pains paint pairs paled paler
pales palls palms palsy panda panel panes pangs panic pansy pants papal papas paper parch pared
pares parka parks parry parse parts party pasha pasta paste pasty patch pates paths patio patsy
patty pause paved paves pawed pawns payee payer peace peach peaks peaky peals pearl pears peaty
pecan pecks pedal peeks peels peeps peers peeve pelts penal pence penne penny peons peony peppy
perch peril perks perky perms pesky pesto pests petal petty phase phial phlox phone phony photo
piano picks picky piece piers piety piggy pikes pilaf piled piles pills pilot pinch pined pines
pings pinky pinto pints pious piped piper pipes pipit pique pitch pithy pivot pixel pixie pizza
place plaid plain plait plane plank plans plant plasm plate plays plaza plead pleas pleat plied
plies plods plonk plops plots plows ploys pluck plugs plumb plume plump plums plunk plush poach
podgy poems poets point poise poked poker pokes polar poles polio polka polls polyp ponds pooch
pools poppy popup porch pored pores porky ports posed poser poses posit posse posts potty pouch
pound pours pouts pouty power prams prank prate prawn prays preen preps press preys price prick
pride pried pries prigs prime primp print prior prism privy prize probe prods profs promo proms
prone prong proof props prose proud prove prowl prows proxy prude prune psalm pshaw pucks pudgy
puffs puffy pulls pulps pulpy pulse pumas pumps punch punks punts pupae pupal pupil puppy puree
purer purge purls purrs purse pushy putts putty pygmy pylon pyres quack quads quaff quail quake
qualm quark quart quash quasi quays queen queer quell query quest queue quick quiet quill quilt
quips quirk quite quits quoit quota quote quoth rabbi rabid raced racer races racks radar radii
radio radix radon rafts raged rages raids rails rains rainy raise rajah raked rakes rally ramps
ranch range rangy ranks rants rapid rarer rasps raspy rated rater rates ratio ratty raved raven
raves rawer rayon razed razes razor reach react reads ready realm reals reams reaps rearm rears
rebar rebel rebid rebus rebut recap recur recut redid reeds reedy reefs reeks reels refer refit
regal rehab reign reins relax relay relic remit remix renal rends renew rents repay repel reply
repot reran rerun resat reset resew resin resit rests retch retie retro retry reuse revel revue
rheas rheum rhino rhyme rider rides ridge rifle rifts right rigid rigor riled riles rills rinds
rings rinks rinse riots ripen riper risen riser rises risks risky rites ritzy rival river rivet
roach roads roams roans roars roast robed robes robin robot rocks rocky rodeo rogue roils roles
rolls roman romps roofs rooks rooms roomy roost roots roped ropes roses rosin rotas rotor rouge
rough round rouse route routs roved rover roves rowan rowdy rowed rower royal ruddy ruder ruffs
rugby ruing ruins ruled ruler rules rumba rummy rumor rumps runes rungs runic runny runts rupee
rural ruses rusts rusty saber sable sabre sacks sadly safer safes sagas sager sages saggy sails
saint sakes salad sales sally salon salsa salts salty salve samba sands sandy saner sappy saris
sassy sated sates satin satyr sauce saucy sauna saute saved saver saves savor savoy savvy sawed
scabs scald scale scalp scaly scamp scams scans scant scare scarf scars scary scene scent scion
scoff scold scone scoop scoot scope score scorn scour scout scowl scrag scram scrap scree screw
scrip scrub scrum scuba scuds scuff scull seals seams seamy sears seats sects sedan sedge seeds
seedy seeks seems seeps seers segue seine seize sells semis sends senna sense sepal sepia serfs
serge serif serum serve servo setup seven sever sewed sewer sexes shack shade shads shady shaft
shahs shake shaky shale shall shalt shame shams shank shape shard share shark sharp shave shawl
sheaf shear sheds sheen sheep sheer sheet sheik shelf shell sherd shied shies shift shims shine
shins shiny ships shire shirk shirt shoal shock shoes shone shook shoos shoot shops shore shorn
short shots shout shove shown shows showy shred shrew shrub shrug shuck shuns shunt shush shuts
shyer shyly sibyl sided sides sidle siege sieve sifts sighs sight sigma signs silks silky sills
silly silos silts silty since sines sinew singe sings sinks sinus sired siren sires sisal sissy
sitar sited sites sixes sixth sixty sized sizes skate skein skews skids skied skier skies skiff
skill skimp skims skins skint skips skirt skits skulk skull skunk slabs slack slags slain slake
slams slang slant slaps slash slate slats slave slays sleds sleek sleep sleet slept slews slice
slick slide slime slimy sling slink slips slits slobs sloes slogs sloop slope slops slosh sloth
slots slows slugs slump slums slung slunk slurp slurs slush slyer slyly smack small smart smash
smear smell smelt smile smirk smite smith smock smoke smoky smote snack snags snail snake snaky
snaps snare snarl sneak sneer snick snide sniff snipe snips snobs snood snoop snoot snore snort
snout snows snowy snubs snuff soaks soaps soapy soars sober socks sodas sofas soggy soils solar
soles solid solos solve sonar songs sonic sonny sooth sooty soppy sorer sores sorry sorts souls sound
soups soupy sours souse south sowed space spade spake spams spank spans spare spark spars spasm
spate spats spawn spays speak spear speck specs speed spell spelt spend spent spews spice spicy
spied spiel spies spike spiky spill spilt spine spins spiny spire spite spits splat splay split
spoil spoke spoof spook spool spoon spore sport spots spout sprat spray spree sprig sprue spuds
spume spurn spurs spurt squad squat squid stabs stack staff stage stags staid stain stair stake
stale stalk stall stamp stand stank staph stare stark stars start stash state stats stave stays
stead steak steal steam steed steel steep steer stein stele stems stent steps stern stews stick
sties stiff stile still stilt sting stink stint stirs stoas stoat stock stoic stoke stole stomp
stone stony stood stool stoop stops store stork storm story stoup stout stove stows strap straw
stray strep strew strip strop strum strut stubs stuck studs study stuff stump stung stunk stuns
stunt style suave sucks sudsy suede sugar suing suite suits sulks sulky sully sumac sunny sunup
super surer surfs surge surly sushi swabs swain swale swami swamp swank swans swaps sward swarm
swath swats sways swear sweat swede sweep sweet swell swept swift swigs swill swims swine swing
swipe swirl swish swoon swoop sword swore sworn swung sylph syncs synod syrup tabby table taboo
tacit tacks tacky tacos taffy tails taint taken taker takes tales talks talky tally talon tamed
tamer tames tamps tango tangs tangy tanks tansy tapas taped taper tapes tapir tardy tares tarns
taros tarot tarps tarry tarsi tarts taser tasks taste tasty tatty taunt taupe tawny taxed taxes
taxis teach teals teams tears teary tease teats techy teddy teems teens teeny teeth tells telly
tempo temps tempt tends tenet tenon tenor tense tenth tents tepee tepid terms terns terse tests
testy texts thane thank thaws theft their theme there these theta thick thief thigh thine thing
think third thong thorn those three threw throb throe throw thrum thuds thugs thumb thump thyme
tiara tibia ticks tidal tided tides tiers tiffs tiger tight tilde tiled tiler tiles tills tilts
timed timer times timid tined tines tinge tinny tints tipsy tired tires titan tithe title toads
toast today toddy togas toils token tolls tombs tomes tonal toned toner tones tongs tonic tonne
tools tooth toots topaz topic toque torch torso torts torus total toted totem totes touch tough
tours touts towed towel tower towns toxic toxin toyed trace track tract trade trail train trait
tramp traps trash trawl trays tread treat treed trees treks trend tress triad trial tribe trice
trick tried trier tries trill trims trios tripe trips trite troll troop trope troth trots trout
truce truck truer truly trump trunk truss trust truth tryst tsars tubas tubby tuber tubes tucks
tufts tulip tulle tummy tumor tunas tuned tuner tunes tunic tunny turbo turfs turns tusks tutor
tutus tuxes twain twang tweak tweed tweet twerp twice twigs twill twine twins twirl twist twixt
tying tykes typed types typos tyres udder ulcer ulnas ultra umber umbra unapt unarm unbar uncap
uncle uncut under undid undue unfed unfit unify union unite units unity unlit unmet unpin unset
untie until unwed unzip upend upped upper upset urban urged urges urine usage users usher using
usual usurp usury utter uvula vague vales valet valid valor value valve vamps vanes vapid vapor
vases vault vaunt veers vegan veils veins veiny velds venal vends venom vents venue verbs verge
verse verve vests vetch vexed vexes vials vibes vicar vices video views vigil vigor viler villa
vines vinyl viola viols viper viral virus visas vises visit visor vista vital vivid vixen vocal
vodka vogue voice voids voles volts vomit voted voter votes vouch vowed vowel vying wacky waded
wader wades wafer wafts waged wager wages wagon waifs wails waist waits waive waken wakes walks
walls waltz wands waned wanes wanly wants wards wares warms warns warps warts warty washy wasps
waste watch water watts waved waver waves waxed waxen waxes weals weans wears weary weave wedge
weeds weedy weeks weeny weeps weepy weigh weird weirs welds wells welsh welts wench wends whack
whale wharf wheat wheel whelk whelp where whets which whiff while whims whine whips whirl whirs
whisk whist white whizz whole whoop whorl whose wicks widen wider widow width wield wight wikis
wiles wills wilts wimps wimpy wince winch winds windy wines wings winks wiped wiper wipes wired
wires wiser wisps wispy witch witty wives woken woman wombs women wonky woods woody wooed wooer
woofs wools wooly woozy words wordy works world worms wormy worry worse worst worth would wound
woven wowed wrack wraps wrath wreak wreck wrens wrest wring wrist write writs wrong wrote wrung
wryer wryly xenon yacht yahoo yanks yappy yards yarns yawls yawns yearn years yeast yells yelps
yetis yield yodel yogis yoked yokel yokes yolks young yours youth yowls yucca yucky yummy yurts
zebra zeros zests zesty zilch zings zippy zloty zonal zoned zones zooms

abacus abated abates abbess abbeys abduct abhors abided abides abject ablaze ablest aboard aborts
abound abroad abrupt absent absorb absurd abused abuses acacia accede accent accept access accord
accost accrue accuse aching acidic acorns across acting action active actors actual acuity acumen
acuter adages adapts adders addict adding addled adhere adjoin adjust admire admits adopts adored
adores adorns adrift adroit adults advent adverb advert advice advise aerate aerial affair affect
affirm afford afield aflame afloat afraid afresh agates agency agenda agents aghast agreed agrees
aiding ailing aiming airier airily airing airway aisles akimbo alarms albeit albino albums alcove
alders alerts alibis aliens alight aligns alkali allays allege alleys allied allies allots allows
alloys allude allure almond almost alpaca alphas alpine altars alters alumni always amazed amazes
ambled ambles ambush amends amidst amoeba amoral amount ampere ampler amulet amused amuses analog
anchor anemia anemic angels angers angina angled angler angles angora animal animus anions ankles
anklet annals anneal annoys annual annuls anodes anoint anorak answer anthem anther antics antler
anvils anyhow anyone anyway aortas apathy apexes aphids apiary apiece aplomb apogee appall appeal
appear append apples aprons aptest arable arbors arbour arcade arcane arched archer arches archly
arcing ardent ardour arenas argent argued argues arisen arises armada armful arming armors armory
armour armpit aromas around arouse arrant arrays arrest arrive arrows artery artful artist ascend
ascent ascots ashore asking asleep aspect aspens aspire assail assays assent assert assess assets
assign assist assort assume assure astern asters asthma astral astray astute asylum atolls atomic
atonal atoned atones atrium attach attack attain attend attest attics attire attune auburn audits
augurs auntie aurora author autism autumn avails avatar avenge avenue averse averts aviary avidly
avoids avowal avowed awaits awaken awakes awards aweigh awhile awning awoken axioms azalea babble
babies baboon backed backer backup badger badges baffle bagels bagged bailed baited bakers bakery
baking balder baling balked ballad balled ballet ballot balsam bamboo banana banded bandit banged
banger bangle banish banjos banked banker banned banner bantam banter barbed barber barely barest
barged barges baring barium barked barley barman barons barony barred barrel barren barrow barter
basalt basest bashed bashes basics basing basins basked basket basses basset basted bastes bathed
bathes batons batted batten batter battle bauble bawled baying bayous bazaar beacon beaded beadle
beagle beaker beamed beanie beards bearer beasts beaten beater beauty beaver became beckon become
bedbug bedded bedeck bedlam beeped beetle befall befell befits before begets beggar begged begins
begone behalf behave behead beheld behest behind behold beings belfry belied belief belies belles
bellow belong belted bemoan bemuse bender benign berate bereft berets berths besets beside bestir
bestow betide betray better bettor bevels bevies beware beyond biased biases bibles biceps bicker
bidden bidder bidets biding bigger bigots bijous bikers biking bikini bilges bilked billed billet
billow binary binder binged binges binned biomes biopsy bipeds births bisect bishop bisque bistro
biting bitten bitter blacks blades blamed blames blanch blanks blared blares blasts blazed blazer
blazes blazon bleach bleary bleats bleeds bleeps blends blight blimps blinds blinks blithe bloats
blocks blokes blonde bloods bloody blooms blotch blouse blower bluest bluffs bluish blurbs blurts
boards boasts boated bobbed bobbin bobble bobcat bodice bodies bodily boding bodkin bogeys bogged
boggle boiled boiler bolder boldly bolted bombed bomber bonbon bonded bongos bonier boning bonnet
bonsai booing booked bookie boomed boomer boosts booted bootee booths bopped border boring borrow
bosoms bossed bosses botany bother bottle bottom boughs bought bounce bouncy bounds bounty bovine bowels
bowers bowing bowled bowler bowman boxcar boxers boxing boyish braced bracer braces braids brains brainy
braise braked brakes branch brands brandy brassy braved braver braves brawls brawny brayed brazen
breach breads breaks breast breath breech breeds breeze breezy brewed brewer bribed bribes bricks
bridal brides bridge bridle briefs bright brings brinks broach brogue broils broken broker bronco
bronze brooch broods broody brooks brooms broths browns browse bruise brunch brunts brutal brutes
bubble bubbly bucked bucket buckle budded budged budges budget budgie buffed buffer buffet bugged
bugler bugles builds bulged bulges bulked bullet bumble bumped bumper bundle bungee bungle bunion
bunked bunker bunted buoyed burble burden bureau burger burgle burial buried buries burlap burned
burner burped burros burrow bursar bursts bushel bushes busied busier busies busily busker busted
bustle butane butler butted butter buttes button buyers buying buzzed buzzer buzzes bygone bypass
byways byword cabals cabana cabins cables cached caches cachet cackle cactus caddie cadets caging
cairns cajole caking calico caliph called caller callow callus calmed calmer calmly calves camber
camels cameos camera camped camper campus canals canary cancan cancel cancer candid candle candor
canine caning canker canned cannon cannot canoes canons canopy canter canton canvas canyon capers
capped captor carafe carats carbon carboy carded careen career carers caress carets cargos caring
carnal carols carpet carrot carted cartel carter carton carved carver carves casein cashed cashes
cashew casing casino casket caster castes castle castor casual catchy caters catgut catkin catnap
catnip cattle caucus caught causal caused causes caveat cavern caviar caving cavity cavort cawing
ceased ceases cedars ceding celery cellar cellos cement censer censor census center centre cereal
cerise chafed chafes chains chairs chaise chalet chalks chalky champs chance chancy change chants
chapel charge charms charts chased chaser chases chasms chaste chatty cheats checks cheeks cheeky
cheeps cheers cheery cheese cheesy cheque cherry cherub chests chewed chicks chided chides chiefs
chilis chilli chills chilly chimed chimes chimps chintz chirps chirpy chisel chives choice choirs
choked chokes chomps choose choosy choppy choral chords chores chorus chosen chrome chubby chucks
chummy chunks chunky church churns chutes cicada ciders cigars cinder cinema cipher circle circus
cities citing citric citron citrus civics claims clammy clamor clamps clangs clanks claret clasps
classy clause clawed cleans clears cleats cleave clefts clench clergy cleric clerks clever cliche
clicks client cliffs climax climbs climes clinch clings clinic clinks clique cloaks cloche clocks
clomps cloned clones closed closer closes closet clothe cloths clouds cloudy clouts cloven clover
cloves clowns cloyed clucks cluing clumps clumsy clutch coarse coasts coated coaxed coaxes cobalt
cobble cobras cobweb cockle cocoas cocoon coddle coders codify coding coerce coffee coffer coffin
cogent cognac cohere cohort coiled coined colder coldly collar collie colons colony colors colour
column combat combed combos comedy comely comets comics coming commas commit common compel comply
concur condor condos confer conned consul convex convey convoy cooing cooked cooker cookie cooled
cooler coolly cooped cooper copied copier copies coping copped copper copses corals cordon corers
coring corked cornea corner cornet corona corpse corpus corral corset cortex cosier cosily cosine
cosmic cosmos cosset costly cotton cougar coughs counts county coupes couple coupon course courts
cousin covens covers covert covets coward cowboy cowers cowing coyest coyote cozier crabby cracks
cradle crafts crafty craggy cramps craned cranes cranks cranky cranny crater crates cravat craved
craven craves crawls crayon crazes creaks creaky creams creamy crease create creche credit creeds
creeks creeps creepy crepes crests criers crimes crimps cringe crises crisis crispy critic croaks
crocus crofts crones crooks croons crouch crowds crowed crowns cruder cruise crumbs crummy crunch
crusts crusty crutch crying crypts cubing cubits cuckoo cuddle cuddly cudgel cuffed culled cupful
cupola cupped curate curbed curdle curfew curing curios curled curler cursed curses cursor curtly
curtsy curved curves custom cutest cutler cutlet cutoff cutter cycled cycles cyclic cygnet cymbal
cynics cypher dabbed dabble daemon dafter dagger dahlia dainty damage damask dammed damned damped
dampen damper damsel damson danced dancer dances dander danger dangle danker dapper dapple daring
darken darker darkly darned darted dashed dashes dating daubed daunts dawdle dawned daybed dazing
dazzle deacon deaden deadly deafen deafer dealer dearer dearly dearth deaths debars debase debate
debits debris debtor debugs debunk debuts decade decals decamp decant decays deceit decent decide
decked decode decoys decree deduce deduct deemed deepen deeper deeply deface defame defeat defect
defend defers defied defies defile define deform defray defter deftly defuse degree deigns deject
delays delete deltas delude deluge deluxe delved delves demand demean demise demons demote demure
denial denied denies denims denote denser dental dented dentin denude depart depend depict deploy
deport depose depots depths deputy derail deride derive dermal desert design desire desist despot
detach detail detain detect deters detest detour device devils devise devoid devote devour devout
diadem dialed dialog diaper dicing dictum diesel dieted dieter differ digest digger digits dilate
dilute dimmed dimmer dimple diners dinged dinghy dingos dining dinned dinner diodes dipped dipper
direct direst dirges disarm discos dished dishes dismal dismay disown dispel distal distil disuse
dither divans divers divert divest divide divine diving doable docile docked docker docket doctor
dodged dodger dodges dogged dogmas doling dollar dollop dolmen domain domino donate donkey donned
donors donuts doodle doomed doping dories dormer dorsal dosage dosing dotage doting dotted double
doubly doubts doughs doughy dourer dourly doused douses dowels downed downer dowsed dowses doyens
dozens dozing drafts drafty dragon drains drakes dramas draped draper drapes drawer drawls dreads
dreams dreamt dreamy dreary dredge drench dressy driers driest drifts drills drinks drivel driven
driver drives droned drones drools droops droopy drover drowns drowse drowsy drudge druids drunks
dryers drying dubbed ducked dueled dugout dulcet dulled duller dumber dumped dunces dunked dunned
duping duplex duress during dusted duster duties duvets dwarfs dwells dyeing dynamo eagles earful
earned earner earths earthy earwig easels easier easily easing eaters eatery eating ebbing echoed
echoes eclair eczema eddies edgier edging edible edicts edited editor eerier eerily efface effect
effigy effort eggcup egging eggnog egoism egoist egress egrets eiders eighth eights eighty either
ejects elapse elated elates elbows elders eldest elects eleven elicit elided elides elites elixir
eloped elopes eluded eludes emails embalm embark embeds embers emblem embody emboss embryo emerge
emetic emigre emojis emoted emotes empire employ enable enacts enamel encamp encase encode encore
endear ending endive endows endure energy engage engine engulf enigma enjoin enjoys enlist enmesh
enmity enough enrage enrich enroll enrols ensign ensued ensues ensure entail enters entice entire
entity entomb entrap entree envied envies envoys enzyme epochs equals equate equine equips equity
erased eraser erases erects ermine eroded erodes errand errant errata erring errors ersatz erupts
escape eschew escort escrow essays estate esteem esters etched etcher etches ethers ethics ethnic
eulogy eureka evaded evades evened evenly events evicts evilly evince evoked evokes evolve exacts
exalts exceed excels except excess excise excite excuse exempt exerts exhale exhort exhume exiled
exiles exists exited exodus exotic expand expect expels expend expert expire expiry export expose
extant extend extent extols extort extras exuded exudes exults eyeful eyeing eyelet eyelid eyries
fabled fables fabric facade facets facial facile facing factor fading failed faints fairer fairly
faiths fakers faking falcon fallen fallow falser falter family famine famous fandom fanned farces
faring farmed farmer farrow fasted fasten faster father fathom fatten fatter faucet faults faulty
faunas favors favour fawned faxing fazing fealty feared feasts fecund fedora feeble feebly feeder
feeler feigns feints feisty feline felled fellow felons felony female femurs fenced fencer fences
fended fender fennel ferret ferric fervid fervor fescue festal fester fetter feudal feuded fevers
fewest fezzes fiance fiasco fibbed fibber fibers fibres fibula fickle fiddle fiddly fidget fields
fiends fierce fiesta fifths fights figure filers filial filing filled filler fillet fillip filmed
filter filthy finale finals finder finely finery finest finger finial fining finish finite finned
fiords firing firmed firmer firmly fiscal fished fisher fishes fitful fitted fitter fixate fixing
fizzed fizzes fizzle fjords flabby flagon flails flairs flaked flakes flamed flames flange flanks
flared flares flashy flasks flatly flaunt flavor flawed flaxen flayed flecks fledge fleece fleecy
fleets fleshy flexed flexes flicks fliers flight flimsy flinch flings flints flinty flirts floats
flocks floods floors floppy floral floras floret florid florin flours floury flouts flowed flower
fluent fluffs fluffy fluids flukes flumes flunks flurry fluted flutes flyers flying foamed fodder
fogged foible foiled foists folded folder folios folksy follow foment fonder fondle fondly fondue
fooled footed footer forage forays forbid forced forces forded forego forest forged forger forges
forget forgot forked formal format formed former fortes forums fossil foster fought fouled fouler
foully founds founts fourth foxing foyers fracas framed frames francs frauds frayed freaks freely
freest freeze frenzy fresco friars friary fridge friend frieze fright frigid frills frilly fringe
frisks frisky frizzy frocks frolic fronds fronts frosts frosty froths frothy frowns frozen frugal
fruits fruity frumpy frying fuddle fudges fueled fugues fulfil fuller fumble fuming funded fungal
fungus funnel furies furled furore furrow fusing fusion fussed fusses futile future gabbed gabble
gabled gables gadded gadfly gadget gaffer gaffes gagged gaggle gaiety gained gaiter galaxy galled
galley gallon gallop galore gambit gamble gambol gamely gamers gamete gaming gamuts gander gannet
gantry gaping garage garble garden gargle garish garlic garner garnet garret garter gashed gashes
gasket gasped gather gating gators gauche gauged gauges gauzes gavels gawked gazebo gazing geared
geckos geezer geisha gelled gender genial genies genius genome genres gentle gently gentry gerbil
gerund geyser ghetto ghosts ghouls giants gibber gibbet gibbon gifted gigged giggle giggly gilded
gimlet ginger girded girder girdle girths givers giving glacis glades gladly glamor glance glands
glared glares glassy glazed glazes gleams gleans glibly glided glider glides glints glitch gloats
global globes gloomy glossy gloves glowed glower gluing glumly gluten glyphs gnarly gnawed gnomes
goaded goalie goatee gobble goblet goblin godson goggle golden golfed golfer goodly goofed gopher
gorged gorges gorier goring gospel gossip gothic gotten gouged gouges gourds govern graced graces
graded grader grades grafts grails grains grainy grange granny grants grapes graphs grasps grassy
grated grater grates gratis gravel graver graves grayer grazed grazes grease greasy greats grebes
greedy greens greets greyer griefs grieve grille grills grimly grinds griped gripes grippe grisly
gritty groans grocer groggy groins grooms groove groovy groped gropes grotto grouch ground groups
grouse grouts grovel groves grower growls growth grubby grudge grumpy grunts guards guests guffaw
guided guides guilds guilty guinea guises guitar gullet gulped gummed gunman gunned gunner gurgle
gurney gushed gusher gushes gusset gusted gutted gutter guzzle gypsum gyrate habits hacked hacker
hackle haggis haggle hailed hairdo halest halted halter halved halves hamlet hammed hammer hamper
handed handle hangar hanger hanker hansom happen harass harbor harden harder hardly harems haring
harked harken harmed harped harrow hashed hashes hassle hasten hatbox hating hatred hatter hauled
haunch haunts havens having hawked hawker hawser hazard hazels hazier hazily headed header healed
healer health heaped hearer hearse hearth hearts hearty heated heater heaths heaved heaven heaves
heckle hectic hector hedged hedges heeded heeled hefted heifer height heists helium helmet helped
helper hemmed herald herbal herded herder hereby herein hereof heresy hermit hernia heroes heroic
herons hewing hexing heyday hiatus hiccup hidden hiding higher highly hijack hikers hiking hinder
hinged hinges hinted hippie hippos hiring hissed hisses hither hoards hoarse hoaxed hoaxes hobbit
hobble hobnob hockey hoeing hogged hoists holder holier holing holler hollow homage homely homily
homing honest honeys honing honked honors honour hooded hoodie hooked hoopla hooray hooted hooter
hooves hoping hopped hopper hordes horned hornet horrid horror horses hosing hosted hostel hotbed
hotdog hotels hotter hounds hourly housed houses hovels hovers howled hubbub hubcap hubris huddle
huffed hugely hugest hugged hulled humane humans humble humbly humbug hummed hummus humors humour
humped hunger hungry hunker hunted hunter hurdle hurled hurrah hurray hurtle hushed hushes hussar
hustle hybrid hyenas hymnal hyphen hyping iambic icebox icecap icicle iciest icings iconic ideals
idiocy idioms idiots idlers idlest idling idylls igloos ignite ignore iguana images imbibe imbued
imbues immune impact impair impala impale impart impede impels impend impish import impose impugn
impure impute inborn incase inched inches incise incite income incurs indeed indent indict indigo
indoor induce induct infamy infant infect infers infest infirm inflow influx inform infuse ingest
ingots inhale inject injure injury inking inkpot inlaid inland inlays inlets inmate inmost innate
inning inputs inroad insane inseam insect insert insets inside insist insole instep instil insult
insure intact intake intend intent intern inters intone intros intuit inured inures invade invent
invert invest invite invoke inward iodine irises irking ironic island islets isobar issued issuer
issues italic itched itches itself jabbed jabber jackal jacket jagged jaguar jailed jailer jalopy
jammed jangle jargon jarred jasper jaunts jaunty jeered jelled jerked jerkin jersey jested jester
jetsam jetted jewels jibing jigged jigger jiggle jigsaw jilted jingle jinxes jitter jiving jockey
jocund jogged jogger joined joiner joints joists jokers joking jolted jostle jotted jotter joules
jousts jovial joyful joyous judged judges juggle juiced juicer juices jumble jumped jumper jungle
junior junked junket juntas juries jurist jurors justly jutted karate kayaks kazoos kebabs keeled
keener keenly keeper kelvin kennel kernel kettle keying keypad kicked kicker kidded kidnap kidney
killed killer kilter kimono kinder kindle kindly kingly kiosks kipper kismet kissed kisses kitbag
kitten knacks knaves kneads kneels knells knight knives knocks knolls knotty koalas kosher kowtow
labels labors labour lacier lacing lacked lackey lactic lacuna ladder laddie ladies ladled ladles
lagers lagged lagoon lairds lambda lamely lament lamest lanced lancer lances lancet landed lander
lanker lapdog lapels lapped lapsed lapses laptop larded larder larger lariat larvae larval larynx
lasers lashed lashes lasses lassie lasted lastly lately latent latest lather lathes latter lattes
lauded laughs launch laurel lavish lawful lawyer laxest laxity layers laying layman layoff layout
lazier lazily lazing leaden leader leafed league leaked leaned leaner leaped learns learnt leased
leaser leases leaven leaves ledger ledges leered leeway legacy legate legato legend legion legume
lemons lemurs lender length lenses lentil lepers lesion lessee lessen lesser lesson lessor lethal
letter levees levels levers levied levies levity liable libels lichen licked lieges lifted lifter
lights likely likens liking lilacs lilies lilted limber limits limped limper limpet limpid limply
linden lineal linear linens liners lineup linger lining linked linker linnet lintel liquid liquor
lisped lissom listed listen litany liters lither litmus litres litter little lively livens livers
livery living lizard llamas loaded loader loafed loafer loaned loathe loaves lobbed locale locals
locate loches locked locker locket lockup locust lodged lodger lodges logged logger logjam lolled
lonely loners lonest longed longer looked lookup loomed looped loosed loosen looser looses looted
looter loping lopped lorded lordly losers losing losses lotion louder loudly lounge louver lovely
lovers loving lowers lowest lugged lulled lumbar lumber lummox lumped lunacy lunged lunges lupine
luring lurked lusher lusted luster lustre luxury lyceum lynxes lyrics macaws macros madame madams
madcap madden madder madman maggot magnet magnum magpie maiden mailed mailer maimed mainly majors
makers makeup making malady malice malign mallet mallow mambas mammal manage manful manger mangle
mangos maniac manias manned manner manors manses mantel mantis mantle mantra manual manure maples
mapped maraud marble margin marina marine marked marker market markup marlin marmot maroon marred
marrow marshy marten martin martyr marvel mascot masers mashed masher mashes masked masons masque
massed masses massif master mastic mating matrix matron matted matter mature mauled maxims mayday
mayfly mayhem mayors meadow meager meagre meaner meanly measly medals meddle medial median medics
medium medley meeker meekly melded mellow melody melons melted member memoir memory menace mended
mender menial mental mentor meowed mercer merely merged merger merges merino merits merlin meshed
meshes messed messes metals meteor meters method meting metres metric metros mettle mewing miasma
micron midair midday midden middle midges midget midway miffed mighty milder mildew mildly milers
milieu milked milled miller millet mimics miming mimosa minced mincer minces minded miners mingle
mining minion minnow minors minted minuet minute mirage miring mirror misers misery misfit mishap
mislay misled missal missed misses misted mister misuse mitten mixers mixing mizzen moaned mobbed
mobile mocked models modems modern modest modify modish module moguls mohair molars molded molted
molten moment monies monkey months mooing moored mooted moping mopped morale morals morass morbid
morels morose morphs morrow morsel mortal mortar mosaic mosque mosses mostly motels mother motifs
motion motive motley motors mottle mottos moulds mouldy moults mounds mounts mourns mouser mousse
mouths movers movies moving mowers mowing mucked mucous muddle muesli muffed muffin muffle mugged
mugger mulish mulled mullet mumble mummer murals murder murmur muscle museum mushed mushes musing
musket muslin mussel muster mutant mutate mutely mutest muting mutiny mutter mutton mutual muzzle
myopia myopic myriad myrtle myself mystic mythic nabbed nadirs nagged nailed namely naming napkin
napped narrow nation native natter nature naught nausea navels navies nearby neared nearer nearly
neaten neater neatly nebula nectar needed needle negate neighs nephew nerves nested nestle nether
netted nettle neural neuron neuter newbie newest nibble nicely nicest nicety niches nicked nickel
nieces niggle nights nimble nimbly nimbus ninety ninjas ninths nipped nipper nitric nitwit nobler
nobles nobody nodded noggin noised noises nomads nonces noodle nooses normal nosier nosing notary
notice notify noting notion nougat nought novels novice noways nozzle nuance nubile nuclei nudged
nudges nudity nugget numbed number nursed nurses nutmeg nuzzle nylons nymphs oafish obeyed object
oblate oblige oblong oboist obsess obtain obtuse occult occupy occurs oceans ocelot ochres octane
octave octets ocular oddest oddity odious odours offend offers office offing offset ogling oilcan
oilier oiling okayed oldest olives omegas omelet onions online onrush onsets onside onward onyxes
oodles oozing opaque opened opener openly operas opiate opined opines oppose optics optima opting
option oracle orally orange orated orates orator orbits orchid ordain ordeal orders organs oriels
orient origin oriole ornate ornery orphan osprey ossify others otters ounces ousted ouster outage
outbid outcry outdid outfit outfox outing outlaw outlay outlet output outran outrun outset outwit
overdo overly owlets owners owning oxford oxides oxtail oxygen oyster pacers pacify pacing packed
packer packet padded paddle paella pagans pagers paging pagoda pained paints paired palace palate
palest paling palled pallet pallid pallor palmed paltry pamper panama pandas pander panels panics
panned panted pantry papacy papaya papers papery parade parcel pardon parent pariah paring parish
parity parkas parked parlay parley parlor parody parole parrot parsec parsed parser parses parson
parted partly passed passer passes pastas pasted pastel pastes pastor pastry patchy patent pathos
patina patios patois patrol patron patted patter paunch pauper paused pauses paving pawing pawned
payday payees payers paying payoff peachy peahen peaked pealed peanut pearls pearly pebble pebbly
pecans pecked pectin pedals pedant peddle pedlar peeked peeled peeler peeped peered peeved peeves
peewee pegged pellet pelted pelvic pelvis pencil penned penury people pepped pepper pepsin perils
period perish perked permed permit person perter peruse peseta pester pestle petals petite petrel
petrol petted pewter phased phases phials phlegm phobia phobic phoned phones phoney phonic photon
photos phrase physic pianos piazza pickax picked picker picket pickle pickup picnic pidgin pieced
pieces pierce piffle pigeon pigged piglet pigpen pigsty pilfer piling pillar pillow pilots pimple
pincer pinged pining pinion pinker pinned pipers piping pipped pippin piqued piques piracy pirate
pistil pistol piston pitied pities pitted pivots pixels pixies pizzas placed places placid plague
plaice plaids plains plaint plaits planar planed planer planes planet planks plants plaque plasma
plated platen plates played player plazas pleads please pleats pledge plenty plenum pliant pliers
plight plinth plough plover plowed plucks plucky plumbs plumes plumps plunge plural plushy plying
pocket podium poetic poetry points pointy poised poises poison pokers poking police policy polish
polite polkas polled pollen polyps pomade pommel pompom poncho ponder ponies poodle pooled poorer
poorly popgun poplar poplin popped popper poring porous portal ported porter portly posers posher
posies posing posits posses possum postal posted poster potash potato potent potion potted potter
pounce pounds poured pouted powder powers praise prance pranks prated prates prawns prayed prayer
preach precis preens prefab prefer prefix preset presto pretty preyed priced prices pricey pricks
prides priest primal primed primer primes primly prince prints priors priory prisms prison privet
prized prizes probed probes profit prolix prompt prongs pronto proofs propel proper proton proved
proven proves prowls prudes pruned prunes prying psalms pseudo psyche public pucker puddle pueblo
puffed puffer puffin pulled pulley pulped pulpit pulsar pulsed pulses pumice pummel pumped punchy
pundit punier punish punned punnet punted punter pupils puppet purees purely purest purged purges
purify purism purist purity purled purple purred pursed purser purses pursue purvey pushed pusher
pushes putrid putter puzzle pylons python quacks quaffs quahog quails quaint quaked quakes qualms
quarks quarry quarts quartz quasar quaver queasy queens quells quench quests queued queues quiche
quiets quills quilts quince quinoa quirks quirky quiver quorum quotas quoted quotes rabbis rabbit
rabble rabies raceme racers racial racier racily racing racism racist racked racket radial radian
radios radish radium radius raffia raffle rafter ragged raging raglan ragout ragtag raided raider
railed rained raised raises raisin rajahs raking rakish ramble rammed ramped ramrod rancid rancor
random ranged ranger ranges ranked ranker rankle ransom ranted rapids rapier rapine rapped rapper
raptor rarefy rarely rarest rarity rascal rasher rashly rasped raster raters rather ratify rating
ration ratios rattan ratted rattle ravage ravens ravine raving ravish rawest rayons razing razors
reacts reader really realms realty reamed reamer reaped reaper reared rearms reason rebate rebels
reboot reborn rebuff rebuke rebuts recall recant recaps recast recede recent recess recipe recite
reckon recoil record recoup rector recurs redden redder redeem redial redone redraw reduce reeked
reeled refers refill refine refits reflex reflux reform refuel refuge refund refuse refute regain
regale regard regent reggae regime region regret regrow rehash reheat rehire reigns reined reject
rejoin relate relays relent relics relied relief relies relish relive reload remade remain remake
remark remedy remind remiss remits remote remove rename render renege renews rennet renown rental
rented renter reopen repack repaid repair repast repays repeal repeat repels repent replay report
repose repute reread reruns resale rescue reseal resell resend resent resets reside resign resins
resist resize resold resort rested result resume retail retain retake retell retest retied reties
retina retire retold retook retool retort return retype reused reuses revamp reveal revels reverb
revere revert review revile revise revive revoke revolt revues revved reward rewind rewire reword
rework rhesus rhinos rhymed rhymes rhythm ribald ribbed ribbon richer riches richly ridden riddle
riders ridges riding riffle rifled rifles rigged rigger rights rigour riling rimmed ringer rinsed
rinses rioted rioter ripens ripest ripped ripper ripple risers rising risked risque ritual rivals
rivers rivets roamed roared roasts robbed robber robing robins robots robust rocked rocker rocket
rococo rodent rodeos rogues roiled rolled roller romped romper roofed roofer rookie roomed roosts
rooted roping rosary rosier roster rotary rotate rotors rotted rotten rotter rotund rouble rouges
roughs rounds roused rouses routed router routes rovers roving rowers rowing royals rubbed rubber
rubble rubies rubric ruckus rudder rudely rudest rueful ruffle rugged ruined rulers ruling rumbas
rumble rumors rumour rumple rumpus runner runoff runway rupees rushed rushes russet rusted rustic
rustle sabers sables sabres sachet sacked sacred sadden sadder saddle sadism safari safely safest
safety sagely sagest sagged sailed sailor saints salads salami salary saline saliva sallow salmon
salons saloon salsas salted salute salved salver salves sambas sample sandal sanded sander sanely
sanest sanity sapped sapper sarong sashay sashes sateen sating satins satire satyrs saucer sauces
saunas savage savant savers saving savior savors savory savour sawing sawyer saying scalar scalds
scaled scales scalps scamps scanty scarab scarce scared scares scarfs scathe scenes scenic scents
schema scheme schism school scions scoffs scolds sconce scones scoops scoots scoped scopes scorch
scored scorer scores scorns scotch scours scouts scowls scrams scrape scraps scrawl scream screed
screen screws scribe scrimp script scroll scrubs scruff scuffs sculls sculpt scurry scurvy scythe
seabed sealed sealer seaman seamed seamen seance search seared season seated seaway secant secede
second secret sector secure sedans sedate sedges seduce seeded seeder seeing seeker seemed seemly
seeped seesaw seethe seines seized seizes seldom select selfie seller selves senate sender senile
senior sensed senses sensor sentry sepals sepsis septet septic sequel sequin seraph serene serial
series sermon serous serums served server serves sesame settee setter settle setups sevens severe
severs sewage sewers sewing sextet sexton sexual shabby shacks shaded shades shadow shafts shaggy
shaken shaker shakes shaman shamed shames shandy shanks shanty shaped shapes shards shared shares
sharks sharps shaved shaven shaver shaves shawls shears sheath sheens sheets sheikh shekel shells
shelve sherpa sherry shield shifts shifty shimmy shiner shines shires shirks shirts shiver shoals
shocks shoddy shooed shoots shored shores shorts should shouts shoved shovel shoves showed shower
shrank shreds shrewd shrews shriek shrift shrike shrill shrimp shrine shrink shroud shrubs shrugs
shrunk shucks shunts shyest shying sibyls sicken sicker sickle sickly siding sidled sidles sieges
sienna sierra siesta sieved sieves sifted sifter sighed sights signal signed signer signet silage
silent silica silken silver simian simile simmer simper simple simply sinews sinewy sinful singed
singer singes single singly sinker sinned sinner siphon sipped sirens siring sister sitars sitcom
siting sitter sixths sizing sizzle skated skater skates skeins sketch skewed skewer skiers skiffs
skiing skills skimps skimpy skinny skirts skivvy skulks skulls skunks slacks slaked slakes slalom
slangs slants slated slater slates slaved slaves slayer sleaze sleazy sledge sleeps sleepy sleeve
sleigh sleuth slewed sliced slicer slices slider slides slight slimes slings slinks sliver slogan
sloops sloped slopes sloppy sloths slouch slough sloven slowed slower slowly sludge sluice slumps
slurps slurry slushy slyest smacks smarts smears smells smelly smelts smiled smiles smirks smites
smiths smithy smocks smoked smoker smokes smooch smooth smudge smugly snacks snails snakes snappy
snared snares snarls snatch snazzy sneaks sneaky sneers sneeze sniffs sniped snipes snippy snitch
snivel snoods snoops snoots snooty snooze snored snorer snores snorts snouts snowed snuffs snugly
soaked soaped soared sobbed sobers soccer social socked socket sodden sodium soften softer softly
soiled soiree solace solder solely solemn solids solute solved solver solves somber sombre sonars
sonata sonnet sooner soothe sopped sorbet sordid sorely sorest sorrel sorrow sorted sorter sortie
sought sounds source soured sourer sourly soused souses sowing spaced spacer spaces spades spanks
spared sparer spares sparks sparse spasms spates spawns spayed speaks spears specks speech speeds
speedy spells spends spewed sphere sphinx spiced spices spider spiels spigot spiked spikes spills
spinal spines spinet spiral spires spirit spited spites splash splays spleen splice spline splint
splits spoils spoilt spoken spokes sponge spongy spoofs spooks spooky spools spoons spores sports
sporty spotty spouse spouts sprain sprang sprats sprawl sprays spread sprees sprier sprigs spring
sprint sprite sprout spruce sprung spryly spurns spurts spying squads squall square squash squats
squawk squeak squeal squids squint squire squirm squirt squish stable stably stacks staffs staged
stages stains stairs staked stakes staler stalks stalls stamen stamps stance stanch stands stanza
staple starch stared stares starry starts starve stasis stated states static statue status staved
staves stayed steady steaks steals steams steamy steeds steels steely steeps steers steins steles
stench steppe stereo sterns stewed sticks sticky stifle stigma stiles stills stilts stings stingy
stinks stinky stints stitch stoats stocks stocky stodgy stoics stoked stoker stokes stolen stoles
stolid stomps stoned stoner stones stooge stools stoops stored stores storey storks storms stormy
stouts stoves stowed strafe strain strait strand straps strata straws strays streak stream street
stress strewn strews strict stride strife strike string stripe strips stripy strive strobe strode
stroke stroll strong strove struck strums strung struts stubby stucco studio stuffs stuffy stumps
stumpy stunts stupid stupor sturdy styled styles stylus stymie suaver subbed subdue sublet submit
subset subtle subtly suburb subway succor sucked sucker suckle sudden suffer suffix sugars sugary
suited suites suitor sulfur sulked sullen sultan sultry summed summer summit summon sundae sunder
sundry sunken sunlit sunned sunset suntan superb supine supped supper supple supply surely surest
surety surfed surfer surged surges surrey surtax survey suture svelte swamps swampy swanky swarms
swatch swathe swaths swayed swears sweats sweaty sweeps sweets swells swerve swifts swills swings
swiped swipes swirls switch swivel swoons swoops swords sylvan symbol synced synods syntax syrups
syrupy system tabled tables tablet taboos tacked tackle tactic tagged tahini tailed tailor taints
takers taking talcum talent talked talker taller tallow talons tamale tamely tamers tamest taming
tamped tamper tandem tangle tangos tanker tanned tanner tannin tapers taping tapirs tapped target
tariff tarmac tarots tarred tarsal tartan tartar tarter tartly tasers tasked tassel tasted taster
tastes tatter tattle tattoo taught taunts tauten tauter tautly tavern tawdry taxied taxing teacup
teamed teapot teased teasel teaser teases techno tedium teeing teemed teeter teethe teller temper
temple tempos tempts tenant tended tender tendon tenets tennis tenons tenors tenpin tensed tenser
tenses tensor tented tenths tenure termed termly terror terser tested tester tether texted thanks
thatch thawed thefts theirs theism theist themes thence theory theses thesis thieve thighs things
thinks thinly thirds thirst thirty thongs thorax thorns thorny though thrall thrash thread threat
threes thresh thrice thrift thrill thrive throat throbs throes throne throng thrown throws thrums
thrush thrust thumbs thumps thwack thwart tiaras tibias ticked ticker ticket tickle tidbit tidied
tidier tidies tidily tiding tigers tildes tilers tiling tilled tiller tilted timber timbre timely
timers timing tinder tinged tinges tingle tingly tinier tinker tinkle tinned tinsel tinted tipped
tipper tipple tiptoe tirade tiring tissue titans titbit tithes titled titles titter toasts tocsin
toddle toecap toeing toffee toggle toiled toilet tokens tolled tomato tomboy tomcat toners tongue
tonics tonier toning tonnes tonsil tooled tooted toothy topics topped topper topple torpid torpor
torque torrid torsos tossed tosses tossup totals totems toting totter toucan touche touchy toughs
toupee toured tousle touted toward towels towers towing toxins toying traced tracer traces tracks
tracts traded trader trades tragic trails trains traits tramps trance trashy trauma travel trawls
treads treats treaty treble tremor trench trends trendy triads trials tribal tribes tricks tricky
trifle trilby trills triple triply tripod triter trivet trivia troika trolls troops tropes trophy
tropic troths trough troupe trouts trowel truant truces trucks trudge truest truism trumps trunks
trusts trusty truths trying tryout trysts tubers tubing tucked tucker tufted tugged tulips tumble
tumors tumour tumult tundra tuners tunics tuning tunnel turban turbid turbot tureen turgid turkey
turned turner turnip turret turtle tussle tutors tuxedo twangs tweaks tweeds tweets twelve twenty
twined twines twinge twirls twists twitch tycoon typhus typify typing typist tyrant udders uglier
ulcers umlaut umpire unable unbend unbent unbind unbolt unborn uncles uncoil uncork uncurl undead
undoes undone unduly unease uneasy uneven unfair unfold unfurl unhand unholy unhook unhurt unions
unique unisex unison united unites unjust unkind unlace unless unlike unload unlock unmade unmake
unmask unpack unpaid unpick unpins unplug unread unreal unrest unripe unroll unruly unsafe unsaid
unseal unseat unseen unsent unsold unsung unsure untidy untied unties untold untrue unused unveil
unwary unwell unwind unwise unworn unwrap unzips upbeat update upends upheld uphill uphold upkeep
upland uplift upload uppers uppity uproar uproot upsets upshot upside uptake uptown upturn upward
upwind urbane urchin urgent urging usable usages useful ushers usurer usurps utmost utopia utters
vacant vacate vacuum vagary vaguer vainer vainly valets valise valley valour valued values valves
vandal vanish vanity vapors vapour varied varies varlet vassal vaster vastly vaults vector veered
vegans veggie veiled vellum velour velvet vended vendor veneer venial venoms venous vented venues
verbal verged verges verify verily verity vermin vernal verses versus vertex vesper vessel vested
vestry vetoed vetoes vetted vexing viable vicars victim victor videos viewed viewer vigils vigour
vilely vilest vilify villas vinyls violas violet violin vipers virago virgin virile virtue visage
viscid vision visits visors vistas visual vitals vixens vizier vocals vodkas vogues voiced voices
voided volley volume vomits voodoo vortex voters voting votive vowels vowing voyage vulgar waddle
waders wading wafers waffle wafted wagers wagged waggle waging wagons wailed waists waited waiter
waived waiver waives wakens waking walked walker walled wallet wallop wallow walnut walrus wander
wangle waning wanner wanted wanton wapiti warble warded warden warder warier warily warmed warmer
warmly warmth warned warped warred warren washed washer washes wasted wastes waters watery wattle
wavers wavier waving waxing waylay weaken weaker weakly wealth weaned weapon wearer weasel weaver
weaves webcam wedded wedged wedges weeded weekly weevil weighs weight weirdo welded welder welled
welter wended wetted wetter whacks whaler whales wharfs wheats wheels wheeze wheezy whelks whelps
whence wherry whiffs whiled whiles whilst whimsy whined whines whinny whirls whisks whisky whiten
whiter wholes wholly whoops whoosh whorls wicked wicker wicket widely widens widest widget widows
widths wields wiggle wiggly wigwam wilder wildly wilful wilier willed willow wilted winced winces
window winery winged winger winked winkle winner winnow winter wintry wipers wiping wirier wiring
wisdom wisely wisest wished wishes withal wither within wizard wobble wobbly woeful wolfed wolves
wombat wonder wonted wooded wooden woofed woofer wooing woolen woolly worded worked worker worlds
wormed worsen worthy wounds wowing wraith wreaks wreath wrecks wrench wrests wretch wright wrings
wrists writer writes writhe wrongs wryest yachts yakked yanked yapped yarrow yawned yearly yearns
yeasts yeasty yelled yellow yelped yeoman yeomen yields yippee yodels yogurt yokels yoking yonder
youths yowled zanier zapped zealot zebras zenith zephyr zeroed zeroes zigzag zinnia zipped zipper
zircon zither zodiac zombie zoning zoomed
