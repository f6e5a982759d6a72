ace | cards: the one with a single pip | sports: a serve that nobody touches | army: a star fighter pilot
act | theater: what comes before the interval | law: a statute
address | mail: where it should go | computers: a place in memory | houses: number and street | sports: to line up a golf shot
agent | books: one who sells a manuscript | theater: one who finds an actor work | sports: one who haggles for a player | law: one who may sign for another
anchor | ships: a weight that holds her still | sports: the last runner in a relay | tools: a plug that grips a wall
angle | math: a corner's measure | rivers: to fish with rod and line
antenna | insects: a feeler | cars: the radio's aerial | electricity: a wire that picks up signals | sea_life: a lobster's feeler
anvil | tools: a smith's iron block | body: a tiny bone in the ear
appeal | law: a plea to overturn a verdict | sports: a cricketer's "Howzat?"
appendix | books: extra matter at the end | body: a small pouch off the gut
apple | trees: it grows in an orchard | computers: the maker of the Mac | cooking: a filling for a pie
apron | cooking: it keeps the chef clean | theater: the boards in front of the curtain | clothes: a pinafore
arch | body: the curve under the foot | houses: a curved doorway | rivers: one span of a bridge
argument | law: counsel's reasoning | math: a function's input | computers: a value passed to a routine
arm | body: an upper limb | army: to hand out weapons | rivers: a side channel | clothes: a sleeve
article | law: a clause in a treaty | clothes: a single thing to wear | books: an entry in an encyclopedia
atlas | books: a volume of maps | body: the top bone of the neck | insects: a giant moth
axis | math: a graph's ruled line | space: what a planet spins on | body: the second bone of the neck
back | body: where the spine runs | sports: a defender | money: to fund a venture | books: where the blurb goes
bag | luggage: anything with handles to carry | sports: a base, in baseball | mail: what the postman shoulders
bail | law: the price of going free until the case is heard | ships: to scoop water out | sports: it sits on the stumps
balance | money: what's left in the account | sports: what a gymnast keeps | cars: to even out a wheel
ball | sports: it's kicked, hit or thrown | royalty: a grand dance | body: the pad behind the toes | army: a cannon's shot
band | music: a group of players | clothes: a strip round a hat | weather: a long strip of rain
bank | rivers: the land at the edge | money: where savings are kept | weather: a mass of fog | cards: the dealer's pile of chips
bar | music: a few beats between two lines | law: the profession of advocates | rivers: a ridge of sand | sports: what a high jumper clears | math: a column on a chart | cooking: a slab of chocolate | computers: a strip of icons
bark | trees: a rough outer coat | dogs: a sharp, loud cry | ships: a craft with three masts
base | army: where troops are stationed | math: ten, in the way we count | sports: a corner of the diamond | cooking: the bottom of a pizza
basin | rivers: all the land that's drained | houses: a bathroom sink | cooking: a bowl for puddings
basket | sports: a hoop with a net | dogs: a wicker bed | luggage: it carries the picnic
bass | music: the lowest voice | sea_life: a spiny, silver swimmer | rivers: an angler's largemouth
bat | sports: it hits the ball | body: to flutter the eyelashes
baton | music: a conductor's stick | sports: it's passed in a relay | army: a field marshal's staff
batter | cooking: pancake mixture | sports: the one who faces the pitcher
battery | electricity: a store of charge | army: a group of big guns | law: unlawful hitting | farms: rows of caged hens | cars: it's flat if you leave the lights on
bay | trees: a laurel | dogs: a beagle's long howl | houses: a window that juts out | cars: a space to park in | cooking: a leaf for the stew | ships: a sheltered place to anchor
beam | houses: a timber that holds up the roof | ships: her greatest width | sports: a gymnast's narrow rail | cars: a headlight's shaft
beat | music: the pulse | cooking: to whisk hard | sports: to defeat | body: one throb of the heart | law: a police officer's round | birds: one flap of the wings
bed | rivers: the bottom | houses: furniture to sleep in | sea_life: where oysters lie | cooking: a layer of rice underneath | cars: the back of a pickup
beetle | insects: it has hard wing cases | cars: a rounded Volkswagen | tools: a heavy mallet
belt | clothes: it holds up trousers | space: a ring of asteroids | cars: buckle it before you drive | music: to sing very loudly | sports: a boxer's prize
bench | law: where the judge sits | sports: where substitutes wait | tools: a carpenter's table
bill | birds: a beak | money: a note of what's owed | law: a statute in draft | theater: the evening's list of acts
binding | books: what holds the pages together | law: impossible to back out of | sports: it fixes boot to ski | clothes: tape sewn over an edge
bit | computers: a one or a zero | tools: the tip of a drill | farms: it goes in a horse's mouth | theater: a very small part
bite | dogs: it's worse than the bark | insects: a mosquito's itchy gift | cooking: a small snack | body: how the teeth meet
blade | tools: the cutting edge | body: the flat bone of the shoulder | ships: the flat of an oar | trees: the flat of a leaf | sports: a skate's runner
blanket | weather: a thick layer of snow | houses: a warm cover for a bed
block | sports: to get in a shot's way | houses: a tower full of flats | books: what a stuck writer has | cars: an engine's main casting | ships: a pulley
board | ships: to go up the gangway | cooking: a slab to chop on | computers: it carries the chips | sports: what a surfer rides | houses: a plank in the floor
bolt | tools: a nut's partner | weather: a flash of lightning | houses: it slides to lock a door | clothes: a roll of cloth | army: a crossbow's arrow
bond | money: a loan to a government | law: a pledge to appear before the judge
bone | body: a piece of the skeleton | dogs: a treat to bury | cooking: to fillet | clothes: a corset's stiffener
bonnet | clothes: a hat tied under the chin | cars: the engine's lid, in Britain
book | books: pages between covers | law: to record an arrest | sports: to show a yellow card | theater: to reserve seats
boom | ships: the spar at the foot of a sail | money: a time of plenty | weather: the sound of thunder
boot | clothes: tall footwear | cars: the luggage space, in Britain | computers: to start up | sports: to kick hard | army: a camp for new recruits
bow | ships: the front end | music: it's drawn across the strings | theater: a bend to the applause | clothes: a knot with two loops | army: an archer's weapon | royalty: a courtier's greeting
bowl | cooking: a dish to mix in | sports: to send down a cricket ball
box | mail: where envelopes are dropped | trees: an evergreen for hedges | theater: private seats | sports: to fight in gloves | luggage: what a hat is carried in
boxer | dogs: a breed with a squashed nose | sports: a fighter in gloves | clothes: a loose style of shorts
brace | tools: a cranked hand drill | birds: a pair of pheasants | body: it straightens teeth | sports: two goals by one player
branch | trees: a bough | rivers: a tributary | money: a lender's local office | computers: a separate line of code changes
bridge | rivers: a way across | cards: a game for two pairs | ships: where the captain stands | music: it holds up the strings | body: the top of the nose
brief | law: a barrister's instructions | army: to give orders before a mission | clothes: a short style of underwear
brush | tools: it spreads paint | trees: low scrub | electricity: a motor's sliding contact | dogs: to groom | cooking: to coat with egg
buck | money: a dollar | farms: a male goat | cards: the dealer's marker
bug | insects: any creepy-crawly | computers: a mistake in a program | body: a passing illness
bulb | electricity: it lights up | cooking: a head of garlic
bull | farms: a cow's mate | money: one who bets that prices will rise | sea_life: a male whale | sports: the middle of a dartboard
bus | computers: a path for data | cars: it has its own lane | electricity: a bar that feeds many wires
butterfly | insects: it was once a caterpillar | sports: a swimming stroke | cooking: to split and open flat
button | clothes: it fastens a shirt | computers: a thing to click | cooking: a small mushroom | cards: it marks the dealer
cabin | ships: a passenger's quarters | houses: a dwelling made of logs | luggage: the size that flies with you
cable | electricity: a thick wire | ships: the anchor's rope | clothes: a twisted knitting pattern | mail: a telegram | computers: a USB lead
calf | body: the back of the lower leg | farms: a young cow | sea_life: a young whale | books: a fine leather binding
call | birds: a short cry | cards: to match a bet | sports: an umpire's decision | theater: a return for applause | computers: to run a function
cap | clothes: a hat with a peak | money: a limit on spending | sports: a game for one's country | cars: the fuel tank's lid | body: the knee's cover
cape | clothes: a short cloak | ships: a headland to sail round
capital | money: wealth to invest | books: a big letter | houses: the top of a column
card | cards: one of fifty-two | mail: a birthday greeting | money: plastic to pay with | sports: a referee's red or yellow | computers: a board for graphics
carrier | mail: one who delivers | luggage: it holds the shopping | ships: a floating airfield | dogs: a crate for trips to the vet | birds: a pigeon with a message | army: an armored troop vehicle | body: one who passes on a germ
case | luggage: a box with a handle | law: a matter for the judge | books: upper or lower, in print | computers: a desktop's shell | music: where a violin is kept | trees: a conker's spiky coat
cast | theater: all of the actors | body: plaster for a broken limb | rivers: to throw a fishing line | tools: to shape in a mold
cell | body: its smallest living unit | law: a prisoner's room | electricity: one unit of a battery | computers: a box in a spreadsheet | insects: a hexagon in a hive | weather: a single thundercloud
channel | rivers: the deep part | ships: a marked passage | computers: a chat room | music: one strip on a mixing desk
character | books: a person in a story | theater: a role | computers: a letter, digit or sign
charge | electricity: it's positive or negative | law: an accusation | money: a fee | army: a headlong attack
chart | ships: a map of the sea | music: the list of hits | math: a graph | weather: a map of isobars
check | money: a signed order to pay | clothes: a pattern of squares | cards: to stay in without betting | luggage: to hand in at the airport | sports: a shove, in hockey
chest | body: where the ribs are | luggage: a big, strong box | houses: a set of drawers | tools: where a carpenter keeps them
chip | computers: a sliver of silicon | cooking: a fried slice of potato | cards: a betting token | sports: a short, lofted shot | trees: a bit that flies from the axe
chop | cooking: a cut of pork | trees: to fell with an axe | sports: a karate blow | ships: short, rough waves
chord | music: notes played together | math: a line across a circle
chorus | music: the part that repeats | theater: those who sing and dance behind | birds: it's heard at dawn
circle | math: a perfectly round shape | theater: the upstairs seats | birds: what vultures do overhead
circuit | electricity: a loop for current | sports: a racetrack | law: a judge's district | computers: it's etched on a chip
cloud | weather: it hides the sun | computers: somebody else's servers | insects: a swarm of midges | space: a mass of gas and dust
club | cards: a black trefoil | sports: a golfer's stick | cooking: a sandwich with three layers | books: a group of readers
clutch | cars: the third pedal | birds: a nestful of eggs | luggage: a small purse with no strap
coach | sports: a trainer | cars: a long-distance bus | royalty: a golden carriage
coat | clothes: an outer layer for winter | dogs: the fur | houses: a layer of paint | cooking: to cover in crumbs
code | computers: what programmers write | law: a body of statutes | mail: it follows ZIP | army: a cipher | clothes: a rule on what to wear
collar | dogs: it carries the name tag | clothes: a shirt's neck | law: to arrest | body: the bone from neck to shoulder
column | army: troops in a long line | houses: a pillar | books: a strip of print | math: a matrix's upright line | computers: a spreadsheet's A, B or C | cars: the steering shaft
comb | birds: a rooster's red crest | insects: where bees keep honey | body: to tidy the hair
command | army: an order | computers: a typed instruction | dogs: "Sit!" or "Stay!" | royalty: the sovereign's wish
company | army: about a hundred troops | theater: a troupe | money: a business | ships: the whole crew
compass | ships: it points north | math: it draws circles | music: a voice's range
conductor | music: the one with the baton | electricity: copper is a good one
cone | trees: a pine's fruit | math: a solid with a point | cooking: it holds ice cream | cars: an orange marker on the road | body: a cell that sees color | space: a rocket's nose
contract | law: a binding agreement | cards: the final bid, in bridge | body: what muscles do
cookie | cooking: a sweet biscuit | computers: what a website leaves behind
cord | electricity: a lamp's flex | body: the spinal bundle of nerves | trees: a measure of firewood | clothes: a ribbed fabric
core | computers: one of a chip's processors | cooking: to cut out an apple's middle | space: a planet's center | body: the muscles of the midriff
count | math: to go one, two, three | royalty: a continental earl | law: one charge of several | sports: a fallen boxer's ten seconds
course | rivers: the path of the water | cooking: one part of a meal | sports: eighteen holes | ships: a heading | houses: a row of bricks
court | law: where a judge presides | royalty: a sovereign's household | sports: where tennis is played | birds: to woo a mate | cards: the kind with a picture
cover | books: don't judge by it | music: a new version of an old hit | army: shelter from fire | money: insurance | weather: how much cloud there is | sports: a cricket fielder's place
crab | sea_life: it walks sideways | trees: a wild, sour apple | space: a famous nebula | sports: a rower's bungled stroke
crane | birds: a tall wader that dances | tools: a machine for lifting | body: to stretch the neck
crash | cars: a collision | computers: a sudden failure | money: a collapse in prices | music: a kind of cymbal | weather: a clap of thunder
crest | birds: a tuft on the head | royalty: a family's badge | rivers: the peak of a flood
cricket | insects: it chirps at night | sports: a game with wickets
crop | farms: what's grown | birds: a pouch in the throat | computers: to trim a picture | sports: a rider's whip | clothes: a short style of top
crown | royalty: a golden headdress | trees: the leafy top | body: the top of the head | money: an old five-shilling coin | sports: a championship
cube | math: to raise to the third power | cooking: a lump of stock or sugar
cuff | clothes: the end of a sleeve | law: to shackle a suspect | body: the shoulder's rotator
cup | cooking: a measure of flour | sports: a trophy | trees: what an acorn sits in
current | rivers: the flow | electricity: it's measured in amps | money: an everyday kind of account | weather: a steady flow of air
curtain | theater: it falls at the end | houses: it's drawn across a window
cut | cards: to split the deck | cooking: a piece of meat | clothes: a tailor's style | money: a share of the profit | body: a small wound | electricity: a blackout | tools: what a saw does | trees: to fell
dash | cooking: a small splash | sports: a sprint | cars: the panel of dials | books: a long stroke of punctuation
date | trees: a desert palm | cooking: a sticky, sweet fruit | mail: what a postmark shows
deal | cards: to hand them out | money: a bargain | trees: pine timber | law: a plea bargain
deck | cards: all fifty-two | ships: a floor | houses: a wooden terrace | music: a DJ's turntable
defense | law: the accused's side | sports: those who guard the goal | army: holding off an attack
degree | math: a unit of angle | weather: a unit of warmth | law: a grade of murder | music: a step of the scale
delta | rivers: a fan-shaped mouth | math: the sign for a change
deposit | money: a sum paid in | rivers: silt that's left behind | houses: a tenant's security
diamond | cards: a red lozenge | sports: a baseball field | royalty: the sixtieth jubilee | math: a rhombus
digit | math: a figure from 0 to 9 | body: a finger or toe
dish | cooking: what a recipe makes | space: a radio telescope
dive | sports: a leap from the high board | ships: what a submarine does | birds: a gannet's plunge | money: a sharp fall in prices | sea_life: a whale's trip to the deep
division | math: sharing into equal parts | army: several brigades | sports: one tier of a league
dock | ships: where she's loaded | law: where the accused stands | dogs: to shorten a tail | money: to cut someone's pay | computers: a row of icons | space: to join two craft
dough | cooking: unbaked bread | money: slang for cash
draft | books: an early version | army: a call-up | ships: her depth in the water | money: a written order to pay | sports: the picking of new players | houses: cold air under the door
draw | cards: to take one from the pile | sports: a tied game | money: to take out of an account | electricity: to use current
dress | clothes: a frock | cooking: to put oil on a salad | body: to bandage a wound | theater: the last rehearsal | army: to straighten the ranks
drift | weather: a heap of snow | ships: to float with no power | cars: to slide round a corner | rivers: to go with the flow
drill | tools: it makes holes | army: marching practice | farms: a machine that sows seed | sports: a training exercise
drive | cars: to take the wheel | computers: where files are stored | sports: a shot from the tee | houses: the way up to the garage | farms: to herd cattle along
driver | cars: the one at the wheel | computers: software for a device | sports: the longest golf club | tools: it turns screws
drum | music: it's beaten with sticks | body: a membrane in the ear | cars: a kind of brake | birds: what a woodpecker does
duck | birds: it quacks | sports: a cricketer's zero | cooking: it's served with orange | farms: it lives on the pond
duty | money: a tax on imports | army: a turn on guard | law: an obligation
eagle | birds: a great hunter of the air | sports: two under par | space: the first lander on the Moon
ear | body: it listens | farms: a head of corn | music: a gift for pitch
earth | space: the third planet | electricity: the safety wire | farms: soil
engine | cars: it's under the hood | computers: it searches the web | ships: it turns the propeller
eye | body: it sees | weather: a hurricane's calm center | tools: the hole in a needle | cooking: a bud on a potato
face | body: the front of the head | math: one side of a solid | cards: the side with the pips | tools: the part of a hammer that hits | books: a style of type
fan | sports: a supporter | computers: it cools the processor | cards: to spread out a hand | birds: a peacock's open tail | cars: it cools the radiator | houses: it spins on the ceiling
fault | sports: a bad serve | electricity: a break in the wiring | law: blame
fence | farms: it keeps the cattle in | sports: to fight with foils | law: a dealer in stolen goods | houses: it divides neighbors | tools: a saw's guide
fetch | dogs: a game with a stick | computers: to get data | money: to sell for
field | farms: land for a crop | sports: where the game is played | electricity: the space round a charge | computers: a box on a form | army: where battle is joined | math: a set in which you can add and divide
figure | math: a numeral | body: its shape | books: a numbered illustration | money: a sum | sports: a kind of skating
file | computers: a saved document | tools: it smooths metal | army: one behind another | law: to lodge a claim
fine | law: a penalty to pay | weather: sunny and dry | money: the cost of a late return | music: the end, in Italian
fire | army: to shoot | houses: it burns in the hearth | cooking: the heat at a barbecue
flat | music: a semitone lower | houses: an apartment | cars: a punctured tire | clothes: a shoe with no heel | theater: a piece of scenery | electricity: out of charge
fleece | farms: a sheep's wool | clothes: a warm, fuzzy jacket | money: to swindle
fleet | ships: a navy | cars: all of a firm's vans
float | money: the change in a till | ships: to stay on top of the water | rivers: an angler's bobber | tools: a plasterer's trowel | cooking: soda with ice cream
flock | birds: many flying together | farms: a group of sheep
flood | rivers: water over the banks | theater: a wide, bright lamp | cars: to give an engine too much fuel | weather: what heavy rain brings
flush | cards: five of one suit | houses: to empty the toilet | body: to go red | money: having plenty | birds: to scare out of cover | dogs: what a spaniel does to game
fly | insects: it buzzes at the window | clothes: a trouser zip | birds: to take wing | sports: a ball hit high | rivers: a trout angler's lure | theater: to hoist scenery
foil | cooking: a thin metal wrap | sports: a fencing sword | books: a character who sets off another | theater: a comic's straight man
fold | cards: to give up a hand | farms: a pen for sheep | cooking: to mix in gently | clothes: to put away neatly | money: to go out of business
foot | body: it has five toes | books: the bottom of a page | money: to pay the bill | math: twelve inches | army: infantry | ships: a sail's lower edge
ford | rivers: a shallow crossing | cars: the maker of the Model T
forecast | weather: tomorrow's outlook | money: next year's likely profit
fork | cooking: a knife's partner | rivers: where the water divides | trees: where two boughs part | music: it's struck for tuning | computers: a project's breakaway copy | farms: it lifts hay | tools: a digger with prongs
forward | mail: to send on | sports: an attacker | ships: toward the bow
frame | houses: a door's surround | body: its build | sports: a round of snooker | cars: the chassis | law: to make an innocent look guilty | computers: one picture of a video
freeze | weather: a spell below zero | computers: to stop responding | cooking: to keep on ice | money: to block an account | rivers: to ice over
front | weather: where warm air meets cold | army: where the fighting is | houses: the side on the street | law: a business that hides a racket
fry | cooking: to sizzle in oil | sea_life: baby herring | rivers: newly hatched salmon | electricity: to burn out the wiring
function | math: it maps inputs to outputs | computers: a named piece of code
fuse | electricity: it blows for safety | army: it sets off a bomb | body: what bones do as they join
game | sports: a match | cards: rummy or snap | birds: pheasant and grouse | cooking: venison and the like | computers: it's played with a joystick
gear | cars: first, second or reverse | sports: equipment | tools: a toothed wheel | luggage: all of one's stuff | clothes: slang for an outfit
grain | trees: the pattern in timber | farms: wheat or barley | cooking: a single bit of rice
grate | cooking: to shred cheese | houses: a fireplace's iron basket
grill | cooking: to broil | law: to question hard | cars: the bars over the radiator
grip | luggage: a small holdall | sports: how a racket is held | cars: a tire's hold on the road | tools: a handle | theater: a stagehand
groom | dogs: to wash and brush | farms: a stable hand | royalty: an officer of the household
ground | electricity: the safety wire | cooking: milled, as pepper is | sports: a stadium | ships: to run onto a sandbank | houses: the floor at street level | farms: soil
grub | insects: a beetle's young | cooking: slang for a meal | computers: a Linux boot loader
guard | army: a sentry | dogs: to watch the house | sports: a basketball position | royalty: it changes at the palace | tools: a shield over a blade | law: a prison officer
gutter | houses: it drains the roof | books: the inner margin | sports: where a bad bowl ends up
ham | cooking: cured pork | theater: one who overacts | body: the back of the thigh
hammer | tools: it drives nails | music: it strikes a piano's string | body: a tiny bone in the ear | sports: it's whirled and thrown | army: it fires a gun
hand | body: it has five fingers | cards: what you're dealt | ships: one of the crew | farms: a laborer | theater: a round of applause | luggage: the kind that you carry on
handle | luggage: what it's carried by | tools: the end that you hold | computers: a user's nickname | houses: it opens a door | dogs: to show in the ring | cars: to take corners
handler | luggage: one who loads the plane | dogs: one who works a sniffer | computers: code that answers an event
harness | dogs: straps in place of a collar | farms: a plow horse's tack | sports: a climber's straps | electricity: a bundle of wires
hatch | birds: to break out of the egg | ships: an opening in the deck | cars: a rear door that lifts | houses: a way into the loft | space: a capsule's door | insects: a mass rising of mayflies
head | body: it sits on the neck | rivers: the source | ships: the toilet | tools: the end of a hammer | money: one side of a coin | farms: one of the cattle | sports: to nod the ball | cooking: a whole lettuce | music: a drum's skin
hearing | law: a session before a judge | body: one of five senses
heart | body: it pumps blood | cards: one of a red suit | cooking: an artichoke's middle | trees: the oldest part of the trunk
hedge | trees: a clipped row of bushes | money: to offset a risk | farms: a field's living border
heel | body: the back of the foot | dogs: "Walk beside me!" | clothes: a stiletto's spike | ships: to lean over | cooking: the end of a loaf
hit | music: a single that sells | sports: to strike the ball | computers: a visit to a web page | cards: to ask for another, in blackjack | theater: a sellout show | army: a shot on target
hold | ships: where cargo goes | luggage: where it rides on a plane | sports: a wrestler's grip | music: to sustain a note | army: to keep a position
hood | clothes: it covers the head | cars: the engine's lid | birds: a falcon's blindfold | cooking: the fan above the stove
hook | music: the catchy part | sports: a boxer's swinging punch | rivers: it holds the bait | clothes: an eye's partner | tools: a curved piece to hang things on | books: a gripping opening
horn | music: a coil of brass to blow | cars: it honks | farms: it grows on a bull | ships: it sounds in fog
house | houses: where a family lives | theater: the audience | royalty: a dynasty | music: a style for dancing | cards: the dealer's side | books: a publisher
howl | dogs: a long, sad cry | weather: the sound of a gale
ice | weather: it makes roads slippery | cooking: to frost a cake | sports: a hockey rink's surface
index | books: the list at the back | body: the pointing finger | math: an exponent | money: a measure of the market | computers: a position in an array
iron | clothes: to press out creases | sports: a golf club | tools: it melts solder | body: a mineral in the blood | cooking: it makes waffles
jack | cards: the knave | cars: it lifts a wheel | tools: a device for raising loads | electricity: a socket for a plug | ships: a small flag at the bow | sports: the target, in bowls
jacket | clothes: a short coat | books: a loose paper cover | cooking: a baked potato's skin
jam | cooking: a fruit spread | cars: stuck traffic | music: to improvise together | computers: a printer's trouble | rivers: a pile-up of logs
jersey | clothes: a knitted top | farms: a fawn dairy cow | sports: a team's shirt
joint | body: a knee or an elbow | cooking: meat for roasting | tools: a dovetail, for one | money: shared, as an account may be
judge | law: the one with the gavel | sports: one who gives the marks | dogs: one who picks Best in Show
key | music: C major, for one | computers: Shift or Enter | houses: it opens the door | cars: it starts the engine | trees: an ash's winged seed | tools: an Allen wrench | luggage: it opens the padlock
kid | farms: a young goat | clothes: soft leather for gloves
king | royalty: the man on the throne | cards: the highest with a face | houses: a large size of bed | birds: a tall penguin | sea_life: a giant crab
kit | sports: a team's strip | army: a recruit's equipment | music: a set of drums | tools: a set in a box | luggage: a pouch for shaving things
kite | birds: a hawk with a forked tail | math: a shape with two pairs of equal sides | ships: a spinnaker
knight | royalty: one who's dubbed Sir | army: a warrior in armor
knot | ships: a unit of speed | trees: a hard spot in timber | clothes: a tie's Windsor | birds: a small sandpiper | body: a tight spot in a muscle
label | luggage: it says whose it is | music: a record company | clothes: a designer's brand | mail: a sticker for the address
lap | body: where a child sits | sports: once round the track | dogs: to drink with the tongue | rivers: to wash gently at the bank
launch | ships: to send down the slipway | space: liftoff | books: a party for a new title | computers: to start an app | army: to begin an attack
lead | dogs: a leash | theater: the main role | electricity: a connecting wire | cards: to start a trick | sports: first place so far | law: a detective's clue | music: the guitar that takes the solos
leaf | trees: it falls in autumn | books: a sheet of two pages | houses: a table's extra flap | cooking: a bit of salad | cars: a kind of spring
leg | body: a lower limb | sports: one stage of a relay | cooking: a roast of lamb | clothes: half of a pair of trousers | math: a side of a right triangle
letter | mail: it comes in an envelope | books: one of twenty-six | law: its exact wording, and not its spirit
lift | cars: a free ride | houses: an elevator | weather: what fog does as it clears | sports: to raise a barbell | birds: the force under a wing | law: to steal from a shop
limb | trees: a large branch | body: an arm or a leg | space: the edge of the Sun's disk
lime | trees: a linden | cooking: a sour green fruit | farms: it sweetens the soil
line | math: it has length and no width | theater: something to learn by heart | ships: a rope | rivers: it hangs from a rod | royalty: the order of succession | army: the front | electricity: it hangs from pylons | books: a row of print | clothes: where washing hangs | sports: the edge of the court | computers: one row of code
litter | dogs: whelps born together | trees: fallen leaves | royalty: a couch carried by bearers | farms: straw bedding | army: a stretcher
lock | rivers: it lifts boats | houses: it keeps the door shut | body: a curl of hair | luggage: it has a combination | sports: a rugby forward | cars: a full turn of the wheel | computers: it follows Caps
log | trees: a length of felled timber | ships: the captain's diary | math: the opposite of a power | computers: a record of events | cooking: a rolled Yule cake
loop | computers: code that repeats | clothes: it holds a belt | music: a repeating sample | rivers: an oxbow | sports: a skater's jump
magazine | books: a glossy weekly | army: it holds the bullets
mail | mail: what comes through the slot | army: armor made of rings | computers: what's in the inbox
major | army: the rank above captain | music: the happy kind of key | sports: one of golf's big four | space: the greater Ursa
march | army: to walk in step | music: a tune for a brass band
margin | books: a page's blank edge | money: the profit on a sale | sports: the size of a win
match | sports: a contest | clothes: to go well together | cooking: it lights the stove | computers: a search's result
mate | ships: the captain's deputy | birds: a partner at the nest
matrix | math: a grid of figures | computers: a dotty old kind of printer
measure | music: a bar | tools: a marked tape | cooking: to weigh out | law: a proposed statute | math: to find the size of | clothes: what a tailor does first
memory | computers: RAM | body: the brain's store of the past
menu | cooking: the list of dishes | computers: a list that drops down
mercury | space: the innermost planet | weather: it rises on a hot day | cars: an old make from Ford
meter | electricity: it counts what you use | music: the pattern of beats | cars: it takes coins for parking | books: a poem's rhythm | math: a little over a yard
mine | army: a buried bomb | computers: to earn bitcoin | ships: a floating bomb
minor | music: the sad kind of key | law: someone under age | space: the lesser Ursa | sports: a lower league
mint | money: where coins are made | cooking: a cool herb | mail: unused, to a stamp collector
mode | math: the commonest value | music: Dorian, for one | clothes: the latest style | computers: a setting such as dark or safe
mouse | computers: it moves the pointer | farms: a small thief in the granary | houses: it lives behind the baseboard
mouth | rivers: where it meets the sea | body: it holds the teeth | sports: the front of a goal
mule | farms: a donkey's foal by a mare | clothes: a backless shoe | law: a smuggler's courier
nail | tools: it's hit with a hammer | body: it tips a finger
navy | ships: a nation's fleet | clothes: a dark blue | army: the sister service at sea
needle | trees: a pine's leaf | clothes: it pulls the thread | music: it rides a record's groove | tools: a slim kind of pliers' nose | ships: a compass's pointer | cars: the speedometer's pointer
nest | birds: a home of twigs | insects: where wasps live | computers: to put one loop in another | army: a machine gun's hideout
net | sports: it divides a tennis court | money: after tax | computers: the web | sea_life: what a trawler drags | math: a solid, unfolded | insects: it catches butterflies | rivers: it lands a trout
note | music: a single sound | money: a paper bill | mail: a few lines to a friend | books: a remark at the foot of a page
notebook | books: blank pages to jot in | computers: a laptop
number | math: seven, for one | music: one piece in a band's set | theater: a routine for the chorus | houses: it's on the front door | clothes: a little black dress
nut | trees: a hard-shelled seed | tools: it screws onto a bolt | cooking: an almond or a pecan | music: the ridge atop a guitar's neck | body: slang for the head
oil | cooking: fat for frying | cars: it's checked with a dipstick | tools: it stops a squeak
orbit | space: a path round a planet | body: the eye's socket
order | army: a command | law: what the judge calls for | cooking: what the waiter takes | mail: a purchase from a catalog | royalty: the Garter, for one | money: an instruction to buy
organ | body: the heart or the liver | music: it has pipes and pedals
pack | luggage: to fill a valise | dogs: a group that hunts together | cards: a full deck | sports: rugby's forwards | army: a marcher's load | mail: to box up for sending
package | mail: a parcel | computers: a bundle of software | money: pay and perks together
pad | dogs: the cushion of a paw | space: where a rocket stands | houses: slang for where you live | sports: a shin guard | rivers: a lily's leaf | mail: a block of writing paper | clothes: it bulks out a shoulder
paddle | ships: a canoe's oar | sports: a ping-pong bat | dogs: their way of swimming | rivers: to wade in the shallows
page | books: one side of a leaf | royalty: a boy who attends | computers: a document on the web
pair | cards: two of a kind | clothes: two socks | birds: two that nest together | computers: to link by Bluetooth
palm | trees: it bears coconuts | body: the inside of the hand | cards: to hide one by sleight
pan | cooking: a skillet | theater: to review harshly | rivers: to sift for gold | music: a steel drum
pants | clothes: trousers | dogs: breathes with the tongue out
park | cars: to leave in a space | dogs: a place for walkies | sports: a baseball ground
part | theater: a role | music: one voice's line | cars: a spare | body: a line in the hair | books: a group of chapters
pass | sports: to send to a teammate | cards: to make no bid | cars: to overtake | law: to enact | army: a permit for leave
patch | clothes: it covers a hole | computers: a small fix | farms: a plot for cabbages | weather: a bit of fog
pedal | cars: the brake, for one | music: it sustains a piano's notes | sports: what cyclists do
pen | farms: an enclosure for pigs | birds: a female swan | books: to write | mail: it writes the address | law: slang for prison
penalty | sports: a kick from the spot | law: a punishment | money: a fee for paying late
perch | birds: a place to sit | rivers: a striped fish
pick | tools: it breaks up rock | music: a plectrum | farms: to gather fruit | sports: a choice in the draft
pilot | ships: a guide into harbor | sea_life: a kind of whale | cooking: a stove's small flame | space: one who flies the shuttle
pin | clothes: it holds a hem | sports: a bowler's target | money: a card's secret number | electricity: a plug's prong | army: it's pulled from a grenade | cooking: it rolls pastry
pine | trees: an evergreen with cones | dogs: to miss an owner
pip | cards: a suit's spot | trees: an apple's seed | army: a star on an officer's shoulder
pipe | houses: it carries water | music: one tube of an organ | cooking: to squeeze out icing | computers: it joins two commands | ships: a bosun's whistle
pirate | ships: a robber at sea | computers: to copy without paying | law: one who breaks copyright
pit | theater: where the orchestra sits | cars: where racers change tires | cooking: a cherry's stone | body: the hollow under the arm | sports: where a long jumper lands
pitch | music: how high a note is | sports: a playing field | ships: to plunge up and down | houses: a roof's slope | trees: a pine's sticky resin | money: a sales talk
pitcher | sports: the one on the mound | cooking: a jug
plane | tools: it shaves a plank | math: a flat surface | trees: a sycamore's city cousin | ships: to skim the water
plant | trees: to put a sapling in | electricity: a generating station | farms: to sow | law: to hide false evidence | theater: an actor in the audience
plate | cooking: a flat dish | cars: it shows the registration | sports: home base | books: a full-page picture | army: armor in sheets
play | theater: Hamlet, for one | sports: to take part | music: to perform | cards: to lay one down | dogs: to romp
plot | books: the storyline | farms: a piece of land | math: to mark on a graph | law: a conspiracy | theater: what happens between the curtains | houses: land to build on
plug | electricity: it goes in the socket | houses: it keeps the bath full | cars: it makes the spark | books: a bit of publicity
poach | cooking: to simmer an egg | law: to hunt without leave | rivers: to steal salmon
pocket | clothes: a sewn-in pouch | sports: a pool table's hole | money: to keep for oneself | luggage: a zipped compartment | army: a small area of resistance
point | math: a dot with no size | sports: a unit of score | dogs: to freeze, nose toward game | tools: the sharp end | electricity: a wall socket | books: a unit of type size | ships: a mark on the compass
pointer | dogs: a breed that shows where game is | computers: the mouse's arrow
pool | rivers: a deep, still stretch | sports: a game with cues | money: a shared fund | cars: to share rides | houses: a place to swim in the yard
port | ships: the left side | computers: a socket for a cable | cooking: a sweet, strong wine
post | mail: to send a parcel | army: where a sentry stands | sports: a goal's upright | computers: a blog entry | farms: a fence's upright
pot | cooking: a deep pan | cards: all of the bets | sports: to sink a snooker ball | sea_life: a lobster trap | money: a pension fund
pound | money: a hundred pence | dogs: a home for strays | cooking: to flatten meat | cars: where they're towed to | body: what a racing heart does
power | electricity: it's measured in watts | math: an exponent | royalty: what the throne holds | law: what an attorney is given | cars: what the engine puts out
press | books: a publisher | clothes: to iron | sports: a weightlifter's push | cooking: it crushes garlic | law: to bring charges | tools: a machine that squeezes | computers: to tap a key
prime | math: divisible only by itself and one | cooking: the best grade of beef | houses: to put on the first coat | money: a lender's best rate
private | army: the lowest rank | law: a kind of detective | mail: for the addressee's eyes only | computers: hidden from other code
program | computers: a piece of software | theater: a booklet with the cast | music: a concert's list of pieces
prompt | theater: to whisper a forgotten line | computers: where a command is typed
proof | math: a watertight argument | law: evidence that settles it | books: a test printing | cooking: to let dough rise
prop | theater: an object that an actor uses | sports: a rugby forward | ships: the screw, for short
property | houses: real estate | law: what someone owns | math: a trait, such as being even | theater: an actor's object, in full
prune | trees: to cut back | cooking: a dried plum
pump | cars: where fuel is bought | clothes: a light shoe | body: what the heart does | tools: it inflates a tire | ships: it empties the bilge
punch | tools: it makes holes | sports: a boxer's blow | cooking: a party drink
punt | sports: to kick a dropped ball | ships: a flat craft with a pole | rivers: to pole along | money: a gamble
pup | dogs: a young one | sea_life: a young seal | army: a small kind of tent
purse | luggage: a handbag | money: a pouch for coins | body: to pucker the lips | sports: a boxer's prize
quarter | money: twenty-five cents | math: one of four parts | sports: a period of play | space: a phase of the Moon | army: mercy to the beaten | cooking: to cut in four
queen | royalty: the woman on the throne | cards: it ranks above the jack | insects: the mother of the hive | music: Freddie Mercury's band | houses: a size of bed
rack | luggage: a shelf above the seats | cooking: ribs of lamb | cars: bars on the roof | clothes: a rail in a shop | computers: a frame for servers | sports: a triangle of pool balls
raise | cards: to up the bet | money: a rise in pay | farms: to rear | math: to take to a power
rake | tools: it gathers leaves | theater: the slope of the boards | cards: the dealer's cut of the pot | farms: to gather hay
rally | sports: a long exchange of shots | cars: a race on rough roads | money: a recovery in prices | army: to regroup
ram | farms: a male sheep | computers: working memory | army: it batters gates | ships: to strike with the bow | space: Aries | cars: a make of pickup
range | cooking: a large stove | math: highest minus lowest | army: a place for target practice | music: how high and low a voice goes | farms: open grazing | cars: how far one charge goes | sports: where golfers practice
rank | army: captain or colonel | cards: ace, two or ten | cars: a line of taxis | math: a matrix's dimension | sports: a place in the standings | royalty: duke or earl
ray | sea_life: a flat swimmer with wings | math: half of a line | weather: a shaft of sunshine | space: a cosmic particle
record | music: a vinyl disc | sports: the best ever | law: a list of past offenses | computers: a row in a database
reed | rivers: a tall grass at the edge | music: it vibrates in a clarinet
reef | sea_life: a ridge of coral | ships: to shorten a sail
reel | rivers: it winds an angler's line | music: a lively Scottish dance | clothes: a spool of thread
register | money: a till | music: part of a voice's range | computers: a processor's tiny store | mail: to pay for tracking
reserve | army: troops held back | sports: a substitute | money: funds put by | birds: a protected place | theater: to book a seat
resistance | electricity: it's measured in ohms | army: fighters under occupation | body: its knack of fighting off germs
rest | music: a silence | cooking: to let meat stand | sports: a support for a cue | law: to finish one's case | body: what sleep gives
return | computers: the Enter key | money: profit on an investment | sports: the answer to a serve | mail: to send back | books: to take back what you borrowed
rib | body: a bone of the chest | cooking: a barbecue cut | ships: a curved timber of the hull | clothes: a ridge in knitting | trees: a leaf's main vein
ring | trees: one year's growth | space: Saturn's ornament | sports: where boxers fight | clothes: a band for a finger | law: a gang of criminals | cooking: a burner on the stove | birds: a band on the leg | math: a set with sums and products | music: to sound a bell | dogs: where they're shown
rock | music: it goes with roll | ships: to sway on the waves | space: what an asteroid is made of | rivers: a boulder in the rapids
rocket | space: it lifts off | cooking: a peppery salad leaf | army: a missile | money: what soaring prices do
roll | cooking: a small loaf | music: a drummer's rumble | ships: to sway from side to side | weather: a rumble of thunder | army: the list of names | dogs: a trick that ends in "over" | money: a wad of notes
root | trees: it grows underground | math: three, to nine | body: the hidden part of a tooth | computers: the all-powerful user | music: a chord's bottom note | sports: to cheer for a team | cooking: a carrot or turnip | farms: what pigs do with their snouts
round | math: to drop the decimals | sports: three minutes of boxing | army: a single bullet | music: a tune with staggered starts | mail: a postman's route | cooking: a cut of beef | cards: one turn each | theater: a layout with seats on all sides
ruff | clothes: a frilled collar | birds: a showy sandpiper | cards: to trump | dogs: thick fur round the neck
rule | royalty: to reign | law: to give a decision | sports: what a referee enforces | tools: a carpenter's measure
ruler | royalty: a sovereign | math: it draws straight lines | tools: a measuring stick
run | sports: a score in cricket | computers: to execute | cards: three in sequence | theater: a string of performances | clothes: a ladder in tights | rivers: the salmon's journey | money: a panic among savers | farms: a yard for hens | dogs: a fenced place for exercise | books: one printing | music: a quick scale
sack | mail: what a postman hauls | army: to plunder a city | sports: to tackle the quarterback | farms: it holds the grain | luggage: a rough holdall
safe | money: a strongbox | sports: not out, in baseball
save | money: to put by | computers: to write to disk | sports: a goalkeeper's stop
scale | music: do, re, mi and the rest | sea_life: a plate of a herring's skin | cooking: it weighs the flour | math: to enlarge in proportion | insects: a pest that sucks sap | weather: Beaufort made one for wind | money: a ladder of pay
scene | theater: part of an act | law: where the offense took place | books: one episode of a story
school | sea_life: a crowd of herring | cards: a group of gamblers | farms: to train a horse
score | music: the written parts | sports: who's winning | math: twenty | cooking: to cut lines in the skin | cards: the tally of points
screen | computers: the display | houses: a mesh door | cars: the front glass | sports: a block, in basketball | body: to test for disease
screw | tools: a threaded fastener | ships: a propeller | law: slang for a jailer
script | theater: the actors' text | computers: a short program | books: handwriting
scroll | books: a roll of parchment | computers: to move down the page | music: the curl atop a violin
seal | sea_life: a whiskered swimmer | mail: to stick an envelope shut | royalty: an emblem pressed in wax | army: a Navy commando | law: to close records to the public | cooking: to close a jar tight | cars: a gasket
season | cooking: to add salt and pepper | weather: winter, for one | sports: a year's fixtures | trees: to dry timber | theater: a year's productions
seed | trees: an acorn, for one | sports: a ranked player | farms: what's sown | birds: what's in the feeder | money: a startup's first funds | computers: it starts random numbers | cooking: sesame or poppy | weather: to make clouds rain
sentence | law: time to be served | books: it ends with a period
serve | sports: to start a rally | cooking: to dish up | army: to be enlisted | law: to deliver a summons | royalty: what footmen do
server | computers: it hosts a website | cooking: a waiter | sports: the one who starts the point
set | math: a collection | theater: the scenery | sports: six games or more | cooking: what jelly does | music: a band's list for the night | space: what the Sun does at dusk | body: to mend a bone | cards: three of a kind
shade | trees: a cool place beneath | houses: a window blind | clothes: a tint | weather: where temperature is taken
shark | sea_life: a hunter with a fin | cards: a cheat | money: a ruthless lender
sharp | music: a semitone higher | tools: keen-edged | cooking: tart | clothes: smartly dressed | cards: a cheat
shed | dogs: to lose hair | houses: a hut in the garden | trees: to drop leaves | tools: where they're kept | farms: a shelter for cows
sheet | ships: a rope that trims a sail | houses: bed linen | music: the printed kind | weather: a broad kind of lightning | books: a piece of paper | cooking: a flat tray for the oven | mail: a page of stamps | computers: a grid of cells
shell | sea_life: a clam's home | army: a big gun's shot | computers: a command line | birds: an egg's outside | cooking: to pod peas | ships: a racing rowboat | trees: a nut's case | money: a company in name only
shepherd | farms: one who tends sheep | dogs: a German breed
shift | computers: the key for capitals | cars: to change gear | clothes: a straight, loose dress | space: the reddening of far galaxies
ship | ships: a liner or a tanker | mail: to send goods | space: a craft for astronauts
shock | electricity: a jolt | cars: it absorbs bumps | body: a thick mass of hair
shoe | clothes: it's worn on the foot | cars: part of a brake | cards: a dealer's box | farms: what a farrier fits
shoot | trees: new growth | army: to open fire | sports: to try for goal | rivers: to run the rapids
short | electricity: a fault that blows the fuse | money: to bet on a fall | cooking: crumbly, as pastry is
shot | sports: a try at goal | army: a gun's firing | body: an injection | cooking: a small glass of spirits
shoulder | body: the top of the arm | cars: the edge of the highway | cooking: a cut of lamb | luggage: where a satchel hangs
shower | weather: a short fall of rain | houses: a place to wash standing up | space: a burst of meteors
shuffle | cards: to mix the deck | music: to play in random order
shuttle | space: a reusable craft | sports: it's hit in badminton | clothes: a weaver's bobbin | cars: an airport bus
sign | math: plus or minus | cars: it says Stop | mail: to put your name at the end | space: one of the zodiac | sports: to hire a player | law: to make a contract binding
sink | ships: to go down | houses: a basin with taps | sports: to hole a putt | cooking: where dishes are washed | computers: it draws off heat
sit | dogs: the first command | law: to be in session | birds: to brood eggs
skate | sea_life: a kind of ray | sports: to glide on ice
skin | body: its outer layer | cooking: it forms on custard | music: a drumhead | computers: a custom look
skipper | ships: the captain | insects: a darting butterfly | sports: a team's captain
sleeve | clothes: it covers an arm | music: a record's cover | cards: where a cheat keeps an ace | luggage: a laptop's soft case
slip | clothes: a petticoat | ships: a berth | sports: a fielder beside the wicketkeeper | money: a note of pay
snap | cards: a children's matching game | dogs: to try to bite | weather: a sudden cold spell | clothes: a press stud | sports: it starts a football play | cooking: a ginger biscuit
socket | electricity: where a plug goes | body: it holds the eye | tools: a kind of wrench | computers: one end of a connection
sole | sea_life: a flatfish | body: the underside of the foot | clothes: the bottom of a shoe | cooking: it's served meunière
solution | math: the answer | books: a whodunit's last chapter | cooking: brine, for one
song | music: words and a tune | birds: a blackbird's warble | sea_life: a humpback's call
source | rivers: where it begins | computers: a program's text | books: a work that's cited | electricity: a supply of current
space | space: the final frontier | computers: the longest key | cars: somewhere to park | music: a gap in the staff | books: a gap between words
spade | cards: one of a black suit | tools: it digs | farms: it turns the soil
spam | computers: unwanted messages | cooking: canned pork | mail: junk
spare | cars: the fifth wheel | sports: ten pins in two balls | royalty: the heir's younger sibling | houses: the bed that's kept for guests
speaker | music: it makes the amp heard | law: one who chairs a parliament | computers: where the beeps come from
spine | body: the backbone | books: the edge that shows on the shelf | sea_life: an urchin's prickle | trees: an acacia's thorn
sponge | sea_life: a simple, porous animal | cooking: a light cake | money: to live off others | houses: it's kept by the bath
spread | cooking: butter or jam | books: two facing pages | money: the gap between two prices | farms: a ranch | cards: a tarot layout | sports: a bookmaker's margin
spring | rivers: where water wells up | weather: the season after winter | cars: a coil in the suspension | tools: a coil that bounces back | ships: to start a leak | law: to break out of jail
square | math: a shape with equal sides | tools: it checks right angles | money: owing nothing | army: a parade ground | ships: an old kind of rig
squash | sports: a game in a walled court | cooking: a butternut, for one | insects: to swat flat
stable | farms: where horses sleep | weather: settled | computers: not apt to crash | money: holding its value
stack | computers: last in, first out | farms: a pile of hay | cards: a player's chips | houses: a group of chimneys | cooking: a pile of pancakes | books: a tall run of shelves
staff | music: five lines | army: a general's officers | royalty: the palace servants
stage | theater: where actors stand | space: a section of a rocket | sports: a day of the Tour de France | insects: larva or pupa
stake | cards: a bet | money: a share in a business | trees: a sapling's support
stall | farms: a cow's compartment | cars: to cut out | theater: a seat near the front | houses: a shower's cubicle
stamp | mail: it's stuck in the corner | body: to bring a foot down hard | tools: a die for marking metal | books: a librarian's mark
stand | law: where a witness speaks | trees: a grove | music: it holds the score | sports: where the crowd sits | cards: to take no more, in blackjack | army: a last defense
star | space: a distant sun | theater: the biggest name | army: a general's badge | cooking: a Michelin award | sea_life: a creature with five arms | sports: the best player
station | space: a home in orbit | army: to post troops | electricity: where current is made | law: the police's base | farms: an Australian ranch | cars: a place to fill up | weather: where readings are taken
stay | dogs: "Don't move!" | law: a halt to a sentence | ships: a rope that holds the mast | clothes: a collar's stiffener
steal | law: to thieve | sports: to sneak a base | money: a great bargain | theater: to outshine all in a scene
steer | cars: to turn the wheel | farms: a young ox | ships: to take the helm
stem | trees: a leaf's stalk | music: a note's upright line | ships: the very front | body: the base of the brain
stick | trees: a fallen twig | dogs: a thing to fetch | sports: it hits the puck | cars: a manual gearshift | music: it hits the drum | cooking: a block of butter | cards: to take no more, in pontoon | insects: a twiggy master of disguise | computers: a USB drive
sting | insects: a wasp's weapon | law: a police trap | sea_life: a jellyfish's touch | music: the singer of the Police
stitch | clothes: one loop of thread | body: a runner's pain in the side | books: to sew the pages
stock | cooking: broth | money: shares | farms: the animals | cards: the undealt pile | army: a rifle's butt | trees: what a graft grows on | theater: a familiar kind of character
storm | weather: a tempest | army: to take by assault | space: an outburst from the Sun
story | books: a tale | houses: one floor
strain | cooking: to sieve | body: to pull a muscle | music: a snatch of melody | farms: a breed
strap | luggage: it goes over the shoulder | clothes: it holds up a sundress | music: it holds up a guitar
stream | rivers: a brook | computers: to watch online | weather: the jet that steers the rain | music: to listen online
strike | sports: all ten pins | weather: a hit by lightning | army: an attack from the air | theater: to take down the set | money: to mint a coin | law: to remove from the record | ships: to lower a flag
string | music: a violin has four | computers: a piece of text | mail: it ties a parcel | sports: part of a racket | cooking: a kind of bean
stroke | sports: a swimmer's style | dogs: to pet | cars: one move of a piston | body: a clot in the brain | ships: one pull of the oars | computers: one press of a key
stud | cards: a game dealt partly face up | farms: a breeding stallion | clothes: a small earring | houses: an upright in a wall | sports: a cleat | dogs: a pedigree sire
stump | trees: what's left after felling | sports: a third of a wicket | body: what's left of a limb
subject | royalty: one who's ruled | books: what it's about | mail: the line that says what's inside | music: a fugue's theme
suit | cards: hearts or clubs | clothes: jacket and trousers | law: a claim before a judge
suite | music: a set of dances | houses: matching furniture | computers: a bundle of programs | royalty: a retinue
sum | math: a total | money: an amount
sun | space: what the planets go round | weather: it shines on a fine day
swallow | birds: a migrant with a forked tail | body: to gulp down
swing | music: big-band jazz | sports: a golfer's motion | trees: a seat hung from a bough | money: a sharp move in prices
switch | electricity: it turns things on | trees: a thin, whippy twig | computers: a box that links a network
tab | computers: one page in a browser | money: a running bill | music: a guitarist's notation | books: a marker on a page's edge
table | houses: furniture to eat at | math: the seven times, for one | computers: rows in a database | sports: the league standings | books: the list of contents | cards: where the game is played | cooking: it's laid for dinner
tablet | computers: a flat touchscreen | body: a pill | books: a slab of clay to write on
tack | ships: to zigzag upwind | tools: a short nail | farms: saddles and bridles | clothes: a loose, temporary stitch
tackle | sports: to bring a player down | rivers: an angler's gear | ships: ropes and pulleys | tools: a block's partner
tag | luggage: a label on the handle | dogs: a disc on the collar | computers: a bit of HTML | sports: to touch a runner out | clothes: it shows the size | farms: it's clipped to a cow's ear | law: an offender's ankle bracelet | army: a recruit's identity disc | money: it shows the price
tail | dogs: it wags | space: a comet's trail | money: one side of a coin | law: to follow a suspect | birds: a peacock's pride | clothes: the back of a shirt | sea_life: a whale's flukes | math: the far end of a bell curve
tank | army: it has armor, tracks and a turret | cars: it holds the fuel | sea_life: an aquarium | clothes: a sleeveless top | houses: it holds the hot water | money: to fall sharply
tap | houses: a faucet | trees: to draw off sap | theater: a noisy style of dance | tools: it cuts a screw thread | law: to listen in on a phone | computers: to touch the screen
tape | tools: a measure that rolls up | music: a cassette | sports: the finish line | mail: it seals a parcel | computers: an old kind of backup
tender | money: a formal bid | cooking: easy to chew | ships: a small craft that serves a larger one | body: sore to the touch
term | math: one part of a sum | law: a stretch in prison | money: the length of a loan | books: an entry in a glossary
thread | clothes: it goes through a needle | tools: a screw's ridge | computers: a chain of replies | books: one strand of a plot | insects: what a silkworm spins
ticket | theater: it gets you in | cars: a parking fine | law: a summons for speeding | computers: a request for support | sports: a pass for the game
tie | clothes: it's knotted at the neck | sports: a draw | music: a curve that joins two notes | ships: to moor
tip | money: extra for the waiter | body: the end of a finger | law: a word to the police | sports: a hint on a horse | tools: a screwdriver's end
title | books: the name on the cover | royalty: Duke or Countess | sports: a championship | law: the right of ownership | houses: the deed | cars: the owner's papers
tongue | body: it tastes | clothes: the flap under the laces | dogs: it lolls out | tools: a groove's partner | music: a bell's clapper | cooking: a cold meat
tooth | body: a molar | tools: one point of a saw | cars: one cog of a gear | dogs: a fang
track | music: one cut on an album | sports: where runners race | dogs: to follow a scent | mail: to follow a parcel | army: a tank's tread | cars: a racing circuit | weather: a hurricane's path
train | clothes: what trails behind a bride | dogs: to teach to obey | sports: to get fit | royalty: a retinue | army: to aim a gun | trees: to grow along a wall
tree | trees: an oak or an elm | computers: folders within folders | royalty: a chart of ancestors | clothes: it keeps a shoe in shape | math: a graph with no loops
triangle | math: it has three sides | music: it goes ting
trick | cards: one from each player | dogs: shaking hands, for one | sports: a skateboard stunt | theater: a conjuror's feat
trunk | trees: the main stem | luggage: a big traveling chest | cars: the space at the back | body: the torso | electricity: a main line
tube | electricity: an old radio's valve | cars: a tire's inner part | mail: it protects a poster | rivers: a ring to float down on | body: the Eustachian passage
tune | music: a melody | cars: to adjust an engine
turkey | birds: it gobbles | theater: a flop | sports: three strikes in a row | cooking: a Thanksgiving roast | farms: it's fattened for December
turnover | cooking: a folded pastry | money: a year's sales | sports: losing the ball
uniform | army: what the troops wear | clothes: a school's outfit | math: equally likely everywhere | sports: a team's kit
valve | body: a flap in the heart | music: a trumpet has three | cars: where air goes into a tire | electricity: a vacuum tube
vault | money: a strongroom for gold | sports: to leap with a pole | houses: an arched ceiling
vein | body: it carries blood | trees: a line in a leaf | insects: a rib in a wing | cooking: a blue streak in cheese
vessel | ships: any craft | body: a tube for blood | cooking: a pot or a bowl
vet | dogs: their doctor | army: one who served long ago | farms: one who's called for a calving
vice | tools: a clamp on a bench | law: a police squad's concern | ships: a kind of admiral
virus | body: the cause of a cold | computers: a program that infects
volley | sports: a hit before the bounce | army: many shots at once
volume | books: one of a set | math: the space inside | music: loudness | money: how much is traded | computers: a disk | body: fullness of hair
wake | ships: the trail astern | computers: to come out of sleep | body: to stop sleeping
walk | dogs: the daily outing | sports: four balls, in baseball | law: to go free
wall | houses: it holds up the roof | sports: defenders at a free kick | body: the side of an artery
watch | ships: a turn on duty | clothes: it's worn on the wrist | weather: an early tornado alert | army: sentry duty | dogs: to keep guard
wave | weather: a spell of heat | ships: it breaks over the bow | royalty: a greeting from the balcony | math: a sine's curve | body: a curl in the hair | army: one surge of attackers | sports: it goes round the stadium | electricity: the shape of alternating current
web | computers: all of the sites | birds: the skin between a duck's toes | insects: a trap for flies
wedge | tools: it splits logs | sports: a club for sand | clothes: a solid heel | cooking: a thick slice of lemon
wheel | cars: it has a tire | ships: the helm | cooking: a whole cheese | birds: to circle in the air | tools: a potter's machine
whip | cooking: to beat cream | sports: a jockey's crop | trees: a slender seedling | law: one who musters votes
will | law: a last testament | theater: Shakespeare, to his friends | money: it says who inherits
wind | weather: moving air | music: flutes and oboes | rivers: to twist and turn | body: breath | ships: it fills the sails | electricity: it turns a turbine
window | houses: it lets in light | computers: an app's frame | mail: an envelope's clear panel | space: the time when a launch can go | cars: it rolls down | sports: the time for transfers
wing | birds: a feathered limb | theater: where actors wait to go on | houses: one side of a mansion | sports: a player on the flank | cars: a fender | insects: a fly has two | army: an air force unit | cooking: a Buffalo snack
wire | electricity: a copper strand | money: to send funds from afar | mail: a telegram | farms: it's barbed | law: a hidden microphone | sports: a horse race's finish
wood | trees: a large copse | sports: a golf club with a big head | tools: what a carpenter works
worm | computers: a program that spreads itself | birds: the early one's reward | rivers: an angler's bait | dogs: to dose for parasites | tools: a spiral gear | farms: it airs the soil
wrap | clothes: a shawl | cooking: a rolled sandwich | mail: to cover a parcel | computers: to flow onto the next line
yard | houses: the ground out back | ships: a spar across a mast | math: three feet | farms: where the hens scratch | sports: a unit of gain in football | law: London's police headquarters | clothes: a length of cloth
yarn | clothes: wool for knitting | books: a tall tale
yield | farms: the size of a harvest | money: a bond's return | cars: to give way | army: to surrender | cooking: how much a recipe makes
yoke | farms: it joins two oxen | clothes: a shirt's shoulder piece
zip | clothes: a toothed fastener | computers: to compress | mail: an American postcode | luggage: to close a duffel
