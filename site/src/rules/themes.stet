// The countries that a kingdom can land in. Each has a subject, which is the player's clue, and the
// words on that subject from which its landscapes are built.
import ./words { is_word }

pub type Climate = meadow | shore | forest | desert | snow | night

pub table Theme | title: Str             | subject: Str               | climate: Climate {
  farm          | "Clover Downs"         | "farm animals"             | :meadow
  orchard       | "Windfall Vale"        | "fruit"                    | :meadow
  sea           | "The Glittering Coast" | "sea creatures"            | :shore
  trees         | "The Elderwood"        | "trees"                    | :forest
  colors        | "The Painted Desert"   | "colors"                   | :desert
  weather       | "Thunder Pass"         | "weather"                  | :snow
  birds         | "Heron Marsh"          | "birds"                    | :shore
  music         | "Echo Canyon"          | "musical instruments"      | :desert
  sky           | "Stargazers' Heath"    | "the night sky"            | :night
  clothes       | "Woolpack Fells"       | "things to wear"           | :snow
  beasts        | "The Howling Wilds"    | "wild animals"             | :forest
  castle        | "The Old Homeland"     | "castles and their people" | :night
  flowers       | "Petal Lea"            | "flowers"                  | :meadow
  bakery        | "Miller's Reach"       | "baking"                   | :meadow
  ships         | "Mariners' Rest"       | "boats and sailing"        | :shore
  gems          | "Prospectors' Gulch"   | "gems and metals"          | :desert
  body          | "The Sleeping Giant"   | "parts of the body"        | :snow
  tools         | "Tinkers' Hollow"      | "tools"                    | :forest
  magic         | "Witchlight Moor"      | "magic and monsters"       | :night
  greens        | "Harvest Terraces"     | "vegetables"               | :meadow
}

// A word must be long enough to cut in three. Even the lowest landing needs a word for each leg.
pub const shortest_word = 4
const short_word = 5
const fewest_short_words = 6

type Vocabulary { words: List<Text> }
  claim are_usable(@words)

fn are_usable(words: [Text]) -> Bool {
  words.all(word => is_word(word) and word.size >= shortest_word)
    and words.count(word => word.size <= short_word) >= fewest_short_words
}

// This is worked out as the page is built, so a theme that could spoil a landscape stops the build.
const vocabularies = Theme.all.map(theme => vocabulary(theme))

fn vocabulary(theme: Theme) -> Vocabulary {
  words = word_lines(theme).words().list().map(word => word.upper_ascii())
  if not are_usable(words) { panic("a theme needs built-in words, and enough short ones") }
  Vocabulary { words }
}

pub fn Theme.words(self) -> List<Text> {
  claim are_usable(result)
  claim never panics

  vocabularies[Int(self)].list()
}

fn Vocabulary.list(self) -> List<Text> {
  claim are_usable(result)

  @words
}

fn word_lines(theme: Theme) -> Str {
  match theme {
    :farm => """
      goat lamb calf pony duck mule bull foal mare horse sheep goose chick llama donkey turkey
      piglet rabbit cattle chicken rooster
      """
    :orchard => """
      pear plum lime date kiwi apple peach grape lemon melon mango berry olive cherry orange
      banana papaya quince apricot coconut
      """
    :sea => """
      crab clam seal tuna squid whale shark coral prawn trout oyster salmon shrimp turtle
      urchin walrus mussel dolphin lobster octopus herring
      """
    :trees => """
      pine palm teak birch cedar maple beech aspen alder hazel holly larch willow spruce
      poplar walnut laurel cypress juniper redwood hickory
      """
    :colors => """
      blue pink gold teal gray green amber brown ivory beige black white yellow purple violet
      indigo orange maroon silver crimson scarlet magenta
      """
    :weather => """
      rain snow hail wind mist gale gust storm cloud frost sleet sunny flood breeze shower
      squall flurry thunder drizzle tornado rainbow
      """
    :birds => """
      crow dove swan wren hawk lark gull heron robin eagle raven finch stork crane falcon
      parrot pigeon magpie puffin sparrow pelican swallow
      """
    :music => """
      harp drum horn lute oboe tuba gong flute piano cello banjo organ bugle violin guitar
      fiddle cymbal trumpet bassoon ukulele
      """
    :sky => """
      star moon dusk nova comet orbit lunar space planet meteor galaxy nebula aurora crater
      rocket cosmos zodiac eclipse
      """
    :clothes => """
      coat boot sock vest belt gown cape scarf glove shirt dress cloak skirt jacket mitten
      bonnet sandal blouse sweater slipper uniform
      """
    :beasts => """
      wolf bear lion deer lynx boar hare tiger otter moose zebra bison panda badger beaver
      jaguar monkey weasel leopard panther gorilla
      """
    :castle => """
      king moat keep gate duke lord queen crown tower sword guard lance knight throne turret
      prince shield banner jester palace dungeon rampart
      """
    :flowers => """
      rose lily iris daisy tulip poppy lilac pansy lotus peony aster violet orchid crocus
      dahlia clover jasmine begonia thistle
      """
    :bakery => """
      cake loaf oven tart roll bread flour dough yeast crust scone sugar butter muffin pastry
      cookie waffle biscuit pretzel brownie
      """
    :ships => """
      mast sail deck hull keel raft helm canoe yacht ferry cargo barge kayak anchor rudder
      harbor sailor paddle captain compass galleon
      """
    :gems => """
      ruby opal jade gold iron zinc onyx pearl topaz steel brass agate silver copper bronze
      garnet quartz nickel diamond emerald crystal
      """
    :body => """
      hand foot knee nose chin neck shin heart elbow ankle thumb wrist spine cheek finger
      tongue throat muscle stomach eyebrow knuckle
      """
    :tools => """
      rake file nail spade drill anvil clamp knife ruler brush tongs hammer chisel wrench
      pliers shovel mallet ladder trowel hatchet crowbar
      """
    :magic => """
      wand ogre rune spell witch troll ghost charm fairy giant curse wizard dragon goblin
      potion amulet sprite unicorn phoenix vampire mermaid
      """
    :greens => """
      bean leek kale corn beet okra onion chard cress carrot potato turnip radish celery
      garlic pepper squash cabbage lettuce spinach pumpkin parsnip
      """
  }
}
