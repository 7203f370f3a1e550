// What the guide knows about particular words: the kind of thing they name, and how ordinary they
// are.
import ./grammar { set_of }
import ./words

pub type Kind = person | name | place | sensation | feeling | time | action | thing

const people = set_of("""
  aunt baby boss boy boyfriend brother child children colleague cousin dad daughter doctor driver ex
  family father fiance fiancee friend girl girlfriend grandad grandfather grandma grandmother
  grandpa granny husband kid landlord man manager mom mother mum neighbor neighbour nephew niece
  nurse parent partner people sister son stepdad stepfather stepmother stepmum stranger student
  teacher therapist uncle wife woman
  """)

const people_stems = Set.of(people.keys().flat_map(person => words.stems(person)))

// This goes by stems, as a pass does, so it knows "gran" and "mother-in-law" too.
pub fn may_be_person(plain: Str) -> Bool { words.stems(plain).any(stem => people_stems.has(stem)) }

const places = set_of("""
  alley attic basement bathroom beach bedroom bridge cafe café canal church city classroom corridor
  field forest garage garden hall hallway harbor harbour hill home hospital house kitchen lake
  library market office orchard park pier platform pond porch river road room school sea shop station
  store street town village wood yard
  """)

const sensations = set_of("""
  bell birdsong chill cold echo flavor flavour glow heat hiss hum laugh laughter light music noise
  rattle scent silence smell song sound sunlight taste thunder tune voice warmth whistle
  """)

const feelings = set_of("""
  afraid anger angry anxiety anxious ashamed calm delight dread embarrassed envy excited exhausted
  fear frightened glad grateful grief guilt guilty happy homesick hope joy loneliness lonely nervous
  numb panic peace pride proud regret relief relieved restless sad sadness scared shame sorrow tired
  worried worry
  """)

const times = set_of("""
  afternoon autumn dawn day dusk evening hour midnight minute moment month morning night noon spring
  summer time week weekend winter year monday tuesday wednesday thursday friday saturday sunday
  january february march april june july august september october november december
  """)

// Words that turn up in anybody's day, and so say little about this one.
const ordinary = set_of("""
  able bad bed best better big bit breakfast busy call car coffee couple different dinner door early
  easy email end fact fine first five food four front full good great half hand hard head home house
  idea job kind last late life little long lot love lunch meeting name new next nice normal old
  other own part people phone place point pretty problem real rest right room same school second
  short side small sort start stuff sure table tea ten thing three top true two usual way whole
  word work world wrong young
  """)

fn is_in(list: Set<Text>, plain: Str) -> Bool {
  list.has(plain) or list.has(plain.trim_suffix("s"))
}

pub fn kind_of(plain: Str) -> Kind? {
  if is_in(people, plain) { return :person }
  if is_in(places, plain) { return :place }
  if is_in(sensations, plain) { return :sensation }
  if is_in(feelings, plain) { return :feeling }
  if is_in(times, plain) { :time } else { none }
}

// Says how much a noun or an adjective sets a line apart. A word that the guide has never heard of
// is likely to be the writer's own.
pub fn rarity(plain: Str) -> Int {
  if is_in(ordinary, plain) or is_in(times, plain) or plain.bytes.any(byte => byte.is_digit()) {
    return 1
  }

  if plain.char_count() >= 7 or kind_of(plain) is some(:person | :sensation | :feeling) {
    5
  } else {
    4
  }
}
