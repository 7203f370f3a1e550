// Guesses the part that each word plays in an English sentence, from word lists and its neighbors.
import ./words { Word }

pub type Role =
  | determiner  // the, my
  | subject     // I, they
  | modal       // could, didn't
  | preposition
  | adverb
  | other_small  // Any other word that names nothing, such as "and" or "something".
  | verb
  | naming  // A noun or an adjective. Images are made of these.

pub fn set_of(list: Str) -> Set<Text> { Set.of(list.words().map(word => "{word}")) }

const determiners = set_of("""
  a an the my your his her our their its another every each no some any those these
  """)

const subjects = set_of("i we you he she they who nobody everyone someone somebody i'd i'll we'll")

const modals = set_of("""
  can could will would shall should may might must cannot can't couldn't won't wouldn't shouldn't
  don't didn't doesn't dont didnt cant she'd he'd we'd they'd you'd she'll he'll they'll you'll
  """)

const prepositions = set_of("""
  about above across after against along among around at before behind below beneath beside between
  beyond by despite during for from in inside into like near of off on onto outside over past
  through toward towards under until upon with within without
  """)

const adverbs = set_of("""
  again ago ahead almost alone already also always anymore anyway anywhere apart away back down
  else enough even ever everywhere far here instead just later maybe much never not now often once
  out perhaps quite rather so somehow sometimes somewhere soon still then there today together
  tomorrow tonight too twice up very well yesterday yet forever less downstairs upstairs
  """)

const small_words = set_of("""
  all although am and anyone anything are aren't as be because been being both but did do does
  either everything few had hadn't has hasn't have haven't having he's herself him himself how i'm
  i've im if is isn't it it's itself least let's many me mine more most myself neither none
  nor nothing oh ok okay one ones or others ours ourselves she's since something such than that
  that's them themselves there's they're they've this though to unless us was wasn't we're we've
  were weren't what what's whatever when whenever where whether which while whom whose why yes
  you're you've yours yourself
  """)

// Verbs that are seldom anything else, and past tenses that don't end in -ed.
const verbs = set_of("""
  arrive ask ate became become began begin begun believe bent bit blew bought bring broke broken
  brought built burnt buy came carry caught choose chose come cry cut died done drank drew driven
  drove dug eat eaten fed feel fell felt find flew forgave forget forgive forgot forgotten fought
  found froze gave get give given go goes gone got gotten grew grow grown guess happen hate hear
  heard held hid hit hold hung hurt keep kept knew know known laid lay learn learnt leave led left
  lent let listen lit live look lose lost made make mean meant meet met miss need notice paid put
  ran rang read realise realize remember remind rode said sang sank sat saw say see seem seen sell
  send sent set shone shook shut sit slept slid smelt sold speak spent spilt split spoke stand stay
  stole stood struck stuck suppose swam swept take taken taught tell think thought threw thrown
  told took tore try understand understood used wait wake want wear went wept wish woke woken won
  wonder wore worn write written wrote
  """)

// Nouns and adjectives whose endings make them look like verbs or adverbs.
const lookalikes = set_of("""
  morning evening ceiling wedding building meeting spring string pudding sibling darling stocking
  lightning clothing dumpling seedling starling duckling hundred sacred naked family belly jelly
  lily holly butterfly dragonfly firefly lonely lovely ugly silly chilly curly woolly elderly
  assembly tired scared ashamed worried relieved exhausted frightened excited embarrassed
  """)

// Returns the role of a word that has the same one wherever it stands.
pub fn fixed_role(plain: Str) -> Role? {
  if determiners.has(plain) { return :determiner }
  if subjects.has(plain) { return :subject }
  if modals.has(plain) { return :modal }
  if prepositions.has(plain) { return :preposition }
  if adverbs.has(plain) { return :adverb }
  if small_words.has(plain) { :other_small } else { none }
}

// Tests for a word that can't be a subject of conversation, such as "the" or "because". Will
// and May can be.
pub fn is_small(plain: Str) -> Bool {
  fixed_role(plain) is not none and not ["will", "may"].has(plain)
}

pub const days = ["today", "tonight", "tomorrow", "yesterday"]

pub fn is_day(plain: Str) -> Bool { days.has(plain) }

pub fn is_sometimes_noun(plain: Str) -> Bool {
  ["back", "past", "will", "can", "well", "inside"].has(plain)
}

const links = set_of("""
  am is are was were been i'm it's he's she's we're they're feel feels felt seem seems seemed look
  looks looked
  """)

// Tests for a verb that joins a subject to its description, as in "work was slow".
pub fn is_link(plain: Str) -> Bool { links.has(plain) }

pub fn is_name(word: Word) -> Bool { word.is_capitalized and word.is_joined }

fn has_ending(plain: Str, ending: Str) -> Bool {
  plain.ends_with(ending) and plain.size > ending.size + 2 and not lookalikes.has(plain)
}

pub fn is_known_verb(plain: Str) -> Bool { verbs.has(plain) }

fn looks_like_verb(plain: Str) -> Bool {
  verbs.has(plain)
    or verbs.has(plain.trim_suffix("s"))
    or has_ending(plain, "ing")
    or (has_ending(plain, "ed") and not plain.ends_with("eed"))
}

fn could_name(word: Word) -> Bool {
  not is_small(word.plain) and not looks_like_verb(word.plain) and not has_ending(word.plain, "ly")
}

// Returns a role for each word of a line.
pub fn roles(line: [Word]) -> List<Role> {
  var found = List<Role>(), before: Role? = none
  for at, word in line {
    if not word.is_joined { before = none }
    previous = if word.is_joined { line[at - 1].plain[..] } else { "" }
    next = line.get(at + 1)
    role =
      role_of(word, before, previous, next is some(after) and after.is_joined and could_name(after))
    found.push(role)

    // In "I never cook", the word that tells us what "cook" is comes before the adverb.
    if role is not :adverb or before is not some(:subject | :modal) { before = role }
  }

  found
}

fn role_of(word: Word, before: Role?, previous: Str, precedes_noun: Bool) -> Role {
  plain = word.plain[..]
  follows_owner = (before is some(:determiner) and previous != "her")
    or (before is some(:naming) and previous.ends_with("'s"))
  if fixed_role(plain) is some(role) {
    return if follows_owner and is_sometimes_noun(plain) { :naming } else { role }
  }

  if follows_owner or is_name(word) { return :naming }
  if has_ending(plain, "ly") { return :adverb }
  if before is some(:subject | :modal) and previous != "you" { return :verb }
  if previous == "it" and plain.ends_with("s") { return :verb }
  if not looks_like_verb(plain) { return :naming }

  // In "of burnt toast", "burnt" describes the toast.
  if before is some(:preposition) and precedes_noun { :naming } else { :verb }
}

// Tests for a word that could name a subject where it stands, which "the" and its like can't.
pub fn is_meaningful(plain: Str, role: Role) -> Bool { role is :naming or not is_small(plain) }
