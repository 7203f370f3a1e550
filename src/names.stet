// Finds the names that are spelled like small words, as in "the US", "IT" and "my friend An".
import unicode
import ./grammar { set_of }
import ./words { Word }

// Returns each of them as it's spelled in the line. `split` is the line's words.
pub fn in_line(line: Str, split: [Word]) -> List<Text> {
  has_no_case = is_shouted(line)
  var found = List<Text>()
  for at, word in split {
    if could_be_name(word)
        and (follows_article(split, at)
          or if has_no_case { acronyms.has(word.plain) } else { has_capital(line, split, at) }) {
      found.push(spelling(line, word))
    }
  }

  found + dotted_initials(line, split)
}

// Returns the plain form of each other word that stands out by being all in capitals, as "AJ" does.
pub fn in_capitals(line: Str, split: [Word]) -> List<Text> {
  if is_shouted(line) { return [] }
  split
    .filter(word => {
      spelled = spelling(line, word)
      spelled == unicode.upper(spelled)
        and spelled != unicode.lower(spelled)
        and not grammar.is_small(word.plain)
    })
    .map(word => word.plain)
}

// Returns "US" for "U.S." and "AA" for "A.A.", which are two words to the rest of the guide.
fn dotted_initials(line: Str, split: [Word]) -> List<Text> {
  var runs = List<Text>(), run_end: Size? = none
  for word in split {
    if word.end != word.start + 1 { continue }
    if not (run_end is some(end) and line[end..word.start] == ".") { runs.push("") }
    runs[runs.size - 1].add(line[word.start..word.end])
    run_end = word.end
  }

  runs.filter(run => run.size > 1)
}

// Returns those in a subject that's being declined. That's a list and not a sentence, so a word can
// be a name just by standing alone, as in "/pass An" or "/pass back".
pub fn in_subject(subject: Str, split: [Word]) -> List<Text> {
  var found = in_line(subject, split)
  for at, word in split {
    is_whole_subject = split.size == 1 and word.plain != "it"
    is_listed = subject[word.start] is 'A'..='Z' and ends_item(split, at)
    if could_be_name(word) and (is_whole_subject or is_listed or names_a_day(split, at)) {
      found.push(spelling(subject, word))
    }
  }

  found
}

// Tells "today or Mum" and "yesterday was bad" from "Mum today", where the day only says when.
fn names_a_day(split: [Word], at: Size) -> Bool {
  if not grammar.is_day(split[at].plain) { return false }
  if split[at].is_joined and not ["about", "of", "and", "or"].has(split[at - 1].plain) {
    return false
  }

  ends_item(split, at) or grammar.is_link(split[at + 1].plain)
}

// Returns the small words that have a capital for any reason, even to open a sentence. One that's
// spelled just like a declined name may be that name.
pub fn lookalikes_in(line: Str, split: [Word]) -> List<Text> {
  split
    .filter(word => line[word.start] is 'A'..='Z' and could_be_name(word))
    .map(word => spelling(line, word))
}

// Tests for a line in which every word has a capital, so that a name doesn't stand out.
pub fn is_shouted(line: Str) -> Bool { not line.words().any(word => word[0] is 'a'..='z') }

// To take one of these for a name would silence lines about anything at all.
const never_names = set_of("i i'd i'll i'm i've im a the my our your his their that this and")

// In a line that has capitals throughout, only these are taken for names without an article.
const acronyms = set_of("us it who me")

const articles = set_of("a an the my our your their")

// These can follow an article without being a name, as an adverb can.
const amounts = set_of("few least many more most one ones others")

fn could_be_name(word: Word) -> Bool {
  plain = word.plain.trim_suffix("'s")
  grammar.is_small(plain) and not never_names.has(plain)
}

fn spelling(line: Str, word: Word) -> Text {
  spelled = words.with_straight_apostrophes(line[word.start..word.end])
  spelled.trim_suffix("'s").trim_suffix("'S")
}

pub fn follows_article(split: [Word], at: Size) -> Bool {
  word = split[at]
  word.is_joined
    and articles.has(split[at - 1].plain)
    and not amounts.has(word.plain)
    and grammar.fixed_role(word.plain) is not some(:adverb)
}

// Tests for a capital that isn't there just to open a sentence, or for stress.
fn has_capital(line: Str, split: [Word], at: Size) -> Bool {
  word = split[at]
  if line[word.start] is not 'A'..='Z' { return false }
  if line.get(word.start + 1) is some('A'..='Z') { return not is_stressed(split, at) }
  opens_sentence =
    at == 0 or (not word.is_joined and ends_sentence(line[split[at - 1].end..word.start]))
  not opens_sentence
    or is_owner(word)
    or (word.plain == "an" and not can_follow_an(split.get(at + 1)))
}

// "An's" is one, and "It's" isn't.
fn is_owner(word: Word) -> Bool { not grammar.is_small(word.plain) }

// Tells the article in "An hour" from the person in "An rang".
fn can_follow_an(next: read Word?) -> Bool {
  next is some(word)
    and "aeiouh".has(word.plain[0])
    and not grammar.is_small(word.plain)
    and not grammar.is_known_verb(word.plain)
}

fn ends_sentence(gap: Str) -> Bool { [".", "!", "?", "…"].any(mark => gap.contains(mark)) }

// Tests for a word such as NEVER or OK, unless it stands where a name would, as in "about NOW".
fn is_stressed(split: [Word], at: Size) -> Bool {
  word = split[at]
  if word.is_joined and grammar.fixed_role(split[at - 1].plain) is some(:preposition) {
    return false
  }

  grammar.fixed_role(word.plain) is some(:adverb | :modal) or ["ok", "okay", "no"].has(word.plain)
}

// Tests for a word that doesn't lead into the next, as "An" does in "An argument".
fn ends_item(split: [Word], at: Size) -> Bool {
  next = split.get(at + 1) else return true
  is_owner(split[at]) or not next.is_joined or ["and", "or"].has(next.plain)
}
