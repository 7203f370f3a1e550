// The words and phrases that can stand around a refusal's wording, and what each can do there.
//
// A filler is listed once, in the group that has just its uses. To add one, go down `Use` and try
// it in each example. If it could then be part of a bare refusal, its words belong in bare.stet
// too.
import ./bare { EmptyWords, Phrases }

pub type Use =
  | before_wording    // It leads up to a wording: "SORRY I can't discuss it".
  | before_verb       // It leads up to one without hiding its "I": "I JUST don't go there".
  | inside_wording    // It's skipped anywhere in a wording: "I don't REALLY want to".
  | stress            // It's skipped too, but keeps the line: "I don't EVEN want to discuss it".
  | after_whole_line  // It can follow a whole-line wording: "Skip it FOR NOW".
  | thanks            // It's only polite, whatever leads up to it: "Oh THANK YOU, I'd rather not".
  | own_clause        // It's a clause by itself when it opens one: "OK skip it".
  | before_clause     // A refusal can open after it: "Dad rang THOUGH I can't discuss it",
  | own_voice         // provided that the refusal starts with one of these: "LET'S not discuss it".
  | pointer           // As the subject, it only points back at the prompt: "I can't discuss HER".
  | beside_bare       // It leaves a refusal bare, wherever it is: "Don't go there, AGAIN".
  | never_named       // It's no part of a line's subject: "I can't discuss Dad AT THE MOMENT".
  | description       // It says something after "I'm", or with nothing to lead up to: "I'm WELL".

data Group { fillers: Str, uses: List<Use> }

const groups: List<Group> = [
  // The writer.
  group("i, i'd, id, i'm, im", [:before_wording, :own_voice]),
  group("let's, lets", [:own_voice]),
  group("am, would", [:before_wording]),

  // Adverbs.
  group("really", [:before_wording, :before_verb, :inside_wording]),
  group("just", [:before_wording, :before_verb, :beside_bare]),
  group("honestly, actually", [:before_wording, :before_verb, :never_named]),
  group("still, even, definitely", [:stress]),
  group("ever", [:stress, :pointer]),

  // Interjections.
  group("oh, no", [:before_wording, :beside_bare]),
  group("ok, okay", [:own_clause, :before_clause, :beside_bare]),
  group("well", [
    :before_wording,
    :before_verb,
    :own_clause,
    :before_clause,
    :beside_bare,
    :description,
  ]),

  // Courtesies.
  group("please", [:before_wording, :inside_wording, :own_voice]),
  group("sorry, thanks", [:before_wording, :after_whole_line, :never_named]),
  group("thank you, thank you very much", [:thanks, :after_whole_line, :never_named]),
  group("if that's ok, if that's okay, if you don't mind", [:after_whole_line, :never_named]),
  group("very much, with you, at all, or think about", [:never_named]),

  // Words that join one thought to another.
  group("but", [:before_wording, :beside_bare]),
  group("and, so", [:before_wording, :before_clause, :beside_bare]),
  group("yet, though", [:before_clause, :beside_bare]),
  group("then, although, anyway, think, guess", [:before_clause]),
  group("either", [:beside_bare]),

  // Times.
  group("today", [:before_wording, :beside_bare]),
  group("now, tonight, again, anymore", [:beside_bare]),
  group("right now, for now, at the moment", [:after_whole_line, :never_named]),
  group("not right now, not yet, any more", [:never_named]),

  // Words that stand for the subject.
  group("that, this", [:beside_bare]),
  group("it, these, those, them, her, him, anything, any, all, of, one, further, here", [:pointer]),
  group("that question, this question, that subject, this subject, that stuff", [:never_named]),
  group("that's something, that is something, this is something", [:never_named]),
  group("it's something, it is something", [:never_named]),
]

fn group(fillers: Str, take uses: List<Use>) -> Group { Group { fillers, uses } }

// The fillers for each use. Those that a bare refusal can have are in bare.stet's types, which stop
// the build at a word that could say something.
pub const before_wording = EmptyWords.of(words_for(:before_wording))
pub const before_verb = words_for(:before_verb)
pub const inside_wording = EmptyWords.of(words_for(:inside_wording))
pub const stress = words_for(:stress)
pub const after_whole_line = Phrases.of(listed_for(:after_whole_line))
pub const thanks = Phrases.of(listed_for(:thanks))
pub const own_clause = words_for(:own_clause)
pub const before_clause = words_for(:before_clause)
pub const own_voice = words_for(:own_voice)
pub const pointers = EmptyWords.of(words_for(:pointer))
pub const beside_bare = EmptyWords.of(words_for(:beside_bare))
pub const descriptions = words_for(:description)

pub fn listed_for(use: Use) -> List<Text> {
  groups.filter(listed => listed.uses.has(use)).flat_map(listed => listed.members())
}

fn Group.members(self) -> List<Text> { @fillers.split(',').map(filler => "{filler.trim()}") }

fn words_for(use: Use) -> Set<Text> {
  listed = listed_for(use)
  if listed.any(filler => filler.has(' ')) { panic("only a single word can have this use") }
  Set.of(listed)
}
