// The guide's questions. Each _ is a place for a quote, and a question has no quotation marks of
// its own, so whatever the writer sees inside them is theirs.
import ./vocabulary { Kind }

// How far out a question leads: to what was beside an image, to its past, or to the wider world.
pub type Reach = near | middle | far

// The wording has a place for each quote. It's all ASCII, so it has no “ or ” of its own.
pub spec fn suits(wording: [u8], quote_count: Int) -> Bool {
  wording.count_of('_') == quote_count and every byte in wording { byte < 128 }
}

pub const opening = "Write one sentence about your day."

// For an entry that begins where an earlier one remains open.
pub const reopening = "You left a circle open at _. Write one sentence from there."

pub fn outward(kind: Kind, reach: Reach) -> List<Text> {
  claim every wording in result { suits(wording, 1) }

  match (kind, reach) {
    (:thing, :near) => [
      "Stay with _. What else could you see from there?",
      "Start from _, and let your eye wander. Where does it land?",
      "What could you hear, or smell, around _?",
    ]
    (:thing, :middle) => [
      "Where have you met something like _ before?",
      "Who comes to mind with _, and what are they doing?",
      "Follow _ to another year. Where are you standing?",
    ]
    (:thing, :far) => [
      "Who else, a long way from you, knows about _?",
      "What will have become of _ in twenty years?",
      "What larger thing does _ belong to?",
    ]
    (:person, :near) => ["Picture _. What are their hands doing?", "What small object goes with _?"]
    (:person, :middle) => [
      "Where do you picture _ when you aren't there?",
      "What have you kept, or picked up, from _?",
    ]
    (:person, :far) => [
      "Imagine _ before you ever met. What's around them?",
      "What might _ be hoping for, and not saying?",
    ]
    (:name, :near) => ["What's the first thing you see when you say _?"]
    (:name, :middle | :far) => [
      "What's your earliest memory of _?",
      "What would you show a stranger, to explain _?",
    ]
    (:place, :near) => [
      "Stand at the edge of _. What's just beyond it?",
      "What's the smallest thing you remember about _?",
    ]
    (:place, :middle) => [
      "What other place is hiding inside _?",
      "Who belongs in _, and what are they doing?",
    ]
    (:place, :far) => ["What goes on in _ when nobody is there?", "What was there, long before _?"]
    (:sensation, :near) => ["Follow _ as far as it carries. What's there?"]
    (:sensation, :middle | :far) => [
      "Close your eyes on _. Where does it take you?",
      "Who else would recognize _, and from where?",
    ]
    (:feeling, :near) => [
      "You wrote _. What was in front of you just then?",
      "If _ were weather, what would be outside the window?",
    ]
    (:feeling, :middle | :far) => [
      "You wrote _. Where were you, another time that was true?",
      "You wrote _. Whose face have you seen that on?",
    ]
    (:time, :near) => ["Choose one minute out of _. What's in it?"]
    (:time, :middle | :far) => [
      "You wrote _. What was going on elsewhere, just then?",
      "What would _ have held, when you were small?",
    ]
    (:action, :near) => [
      "You wrote _. What was around you at that moment?",
      "You wrote _. What came just before?",
    ]
    (:action, :middle | :far) => [
      "You wrote _. What older story does that belong to?",
      "You wrote _. Who else does that touch?",
    ]
  }
}

// For a line that has nothing to quote.
pub const open_outward: List<Text> = [
  "Look up. What's the first thing your eye rests on?",
  "What's one sound that you heard today?",
  "Name a place you passed today. What was going on there?",
  "What have your hands held since you woke?",
  "What's the sky doing?",
]

// For the turning point itself, or an image after which nothing can be quoted.
pub const returning_alone: List<Text> = [
  "Stay a moment with _. What's on the other side of it?",
  "Turn _ over. What haven't you said about it?",
  "Look once more at _. What do you notice only now?",
]

// The first quote is the earlier image. The second has appeared since, and is of this kind.
pub fn returning(later: Kind) -> List<Text> {
  claim every wording in result { suits(wording, 2) }

  match later {
    :thing | :name => [
      "Come back to _, bringing _ with you. What looks different?",
      "Here is _ again. Set _ beside it. What do they share?",
      "You wrote _ before you'd thought of _. What would you add now?",
    ]
    :person => [
      "Come back to _, with _ beside you. What do they notice?",
      "Here is _ again. What would you tell _ about it?",
    ]
    :place => [
      "Here is _ again. How does it look from _?",
      "Carry _ into _. What happens to it there?",
    ]
    :sensation => [
      "Come back to _, with _ still in the air. What has shifted?",
      "Here is _ again. Let _ reach it. What's there now?",
    ]
    :feeling => [
      "Here is _ again. You've since written _. Where was that hiding?",
      "Come back to _, now that you've said _. What does it need?",
    ]
    :time => [
      "Here is _ again. How does it look from _?",
      "Come back to _, by way of _. What has lasted?",
    ]
    :action => [
      "Come back to _. You've since written _. What does that change?",
      "Here is _ again, and after it came _. What joins them?",
    ]
  }
}

// For an image whose words came up again in a later one.
pub const returning_echo: List<Text> = [
  "You wrote _, and later _. What changed between the two?",
  "First _, and then _. What keeps drawing you there?",
]

// For the first line, and the furthest image that it led to.
pub const closing: List<Text> = [
  "You began with _, and went as far as _. How would you say your first sentence now?",
  "One last stroke. Here is _, after _. What's true of today now?",
  "You're back at _, by way of _. What's the sentence that closes the day?",
]

// For a line that has nothing to quote. These don't point at that line, only at a later image.
pub const returning_freely: List<Text> = [
  "This step is a free one. What would you carry home from _?",
  "Walk on a little with _. What comes into view?",
]

pub const open_returning: List<Text> = [
  "This step is a free one. What's here with you now?",
  "What would you like to keep?",
  "Write any few words that you'd be glad to find again.",
]

// For when every other choice was passed, or has a declined word. These name nothing at all.
pub fn last_resort(quote_count: Size) -> Str {
  claim suits(result, min(quote_count, 2))

  match quote_count {
    0 => "What else is there?"
    1 => "_. And what else?"
    else => "_, and then _. What now?"
  }
}
