// Small stories for the tests of the rules.
import ./story { Draft, Story, opening, told }

// The positions of the incidents in `cat_story`.
pub const storm = 0
pub const stuck = 1
pub const debt = 2
pub const ladder = 3
pub const splinter = 4
pub const basket = 5

pub fn cat_story() -> Story {
  Story([
    opening("storm", "it was stormy", "there was a storm"),
    Draft {
      name: "stuck",
      gist: "the cat was stuck",
      causes: ["storm"],
      wordings: [told(:rescue, "a cat got stuck")],
    },
    opening("debt", "I was in debt", "I owed money"),
    Draft {
      name: "ladder",
      gist: "I was up a ladder",
      causes: ["stuck", "debt"],
      wordings: [told(:theft, "I crept up a ladder"), told(:rescue, "I raced up a ladder")],
    },
    Draft {
      name: "splinter",
      gist: "I had a splinter",
      causes: ["ladder"],
      wordings: [told(:chatter, "I got a splinter")],
    },
    Draft {
      name: "basket",
      gist: "I had the cat",
      causes: ["ladder", "stuck"],
      wordings: [told(:rescue, "I saved the cat"), told(:theft, "I bagged the cat")],
    },
  ]) catch flaw {
    panic("the cat's story has a flaw")
  }
}

pub type Position = Int where 0 <= it < 12

// A story of any shape. Each list names an incident's causes, counting round the earlier ones.
pub fn tangled_story(shape: [List<Position>]) -> Story {
  var drafts = List<Draft>()
  for at, picks in shape {
    causes: List<Text> = if at == 0 { [] } else { picks.map(pick => "{pick % at}") }
    drafts.push(Draft {
      name: "{at}",
      gist: "it happened",
      causes,
      wordings: [told(:chatter, "it happened")],
    })
  }

  Story(drafts) catch flaw { panic("a tangled story has a flaw") }
}
