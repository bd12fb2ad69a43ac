// A customer: her dog, her anecdote, and what she thinks of each point that it could come to.
import ./order { Order }
import ./prose { Prose }
import ./slant { Slant }
import ./story { Draft, Story }
import ./trim { Trim }

// Every poodle has this many tufts. The last is its tail, which holds the punchline.
pub const tuft_count = 20
pub const tail = tuft_count - 1

pub data Moral {
  slant: Slant,
  title: Prose,
  // What she says on the table, while the tale has this point.
  protest: Prose,
  // What she says once it's finished.
  opinion: Prose,
}

pub data Customer {
  key id: Literal,
  owner: Prose,
  dog: Prose,
  title: Prose,
  greeting: Prose,
  story: Story where it.size() == tuft_count,
  morals: List<Moral>,
  orders: List<Order>,
}

// Small talk has no moral.
pub fn Customer.moral(self, slant: Slant) -> Moral? { @morals.first_where(it => it.slant == slant) }

// What she says while the dog is on the table.
pub fn Customer.remark(self, trim: Trim, point: Slant) -> Prose {
  if trim.cuts.is_empty() { return @greeting }
  if trim.remaining().is_empty() { return "I was going to say something." }
  @moral(point)?.protest else "Now, where was I? I'm sure this was leading up to something."
}

// The stories are written in the source, so a flaw in one is a bug, which any test will find.
pub fn checked_story(drafts: [Draft]) -> Story {
  Story(drafts) catch flaw {
    match flaw {
      :repeated_name(name) => panic("two incidents are named {name}")
      :cause_not_earlier(name) => panic("{name} doesn't come before what it causes")
    }
  }
}
