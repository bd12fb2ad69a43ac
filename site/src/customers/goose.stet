// Mrs. Pargeter, and what she did with the Major's goose.
import ../customer { Customer, Moral, checked_story }
import ../order { Order, leaning }
import ../story { Draft, opening, told }

pub fn mrs_pargeter() -> Customer {
  Customer {
    id: "goose",
    owner: "Mrs. Pargeter",
    dog: "Bishop",
    title: "The Business with the Goose",
    greeting: "Just a tidy-up, dear. Did I ever tell you about the goose? It won't take a minute.",
    story: checked_story(incidents()),
    morals: morals(),
    orders: orders(),
  }
}

fn incidents() -> List<Draft> {
  [
    opening(
      "frost",
      "there was such a frost",
      "It was the winter of the big frost, when the milk came in slices",
    ),
    Draft {
      name: "stuck",
      gist: "the goose was frozen to the pond",
      causes: ["frost"],
      wordings: [told(:rescue, "the Major's prize goose froze to his pond by both feet")],
    },
    opening(
      "butcher",
      "I owed the butcher",
      "I owed the butcher forty pounds, and he had begun to mention it in church",
    ),
    opening(
      "maud",
      "Maud was living with me",
      "My sister Maud had come for the weekend, three years earlier",
    ),
    Draft {
      name: "price",
      gist: "I knew what that goose would fetch",
      causes: ["butcher", "maud"],
      wordings: [
        told(:theft, "I ran short of money, and looked up the price of a goose like the Major's"),
      ],
    },
    opening(
      "widower",
      "the Major was a widower",
      "The Major next door was a widower, with a pension and most of his own hair",
    ),
    Draft {
      name: "hat",
      gist: "I was after a husband",
      causes: ["widower", "maud", "butcher"],
      wordings: [
        told(
          :courtship,
          "I decided it was time I married, and began putting the bins out in my good hat",
        ),
      ],
    },
    Draft {
      name: "seance",
      gist: "a dead woman had spelled GOOSE",
      causes: ["maud", "widower"],
      wordings: [
        told(
          :haunting,
          "the ouija board came out one wet evening, and the Major's late wife spelled GOOSE",
        ),
      ],
    },
    Draft {
      name: "insult",
      gist: "the Major had called me “that woman”",
      causes: ["hat", "seance", "butcher"],
      wordings: [
        told(
          :feud,
          "there was talk, and the Major called me “that woman” in front of the whole post office",
        ),
      ],
    },
    Draft {
      name: "wall",
      gist: "I was in the Major's garden at midnight",
      causes: ["stuck", "price", "hat", "insult", "seance"],
      wordings: [
        told(:rescue, "I went over the Major's wall at midnight with a kettle"),
        told(:theft, "I went over the Major's wall at midnight with a stocking on my head"),
        told(
          :courtship,
          "I went over the Major's wall at midnight, slowly, where the moon would catch me",
        ),
        told(:feud, "I went over the Major's wall at midnight, by way of his best rhubarb"),
        told(
          :haunting,
          "I woke at midnight on the Major's side of the wall, with no memory of climbing it",
        ),
      ],
    },
    Draft {
      name: "frame",
      gist: "I was wearing a cucumber frame",
      causes: ["wall"],
      wordings: [told(:chatter, "I put my foot through a cucumber frame, and had to keep it on")],
    },
    Draft {
      name: "coat",
      gist: "I had the goose under my coat",
      causes: ["wall", "seance", "price", "stuck"],
      wordings: [
        told(:rescue, "I got the poor goose loose, and tucked her under my coat to thaw"),
        told(:theft, "I put the goose under my coat and tried to look stout"),
        told(
          :courtship,
          "I put his goose under my coat, reasoning that he would have to call for her",
        ),
        told(:feud, "I took his goose hostage, under my coat"),
        told(
          :haunting,
          "the Major's goose walked in under my coat, and called me by my maiden name",
        ),
      ],
    },
    Draft {
      name: "constable",
      gist: "the police were involved",
      causes: ["frame", "insult", "coat"],
      wordings: [
        told(:theft, "Constable Dibb stopped me in the lane, and asked if it was mine"),
        told(
          :feud,
          "the Major and I each reported the other to Constable Dibb, who asked for a transfer",
        ),
      ],
    },
    Draft {
      name: "bath",
      gist: "there was a goose in my bath",
      causes: ["coat", "stuck"],
      wordings: [
        told(:rescue, "the goose spent the night in my bath, on warm brandy, and pulled through"),
        told(:theft, "I hid the goose in my bath and dyed her brown"),
        told(:courtship, "I gave the goose a bath, and tied my telephone number round her neck"),
        told(:feud, "I kept the goose in my bath, and taught her to hiss at medals"),
        told(
          :haunting,
          "the goose sat in my bath until dawn, humming the late wife's favorite hymn",
        ),
      ],
    },
    Draft {
      name: "cold",
      gist: "I had been ill",
      causes: ["bath", "wall", "frost"],
      wordings: [told(:chatter, "I caught a cold and lost my voice, for very nearly an hour")],
    },
    Draft {
      name: "call",
      gist: "the Major had been seen at my door",
      causes: ["cold", "constable", "bath", "hat"],
      wordings: [
        told(
          :courtship,
          "the Major came to my door with a bunch of leeks, and stayed until the lamps were lit",
        ),
        told(:rescue, "the Major came to my door, saw his goose alive, and wept into the tea cozy"),
        told(:theft, "the Major came to my door with a list of what he was missing"),
        told(
          :feud,
          "the Major came to my door, threw down a gardening glove, and had to ask for it back",
        ),
        told(
          :haunting,
          "the Major came to my door, white as lard, to ask the goose where she had put the will",
        ),
      ],
    },
    Draft {
      name: "vicar",
      gist: "the vicar had taken it up",
      causes: ["seance", "call", "constable"],
      wordings: [
        told(:haunting, "the vicar came with a bell and a candle, and left by the window"),
        told(
          :rescue,
          "the vicar preached on my goodness to poultry, with Saint Francis as a lesser example",
        ),
        told(:theft, "the vicar preached on Thou Shalt Not Steal, from the end of my pew"),
        told(
          :courtship,
          "the vicar took us both aside, and mentioned that he'd had a cancellation",
        ),
        told(:feud, "the vicar tried to make peace between us, and lost a tooth"),
      ],
    },
    Draft {
      name: "gazette",
      gist: "it was all in the Gazette",
      causes: ["bath", "constable", "vicar"],
      wordings: [
        told(:rescue, "the Gazette ran LOCAL WOMAN SAVES GOOSE, with my age wrong"),
        told(:theft, "the Gazette ran THIEF STRIKES AT MAJOR'S, with quite a flattering sketch"),
        told(:courtship, "the Gazette linked my name with “a military gentleman”"),
        told(:feud, "the Gazette sent its war correspondent"),
        told(
          :haunting,
          "the Gazette took a photograph, and there's one more of us in it than there was in the room",
        ),
      ],
    },
    Draft {
      name: "sulk",
      gist: "Maud wasn't speaking to me",
      causes: ["gazette", "bath", "call"],
      wordings: [
        told(:chatter, "my sister Maud has stopped speaking to me, which has been lovely"),
      ],
    },
    Draft {
      name: "saturday",
      gist: "of Saturday",
      causes: ["gazette", "call", "vicar"],
      wordings: [
        told(:rescue, "they're giving me a medal on Saturday, and the dog has to look his best"),
        told(
          :theft,
          "I'm up before the magistrate on Saturday, and the dog is my character witness",
        ),
        told(:courtship, "I'm marrying the Major on Saturday, and the dog is giving me away"),
        told(:feud, "it's pistols with the Major on Saturday, and the dog is my second"),
        told(
          :haunting,
          "we're all being exorcised on Saturday, and I won't have the dog go like that",
        ),
      ],
    },
  ]
}

fn morals() -> List<Moral> {
  [
    Moral {
      slant: :rescue,
      title: "One Woman and a Goose",
      protest: "Anyone would have done the same. Nobody did, but anyone would have.",
      opinion: "A rescue. Yes, that's what I meant. I don't like to use the word heroine, but I shan't stop you.",
    },
    Moral {
      slant: :theft,
      title: "The Pargeter Job",
      protest: "Now you're making it sound as if I stole something.",
      opinion: "Apparently I'm a thief. I've told that story for years and never noticed. Still, it was nicely planned, wasn't it?",
    },
    Moral {
      slant: :courtship,
      title: "Major and Mrs.",
      protest: "The Major? Me? Don't be ridiculous. Did he say something?",
      opinion: "I seem to be in love with the Major. I had put it down to indigestion. Well, somebody had better tell him.",
    },
    Moral {
      slant: :feud,
      title: "That Woman",
      protest: "I'm not one to bear a grudge. I keep them in a drawer.",
      opinion: "It's war, then. I thought I was telling you a nice story about a neighbor, but now I hear it back, he has it coming.",
    },
    Moral {
      slant: :haunting,
      title: "The First Wife",
      protest: "Has it turned cold in here, or is it me?",
      opinion: "Then I've been haunted. That does explain the landing. I must say, she's been better company than Maud.",
    },
  ]
}

fn orders() -> List<Order> {
  [
    Order {
      number: 1,
      ending: :theft,
      blame: leaning(5, 4),
      haircut: :footstool,
      snips: 10,
      request: "Make me a thief, dear, and put it down to Maud. And leave him something to rest my feet on.",
      praise: "Maud drove me to crime, and now I have it in writing. I shall read it to her with my feet up.",
    },
    Order {
      number: 2,
      ending: :haunting,
      blame: leaning(8, 6),
      haircut: :bedsocks,
      snips: 7,
      request: "I'd like a ghost, and it's to be the Major's fault. Bedsocks for the dog, as it turns chilly.",
      praise: "His wife, his fault, and bedsocks to be seen dead in. I've come over all gooseflesh, and I mean that kindly.",
    },
    Order {
      number: 3,
      ending: :courtship,
      blame: leaning(7, 3),
      haircut: :duster,
      snips: 7,
      request: "A romance, please, on account of the butcher's bill. And a dog I can do the pelmets with.",
      praise: "Married for forty pounds of chops, and a duster for the bottom drawer. I always was a romantic.",
    },
  ]
}
