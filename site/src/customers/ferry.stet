// Mrs. Kowalski, and how the night ferry came to miss Ostend.
import ../customer { Customer, Moral, checked_story }
import ../order { Order, leaning }
import ../story { Draft, opening, told }

pub fn mrs_kowalski() -> Customer {
  Customer {
    id: "ferry",
    owner: "Mrs. Kowalski",
    dog: "Bosun",
    title: "The Night Ferry to Ostend",
    greeting: "He's not been done since Norway. Didn't I tell you about Norway? Get comfortable.",
    story: checked_story(incidents()),
    morals: morals(),
    orders: orders(),
  }
}

fn incidents() -> List<Draft> {
  [
    opening(
      "raffle",
      "I had won the raffle",
      "I had won a trip to Ostend in a raffle, second prize being two trips",
    ),
    Draft {
      name: "sunhat",
      gist: "I was determined to enjoy myself",
      causes: ["raffle"],
      wordings: [
        told(
          :holiday,
          "I boarded the night ferry in a sun hat, in February, determined to enjoy myself",
        ),
      ],
    },
    opening(
      "harold",
      "Harold had taken up the bagpipes",
      "My Harold had just retired, and taken up the bagpipes",
    ),
    opening(
      "carnation",
      "I was wearing a green carnation",
      "I was wearing a green carnation that week, to cover some soup",
    ),
    Draft {
      name: "note",
      gist: "I had run away to sea",
      causes: ["harold", "raffle"],
      wordings: [
        told(:escape, "I left a note under the cruet, and ran away to sea on the night ferry"),
      ],
    },
    opening("duty", "of the duty on cheese", "The duty on cheese had gone up to something wicked"),
    Draft {
      name: "film",
      gist: "I had the microfilm",
      causes: ["carnation", "raffle"],
      wordings: [
        told(
          :espionage,
          "a man on the night ferry took me for a colleague, and slipped me a microfilm in a bun",
        ),
      ],
    },
    Draft {
      name: "cheese",
      gist: "I had eleven Edams about my person",
      causes: ["duty", "harold"],
      wordings: [
        told(
          :smuggling,
          "I thought I'd put a bit by, and caught the night ferry with eleven Edams about my person",
        ),
      ],
    },
    Draft {
      name: "sandwiches",
      gist: "the crew looked to me",
      causes: ["sunhat", "duty", "note"],
      wordings: [
        told(
          :mutiny,
          "I had words about the ferry's sandwiches, and found the crew had been waiting for a leader",
        ),
      ],
    },
    Draft {
      name: "bridge",
      gist: "I was up on the bridge",
      causes: ["sunhat", "note", "cheese", "film", "sandwiches"],
      wordings: [
        told(:holiday, "I went looking for the bingo, and came out on the captain's bridge"),
        told(:escape, "I climbed to the captain's bridge, as being the farthest point from home"),
        told(
          :smuggling,
          "I slipped up to the captain's bridge, where it was cool, before anything melted",
        ),
        told(:espionage, "I made my way to the captain's bridge, disguised as a lifebelt"),
        told(:mutiny, "I marched on the bridge at the head of six stewards and a cook"),
      ],
    },
    Draft {
      name: "foghorn",
      gist: "the foghorn was stuck on",
      causes: ["bridge"],
      wordings: [
        told(
          :chatter,
          "I hung my handbag on the foghorn lever, and it was an hour before anyone traced it",
        ),
      ],
    },
    Draft {
      name: "captain",
      gist: "the captain was out of the way",
      causes: ["bridge", "sandwiches", "film"],
      wordings: [
        told(
          :holiday,
          "I showed the captain my snaps of other holidays, until he went to lie down",
        ),
        told(:escape, "I told the captain about my marriage, until he went to lie down"),
        told(:smuggling, "I bought off the captain with one Edam, and he took it to his cabin"),
        told(
          :espionage,
          "I put something in the captain's cocoa, and folded him under the chart table",
        ),
        told(:mutiny, "we set the captain adrift in a lifeboat, with the sandwiches"),
      ],
    },
    Draft {
      name: "followed",
      gist: "we were being followed",
      causes: ["foghorn", "cheese", "film"],
      wordings: [
        told(:espionage, "a submarine came up behind us, and asked for me by name"),
        told(:smuggling, "a customs launch picked up our trail, from downwind"),
      ],
    },
    Draft {
      name: "wheel",
      gist: "I had the wheel",
      causes: ["captain", "bridge"],
      wordings: [
        told(:holiday, "I had a little go at the wheel, and made for some pretty lights"),
        told(
          :escape,
          "I took the wheel, and for once in forty years nobody said I'd missed the turning",
        ),
        told(:smuggling, "I took the wheel and put out all the lamps"),
        told(:espionage, "I took the wheel, and steered for a spot marked inside my glove"),
        told(:mutiny, "I took the wheel, and ran up a black cardigan"),
      ],
    },
    Draft {
      name: "rotarians",
      gist: "the Rotarians were ill",
      causes: ["wheel", "foghorn"],
      wordings: [told(:chatter, "a party of Rotarians was taken ill, in order of seniority")],
    },
    Draft {
      name: "radio",
      gist: "I had been heard on the radio",
      causes: ["followed", "note", "sandwiches"],
      wordings: [
        told(
          :espionage,
          "I got on the ship's radio, and told London that the herring flies at dawn",
        ),
        told(:smuggling, "I got on the ship's radio, and told my buyer to have the crackers ready"),
        told(
          :escape,
          "I got on the ship's radio, and told my Harold that his dinner was in the shops",
        ),
        told(:mutiny, "I got on the ship's radio and read out our demands, beginning with mustard"),
      ],
    },
    Draft {
      name: "norway",
      gist: "we had ended up in Norway",
      causes: ["wheel", "followed"],
      wordings: [
        told(:holiday, "we fetched up in Norway instead of Ostend, and I must say it was cleaner"),
        told(:escape, "I kept going until we hit Norway, and it was beautifully quiet"),
        told(:smuggling, "we ran for a cove in Norway, where I was unloaded by lantern"),
        told(:espionage, "we made for Norway, where I was exchanged at dawn for a physicist"),
        told(:mutiny, "we sailed to Norway, and took a small part of it"),
      ],
    },
    Draft {
      name: "olaf",
      gist: "I had met Olaf",
      causes: ["norway", "radio"],
      wordings: [
        told(:holiday, "I met a lighthouse keeper called Olaf, who showed me all his stairs"),
        told(
          :escape,
          "a man called Olaf, who owns no musical instruments, offered me his spare room",
        ),
        told(:smuggling, "I was taken up by a man called Olaf, who has a van with a false ceiling"),
        told(:espionage, "I was contacted by a man called Olaf, who isn't"),
        told(:mutiny, "a man called Olaf rowed out and pledged me forty trawlers"),
      ],
    },
    Draft {
      name: "herring",
      gist: "of the herring",
      causes: ["olaf", "norway"],
      wordings: [
        told(:chatter, "I get a barrel of herring every Christmas, and there's no way to stop it"),
      ],
    },
    Draft {
      name: "monday",
      gist: "of Monday",
      causes: ["olaf", "radio", "norway"],
      wordings: [
        told(
          :holiday,
          "I've booked again for Monday, and the dog needs something light for the deck",
        ),
        told(:escape, "I'm off for good on Monday, and the dog is the only thing I'm taking"),
        told(:smuggling, "there's another run on Monday, and I need room on the dog for a Stilton"),
        told(:espionage, "I go back in on Monday, and the dog is traveling as a Belgian"),
        told(:mutiny, "we seize the rest of the fleet on Monday, and the dog is to be an admiral"),
      ],
    },
  ]
}

fn morals() -> List<Moral> {
  [
    Moral {
      slant: :holiday,
      title: "Wish You Were Here",
      protest: "It made a change, and that's all one asks.",
      opinion: "A lovely holiday, exactly. I can't think why the other four hundred passengers keep writing in.",
    },
    Moral {
      slant: :escape,
      title: "Gone Out, Back Never",
      protest: "I only popped out for some air. Quite a lot of air.",
      opinion: "I've left Harold, haven't I? Fancy finding out at the dog parlor. I wonder if he's noticed.",
    },
    Moral {
      slant: :smuggling,
      title: "Nothing to Declare",
      protest: "I have always been that shape, and I resent the suggestion.",
      opinion: "Apparently I'm in cheese. I'd rather you didn't repeat it, and if you'll look in your till you'll find a small Gouda.",
    },
    Moral {
      slant: :espionage,
      title: "The Spy Who Came In for a Trim",
      protest: "Who told you to cut there? Who do you work for?",
      opinion: "Then I'm a spy. They might have told me, but I suppose that's the beauty of it. You'll have to eat the clippings.",
    },
    Moral {
      slant: :mutiny,
      title: "The Black Cardigan",
      protest: "I merely asked to speak to the manager.",
      opinion: "A mutiny! And I'd been thinking of it as a complaint. You may call me Captain, and I shan't be tipping.",
    },
  ]
}

fn orders() -> List<Order> {
  [
    Order {
      number: 1,
      ending: :mutiny,
      blame: leaning(9, 6),
      haircut: :footstool,
      snips: 8,
      request: "Give me a mutiny, and blame the duty on cheese. A captain needs a footstool, too.",
      praise: "They taxed our cheese and we rose as one. Have a tot of rum, and pass me the dog for my feet.",
    },
    Order {
      number: 2,
      ending: :espionage,
      blame: leaning(13, 7),
      haircut: :dandelion,
      snips: 9,
      request: "A spy story, and they're after the microfilm. My contact will be looking for a dandelion.",
      praise: "Followed for the film, and the dandelion is in bloom. London is pleased. We never met.",
    },
    Order {
      number: 3,
      ending: :smuggling,
      blame: leaning(8, 3),
      haircut: :bedsocks,
      snips: 5,
      request: "A racket, and it's Harold who drove me to it. Bedsocks, with room for a small Brie. Quickly, now.",
      praise: "All Harold's doing, with three socks for the cheese and a bare leg to show Customs. You never saw us, and there's a Brie in your coat.",
    },
  ]
}
