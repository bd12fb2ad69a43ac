// Miss Adeyemi, and how her marrow came to the village show.
import ../customer { Customer, Moral, checked_story }
import ../order { Order, leaning }
import ../story { Draft, opening, told }

pub fn miss_adeyemi() -> Customer {
  Customer {
    id: "marrow",
    owner: "Miss Adeyemi",
    dog: "Gladstone",
    title: "The Year of the Marrow",
    greeting: "You'll have heard about my marrow. Well, you haven't heard it from me.",
    story: checked_story(incidents()),
    morals: morals(),
    orders: orders(),
  }
}

fn incidents() -> List<Draft> {
  [
    opening(
      "glasses",
      "I was without my spectacles",
      "I had sat on my spectacles in April, and was going by memory",
    ),
    opening(
      "rain",
      "it never stopped raining",
      "It rained all that summer, and there was nothing to do but think",
    ),
    Draft {
      name: "tonic",
      gist: "my marrow had been at the hair restorer",
      causes: ["glasses"],
      wordings: [
        told(
          :accident,
          "I fed my marrow a pint of Father's hair restorer, taking it for plant food",
        ),
      ],
    },
    opening(
      "finch",
      "Dr. Finch always won",
      "Dr. Finch had won Best Marrow nine years running, and had it on his notepaper",
    ),
    Draft {
      name: "siege",
      gist: "I had been reading up on siege warfare",
      causes: ["finch", "rain"],
      wordings: [
        told(
          :attack,
          "I took against the whole village show, and borrowed a library book on siege warfare",
        ),
      ],
    },
    opening(
      "roof",
      "the roof fund was short",
      "I was treasurer of the chapel roof fund, and there had been a horse",
    ),
    Draft {
      name: "bet",
      gist: "I had money on my marrow",
      causes: ["roof", "finch"],
      wordings: [
        told(:swindle, "I backed my own marrow for the show at a hundred to one, wearing a beard"),
      ],
    },
    Draft {
      name: "prayer",
      gist: "my marrow had spoken",
      causes: ["roof", "rain", "finch"],
      wordings: [
        told(
          :miracle,
          "I knelt down and prayed in the potting shed, and my marrow said “Fear not”",
        ),
      ],
    },
    Draft {
      name: "wires",
      gist: "my marrow was wired to the mains",
      causes: ["rain", "finch", "tonic"],
      wordings: [
        told(
          :experiment,
          "I began to take a scientific interest, and wired my marrow to the mains",
        ),
      ],
    },
    Draft {
      name: "weight",
      gist: "the marrow weighed as much as a piano",
      causes: ["tonic", "bet", "wires", "prayer"],
      wordings: [
        told(
          :accident,
          "the marrow came up as heavy as a piano while my back was turned, with a side parting",
        ),
        told(:swindle, "I topped the marrow up with lead shot until it weighed as much as a piano"),
        told(
          :miracle,
          "the marrow swelled overnight to the weight of a piano, and gave off a soft light",
        ),
        told(
          :experiment,
          "the marrow reached the weight of a piano, exactly as my graph had predicted",
        ),
      ],
    },
    Draft {
      name: "shed",
      gist: "the marrow could be seen from the road",
      causes: ["weight"],
      wordings: [told(:chatter, "the shed had to be lifted off it, like the lid of a butter dish")],
    },
    Draft {
      name: "hill",
      gist: "the marrow was at the top of Chapel Hill",
      causes: ["weight", "siege", "prayer"],
      wordings: [
        told(
          :accident,
          "I took it to the show in a pram, and stopped at the top of Chapel Hill to sneeze",
        ),
        told(
          :attack,
          "I hauled my marrow up Chapel Hill in a pram, and made allowance for the wind",
        ),
        told(
          :swindle,
          "I insured it as a piano, and parked it on top of Chapel Hill with the brake off",
        ),
        told(:miracle, "it was found at dawn on top of Chapel Hill, with no tracks in the dew"),
        told(:experiment, "I took it to the top of Chapel Hill with a pram and a stopwatch"),
      ],
    },
    Draft {
      name: "crowd",
      gist: "there were crowds at my gate",
      causes: ["shed", "prayer", "wires"],
      wordings: [
        told(
          :swindle,
          "I charged the crowds two pounds a look, and sold the same seed forty times",
        ),
        told(:miracle, "pilgrims began arriving at my gate by the coachload, with flasks"),
        told(:experiment, "crowds came to my gate each night to watch the marrow hum"),
      ],
    },
    Draft {
      name: "tent",
      gist: "the show tent was flat",
      causes: ["hill", "siege"],
      wordings: [
        told(
          :accident,
          "the marrow got away and flattened the show tent, with me behind it calling “Sorry”",
        ),
        told(
          :attack,
          "my marrow hit the show tent amidships, first shot, and it sank with all jams",
        ),
        told(
          :swindle,
          "the marrow flattened the show tent, the scales and every other marrow in the running",
        ),
        told(
          :miracle,
          "the marrow came down and laid the show tent flat, and not one egg was broken",
        ),
        told(
          :experiment,
          "the marrow flattened the show tent at sixty miles an hour, a record for a vegetable",
        ),
      ],
    },
    Draft {
      name: "chutney",
      gist: "I had all that chutney",
      causes: ["tent", "weight"],
      wordings: [
        told(:chatter, "I've had to make two hundred jars of chutney, and you'll be taking six"),
      ],
    },
    Draft {
      name: "ministry",
      gist: "the Ministry had a file on me",
      causes: ["wires", "crowd", "tent"],
      wordings: [
        told(
          :experiment,
          "a man came from the Ministry in lead trousers, and asked to see my workings",
        ),
        told(:accident, "a man came from the Ministry, and I shut his hand in the gate by mistake"),
        told(:attack, "a man came from the Ministry to ask how many more of them I had"),
        told(
          :swindle,
          "a man came from the Ministry to see my books, and I showed him the nicer set",
        ),
        told(
          :miracle,
          "a man came from the Ministry to put a stop to it, and was cured of his sciatica",
        ),
      ],
    },
    Draft {
      name: "cup",
      gist: "I had the cup",
      causes: ["tent", "bet", "prayer"],
      wordings: [
        told(
          :accident,
          "Best Marrow went to mine, as the only one left, and I dropped the cup on the judge",
        ),
        told(:attack, "the show committee surrendered, and handed over the cup"),
        told(:swindle, "I had a quiet word with the judge, in an envelope, and took the cup"),
        told(
          :miracle,
          "the judge knelt down and gave my marrow the cup, and it filled with sherry",
        ),
        told(:experiment, "I was given the cup, and melted it down for wire"),
      ],
    },
    Draft {
      name: "wireless",
      gist: "I had been on the wireless",
      causes: ["cup", "crowd", "ministry"],
      wordings: [
        told(
          :accident,
          "I went on the wireless to explain, and leaned on something, and the North went off the air",
        ),
        told(:attack, "I went on the wireless and gave the neighboring villages until noon"),
        told(
          :swindle,
          "I went on the wireless and offered the public shares in next year's marrow",
        ),
        told(:miracle, "the marrow and I went on the wireless, and it did Thought for the Day"),
        told(:experiment, "I went on the wireless and proved Newton wrong, as regards marrows"),
      ],
    },
    Draft {
      name: "cousin",
      gist: "my cousin had written",
      causes: ["wireless", "chutney"],
      wordings: [told(:chatter, "a cousin I'd thought was dead has written to ask me to stop")],
    },
    Draft {
      name: "friday",
      gist: "of Friday",
      causes: ["wireless", "ministry"],
      wordings: [
        told(
          :accident,
          "there's a public inquiry on Friday, and the dog and I are going to look sorry",
        ),
        told(
          :attack,
          "we march on the county show on Friday, and the dog must be fit to lead a column",
        ),
        told(
          :swindle,
          "we leave for Paraguay on Friday, and the dog mustn't look like his photograph",
        ),
        told(
          :miracle,
          "the Archbishop is coming to tea on Friday, and the dog will be handing round",
        ),
        told(
          :experiment,
          "I'm putting a marrow into orbit on Friday, and the dog has to fit the helmet",
        ),
      ],
    },
  ]
}

fn morals() -> List<Moral> {
  [
    Moral {
      slant: :accident,
      title: "Nobody's Fault",
      protest: "It could have happened to anyone with a marrow.",
      opinion: "An accident, just as I told the sergeant. It's a comfort to hear it come out the same way twice.",
    },
    Moral {
      slant: :attack,
      title: "The Siege of Chapel Hill",
      protest: "I taught infants for thirty years. I haven't a violent bone in my body.",
      opinion: "Then I did it on purpose. I had wondered why I packed sandwiches and a telescope. I find I'm not sorry.",
    },
    Moral {
      slant: :swindle,
      title: "The Marrow Bubble",
      protest: "Could you clip a little more quietly? That's a policeman outside.",
      opinion: "Apparently I'm a crook, and rather a gifted one. You'll take a check, I suppose?",
    },
    Moral {
      slant: :miracle,
      title: "Our Lady of the Allotments",
      protest: "I don't say it was holy. I only say the slugs walked round it.",
      opinion: "It seems I was chosen. One doesn't like to make a fuss, but you may keep the clippings as relics.",
    },
    Moral {
      slant: :experiment,
      title: "On the Motion of Vegetables",
      protest: "They laughed at me at the Women's Institute, you know.",
      opinion: "It was science! And all this time I've been calling it gardening. I shall want that written up, with my name first.",
    },
  ]
}

fn orders() -> List<Order> {
  [
    Order {
      number: 1,
      ending: :miracle,
      blame: leaning(8, 2),
      haircut: :bedsocks,
      snips: 9,
      request: "I'll have a miracle, brought on by the rain. And bedsocks, for the chapel floor is stone.",
      praise: "The heavens opened, and then the marrow spoke. Bless you. He can kneel for hours in those.",
    },
    Order {
      number: 2,
      ending: :swindle,
      blame: leaning(17, 7),
      haircut: :lion,
      snips: 7,
      request: "A swindle, with the cup hanging on my bet. Make him a lion who has known better days.",
      praise: "The cup nobbled, the bet safe, and a lion without a penny behind him. He shall be our chairman.",
    },
    Order {
      number: 3,
      ending: :experiment,
      blame: leaning(9, 3),
      haircut: :dandelion,
      snips: 6,
      request: "An experiment, please, arising from the hair restorer. I want him all brain, like a dandelion.",
      praise: "From hair restorer to the mains, and the head of a professor. You shall have a footnote.",
    },
  ]
}
