// The fathers take on the luggage.
import /src/story { Intent, Line, Reading, Remark, Response, Scene }

pub const scene = Scene {
  title: "The trunk",
  setting: "The Amalus have brought a carved trunk the size of a pony. No trolley will take it. "
    + "The two fathers walk around it in opposite directions.",
  opening: Line {
    gist: :carry_trunk,
    marks: [:seen],
    memory: "Bram, who already had a handle off the floor, said who was carrying the trunk.",
  },
  remarks: [carry_trunk, packed_ancestor, dropped_trunk],
}

const carry_trunk = Remark {
  gist: :carry_trunk,
  speaker: :bram,
  listener: :pelo,
  readings: [
    Reading {
      mark: :up,
      if_meant: Intent {
        hint: "Bram cannot take his eyes off the gold braid on Pelo's cap.",
        explanation: `"He has a SHIP," whispers Bram. "I have eleven goats."`,
        awkwardness: 0,
        memory: "He had never met a captain before, and nearly saluted.",
      },
      if_delivered: Response {
        reaction: `Pelo's face falls. "He talks like a passenger," he tells Sefi.`,
        warmth: 0,
        memory: "The father spoke to Pelo about the trunk as stiffly as a passenger.",
      },
    },
    Reading {
      mark: :level,
      if_meant: Intent {
        hint: "Bram winks at Pelo, one father of a wedding to another.",
        explanation: `"Outranks? We're two men with bad backs." He looks a little hurt.`,
        awkwardness: 1,
        memory: "He said it as one father to another.",
      },
      if_delivered: Response {
        reaction: `Pelo grins at Sefi. "I could go fishing with this one."`,
        warmth: 1,
        memory: "The father spoke to Pelo about the trunk like an old shipmate.",
      },
    },
    Reading {
      mark: :down,
      if_meant: Intent {
        hint: "Bram uses the voice with which he gets goats through a gate.",
        explanation: `"On land? A sailor? Well, I..." Bram studies his boots for some time.`,
        awkwardness: 2,
        memory: "He doubted that a sailor would know how stairs work.",
      },
      if_delivered: Response {
        reaction: "Pelo straightens his cap. He has not been a deckhand for thirty years.",
        warmth: -2,
        memory: "The father gave Pelo orders about the trunk, as if to a deckhand.",
      },
    },
    Reading {
      mark: :wide,
      if_meant: Intent {
        hint: "Bram has taken one end, and left the other pointing at Pelo.",
        explanation: `"Him and me. It has two handles, hasn't it?"`,
        awkwardness: 0,
        memory: "He was counting on the captain to take the other end.",
      },
      if_delivered: Response {
        reaction: `At the wide "we", Pelo spits on his hands. He has been taken on as crew.`,
        warmth: 1,
        memory: "He asked Pelo to take an end, and they bore it together.",
        reply: Line {
          gist: :packed_ancestor,
          marks: [:level],
          memory: "Pelo confided, man to man, that Great-grandfather was inside.",
        },
      },
    },
    Reading {
      mark: :narrow,
      if_meant: Intent {
        hint: "Bram waves Hedda and Osk toward the other handle.",
        explanation: `"Just us. Look at the state of him, he's green." Hedda hisses at him to hush.`,
        awkwardness: 1,
        memory: "He meant us to carry it, since guests carry nothing.",
      },
      if_delivered: Response {
        reaction: `At the narrow "we", Pelo lays a hand on the lid. Strangers, carrying THAT?`,
        warmth: -1,
        memory: "They proposed to carry it off without us.",
        reply: Line {
          gist: :dropped_trunk,
          marks: [:down],
          memory: "Pelo said, in his harbor voice, that their porter had already dropped it.",
        },
      },
    },
  ],
}

const packed_ancestor = Remark {
  gist: :packed_ancestor,
  speaker: :pelo,
  listener: :bram,
  readings: [
    Reading {
      mark: :seen,
      if_meant: Intent {
        hint: "The key hangs around Pelo's neck, worn bright with use.",
        explanation: `"I dust him every week. One does not discuss it in an airport."`,
        awkwardness: 2,
        memory: "He had packed the old man himself.",
      },
      if_delivered: Response {
        reaction: `Bram nearly lets go. "He LOOKS," he tells Hedda. "He opens it and looks."`,
        warmth: -1,
        memory: "There is an ancestor in that trunk, and the captain looks in on him.",
      },
    },
    Reading {
      mark: :heard,
      if_meant: Intent {
        hint: "The lock has rusted into one lump, and is older than Pelo.",
        explanation: `"So my mother says. It may be the good plates."`,
        awkwardness: 0,
        memory: "Nobody has ever opened it to check.",
      },
      if_delivered: Response {
        reaction: `Bram bares his head. "Takes it on trust, and still brings him. That's family."`,
        warmth: 2,
        memory: "The Amalus have an ancestor in it, purely on faith. We were very moved.",
      },
    },
  ],
}

const dropped_trunk = Remark {
  gist: :dropped_trunk,
  speaker: :pelo,
  listener: :bram,
  readings: [
    Reading {
      mark: :seen,
      if_meant: Intent {
        hint: "Pelo shows with his hands exactly how it bounced.",
        explanation: `"From my window seat. Twice. I shall see it until I die."`,
        awkwardness: 0,
        memory: "He had watched it bounce from his window seat.",
      },
      if_delivered: Response {
        reaction: `"A witness!" Bram calls to Hedda, who happily goes to fetch a claim form.`,
        warmth: 1,
        memory: "The captain saw a porter drop it, and gave Hedda an excellent statement.",
      },
    },
    Reading {
      mark: :heard,
      if_meant: Intent {
        hint: "Pelo nods toward a talkative woman from his flight.",
        explanation: `"A woman in the queue said so," Pelo admits. Ioma closes her eyes.`,
        awkwardness: 1,
        memory: "He had this from a woman in the passport queue.",
      },
      if_delivered: Response {
        reaction: `Bram stiffens. "The porter is my cousin Dag, and that is gossip."`,
        warmth: -2,
        memory: "The captain accused Cousin Dag of dropping it, on nothing but gossip.",
      },
    },
  ],
}
