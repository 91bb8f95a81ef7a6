// A round of teas leads to the question of who pays for the wedding.
import /src/story { Intent, Line, Reading, Remark, Response, Scene }

pub const scene = Scene {
  title: "The bill",
  setting: "At the coffee stand, Hedda and Pelo each have hold of one end of the bill for six "
    + "teas. It puts her in mind of a larger one.",
  opening: Line {
    gist: :wedding_bill,
    marks: [:heard],
    memory: "Hedda said who was paying for the wedding, and put it as hearsay, to be polite.",
  },
  remarks: [wedding_bill, leaky_ferry, many_cousins],
}

const wedding_bill = Remark {
  gist: :wedding_bill,
  speaker: :hedda,
  listener: :pelo,
  readings: [
    Reading {
      mark: :up,
      if_meant: Intent {
        hint: "Hedda has been told that he is in shipping, and has put on her best vowels.",
        explanation: `"Above, surely. He owns a fleet. ... ONE ferry?" She says it rather loudly.`,
        awkwardness: 2,
        memory: "She believed at the time that the captain owned a fleet.",
      },
      if_delivered: Response {
        reaction: "Pelo checks his wallet. People who speak up to him about money want some.",
        warmth: -1,
        memory: "The mother brought up the cost of the wedding, in the tones of a borrower.",
      },
    },
    Reading {
      mark: :level,
      if_meant: Intent {
        hint: "Hedda turns her notebook so that they can both read it.",
        explanation: `"As one treasurer to another."`,
        awkwardness: 0,
        memory: "She spoke as one treasurer to another.",
      },
      if_delivered: Response {
        reaction: "Pelo pulls up a stool. He likes to talk money at eye level.",
        warmth: 1,
        memory: "The mother brought up the cost of the wedding, frankly, as between partners.",
      },
    },
    Reading {
      mark: :down,
      if_meant: Intent {
        hint: "Hedda has noticed the darn in his cuff, and is being kind.",
        explanation: `"One doesn't SAY that they're poor. That is the whole art of it."`,
        awkwardness: 1,
        memory: "She had seen the captain's cuffs, and felt sorry for him.",
      },
      if_delivered: Response {
        reaction: "Pelo puts his darned cuff behind his back.",
        warmth: -2,
        memory: "The mother brought up the cost of the wedding, like a lady visiting the poor.",
      },
    },
    Reading {
      mark: :wide,
      if_meant: Intent {
        hint: "Hedda has ruled a line down the exact middle of the page.",
        explanation: `"Halves, obviously. Now you have made it sound like haggling."`,
        awkwardness: 1,
        memory: "She meant halves.",
      },
      if_delivered: Response {
        reaction: `At the wide "we", Pelo works out half of a wedding and lets go of the bill.`,
        warmth: -1,
        memory: "She announced, as a settled thing, that we were paying half.",
        reply: Line {
          gist: :leaky_ferry,
          marks: [:up],
          memory: "Pelo humbly mentioned that the ferry leaks.",
        },
      },
    },
    Reading {
      mark: :narrow,
      if_meant: Intent {
        hint: "Hedda pats a savings book labeled RUNA, WEDDING OF, in faded ink.",
        explanation: `"We Dorviks. I opened the account on the day that she was born."`,
        awkwardness: 0,
        memory: "She meant us, out of the savings book.",
      },
      if_delivered: Response {
        reaction: `At the narrow "we", Pelo kisses her hand. They are paying for ALL of it!`,
        warmth: 2,
        memory: "She announced, as a settled thing, that they were paying for it all.",
        reply: Line {
          gist: :many_cousins,
          marks: [:level],
          memory: "So Pelo cheerfully told her about the three hundred cousins.",
        },
      },
    },
  ],
}

const leaky_ferry = Remark {
  gist: :leaky_ferry,
  speaker: :pelo,
  listener: :hedda,
  readings: [
    Reading {
      mark: :seen,
      if_meant: Intent {
        hint: "There is a salt line on Pelo's trousers, just below the knee.",
        explanation: `"I stand in it daily." Ioma, who had not been told, puts down her tea.`,
        awkwardness: 2,
        memory: "He bails it out himself every morning.",
      },
      if_delivered: Response {
        reaction: `Hedda rubs out a figure. "He inspects, and he owns up. We can manage."`,
        warmth: 2,
        memory: "The captain's ferry leaks. He has seen to the bottom of it, and told us squarely.",
      },
    },
    Reading {
      mark: :heard,
      if_meant: Intent {
        hint: "Pelo unfolds a message from his engineer, and holds it at arm's length.",
        explanation: `"The engineer says so. A captain does not go downstairs."`,
        awkwardness: 0,
        memory: "The engineer says so every year.",
      },
      if_delivered: Response {
        reaction: `"He has HEARD that it leaks," Hedda tells Bram. "His own boat."`,
        warmth: -1,
        memory: "The captain has heard that his own ferry leaks, and has not gone to look.",
      },
    },
  ],
}

const many_cousins = Remark {
  gist: :many_cousins,
  speaker: :pelo,
  listener: :hedda,
  readings: [
    Reading {
      mark: :seen,
      if_meant: Intent {
        hint: "Pelo rubs his wrist, which is stiff from stamping their tickets.",
        explanation: `"I counted them up the gangway myself. Does she think that I lost some?"`,
        awkwardness: 1,
        memory: "He had seen them onto the boat himself.",
      },
      if_delivered: Response {
        reaction: `Hedda sits down on the trunk. "He has counted them, Bram."`,
        warmth: -2,
        memory: "Three hundred cousins are coming. The captain has seen them. "
          + "We are selling the goats.",
      },
    },
    Reading {
      mark: :heard,
      if_meant: Intent {
        hint: "Pelo rocks his hand from side to side, and shows a postcard from an aunt.",
        explanation: `"So Aunt Lele says. She generally guesses low."`,
        awkwardness: 0,
        memory: "That is Aunt Lele's figure, and she guesses low.",
      },
      if_delivered: Response {
        reaction: `Hedda laughs. "Only a rumor. What a charming man." She writes down thirty.`,
        warmth: 1,
        memory: "There is a delightful rumor of three hundred cousins. We have ordered for thirty.",
      },
    },
  ],
}
