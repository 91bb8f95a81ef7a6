// The families meet, and Ioma pays a compliment.
import /src/story { Intent, Line, Reading, Remark, Response, Scene }

pub const scene = Scene {
  title: "The barrier",
  setting: "The doors slide open. Ioma Amalu comes through first, in three coats, and stops "
    + "exactly in front of Hedda Dorvik. Both of them look at you.",
  opening: Line {
    gist: :good_soup,
    marks: [:down],
    memory: "Ioma praised Runa's soup, speaking kindly down to the mother.",
  },
  remarks: [good_soup, changed_daughter, long_wait],
}

const good_soup = Remark {
  gist: :good_soup,
  speaker: :ioma,
  listener: :hedda,
  readings: [
    Reading {
      mark: :seen,
      if_meant: Intent {
        hint: "Ioma touches her lip, where something once scalded it.",
        explanation: `"I stood at her elbow! Does this woman think that I invent soup?"`,
        awkwardness: 1,
        memory: "She had watched it made last spring, and eaten three bowls.",
      },
      if_delivered: Response {
        reaction: `Hedda turns to Bram. "She has SEEN it. Runa never boiled us an egg."`,
        warmth: -1,
        memory: "Their grandmother has watched Runa cook, which is more than we ever have.",
        reply: Line {
          gist: :changed_daughter,
          marks: [:seen],
          memory: "Hedda testified, as an eyewitness, that the boy has changed Runa.",
        },
      },
    },
    Reading {
      mark: :heard,
      if_meant: Intent {
        hint: "Ioma pats a fat bundle of Teo's letters.",
        explanation: `"Teo writes of little else," says Ioma, and offers to read you a page.`,
        awkwardness: 0,
        memory: "She knew it only from Teo's letters, but one has to begin somewhere.",
      },
      if_delivered: Response {
        reaction: `Hedda nods to Bram. "She won't swear to a soup she hasn't met. I like her."`,
        warmth: 1,
        memory: "Their grandmother had heard well of Runa's soup, and honestly claimed no more.",
        reply: Line {
          gist: :long_wait,
          marks: [:seen],
          memory: "Hedda vouched for how long the wait had been.",
        },
      },
    },
  ],
}

const changed_daughter = Remark {
  gist: :changed_daughter,
  speaker: :hedda,
  listener: :ioma,
  readings: [
    Reading {
      mark: :up,
      if_meant: Intent {
        hint: "Hedda has taken off her hat, which she last did for the High Court.",
        explanation: `"She is ninety and has crossed an ocean. Above me, naturally."`,
        awkwardness: 0,
        memory: "She was in awe of the old woman, though she denies it.",
      },
      if_delivered: Response {
        reaction: `Ioma beams at Pelo. "Hear how she thanks me! I raised him to be improving."`,
        warmth: 2,
        memory: "The mother humbly thanked her for improving the girl.",
      },
    },
    Reading {
      mark: :level,
      if_meant: Intent {
        hint: "Hedda looks Ioma straight in the eye, one head of a household to another.",
        explanation: `"She runs her family and I run mine. Must we be measured?"`,
        awkwardness: 1,
        memory: "It was said between two heads of households.",
      },
      if_delivered: Response {
        reaction: "Ioma blinks. Nobody has spoken level to her since her sister died.",
        warmth: 0,
        memory: "The mother said that the girl had changed, as if she and Ioma were of an age.",
      },
    },
    Reading {
      mark: :down,
      if_meant: Intent {
        hint: "Hedda peers over her glasses, as she used to at poachers.",
        explanation: `"As the bench to the dock," says Hedda, then hears herself and goes scarlet.`,
        awkwardness: 2,
        memory: "She held the old woman answerable for it.",
      },
      if_delivered: Response {
        reaction: `Ioma does up the top button of her outermost coat. "I am being told off."`,
        warmth: -2,
        memory: "The mother scolded her about Teo, like a child, in front of the taxi drivers.",
      },
    },
  ],
}

const long_wait = Remark {
  gist: :long_wait,
  speaker: :hedda,
  listener: :ioma,
  readings: [
    Reading {
      mark: :up,
      if_meant: Intent {
        hint: "Hedda attempts something that may be a curtsy.",
        explanation: `"Give her every honor that the language has. I have ironed the napkins."`,
        awkwardness: 0,
        memory: "She had prepared as if for a visit from the High Court.",
      },
      if_delivered: Response {
        reaction: `Ioma inclines her head an inch. "Somebody brought this one up properly."`,
        warmth: 1,
        memory: "The mother welcomed her with all the honor that was due.",
      },
    },
    Reading {
      mark: :level,
      if_meant: Intent {
        hint: "Hedda holds out her hand, as she would to another magistrate.",
        explanation: `"As a colleague. Is there a form to fill in before I may say hello?"`,
        awkwardness: 1,
        memory: "She greeted the old woman as a colleague.",
      },
      if_delivered: Response {
        reaction: `Ioma raises an eyebrow at Pelo. "It seems that we were at school together."`,
        warmth: 0,
        memory: "The mother welcomed her like an old schoolfriend, which was brisk.",
      },
    },
    Reading {
      mark: :down,
      if_meant: Intent {
        hint: "Hedda speaks slowly and loudly, and reaches out to tuck in Ioma's scarf.",
        explanation: `"Well, the poor old thing needs looking after. Don't you dare tell her."`,
        awkwardness: 2,
        memory: "She thought the old woman frail, and meant to take charge of her.",
      },
      if_delivered: Response {
        reaction: `"She has mistaken me for the luggage," Ioma tells Pelo.`,
        warmth: -2,
        memory: "The mother welcomed her as one would a new kitchen maid.",
      },
    },
    Reading {
      mark: :wide,
      if_meant: Intent {
        hint: "Hedda draws a circle in the air that takes in both families.",
        explanation: `"All of us, of course. They have a calendar too, I suppose."`,
        awkwardness: 0,
        memory: "She meant that both families had done the waiting.",
      },
      if_delivered: Response {
        reaction: `At the wide "we", Ioma undoes one coat. "So she knows that I counted the days."`,
        warmth: 1,
        memory: "She said that we had all been waiting together, on both sides of the sea.",
      },
    },
    Reading {
      mark: :narrow,
      if_meant: Intent {
        hint: "Hedda glances at the arrivals board, and then at her parking ticket.",
        explanation: `"We three. Since six this morning. I was trying not to make a point of it."`,
        awkwardness: 1,
        memory: "She was thinking chiefly of our four hours in the car park.",
      },
      if_delivered: Response {
        reaction: `At the narrow "we", Ioma sniffs. "I was not flying the plane."`,
        warmth: -1,
        memory: "She let us know that we had kept them waiting.",
      },
    },
  ],
}
