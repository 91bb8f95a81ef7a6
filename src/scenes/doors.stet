// The last scene. Ioma's two replies differ only in what Keldic can't say.
import /src/story { Intent, Line, Reading, Remark, Response, Scene }

pub const scene = Scene {
  title: "The doors",
  setting: "Runa and Teo are in sight at last, dragging the suitcase. Outside it is snowing. Osk "
    + "and Ioma have fallen behind the others, and he clears his throat.",
  opening: Line {
    gist: :difficult_family,
    marks: [:seen],
    memory: "At the doors Osk spoke, from eighty years' observation, of a difficult family.",
  },
  remarks: [difficult_family, go_home],
}

const difficult_family = Remark {
  gist: :difficult_family,
  speaker: :osk,
  listener: :ioma,
  readings: [
    Reading {
      mark: :up,
      if_meant: Intent {
        hint: "Osk has been told that she is ninety. He is eighty, and carries her bag.",
        explanation: `"Above me. It's years since I was anyone's junior, and I'm enjoying it."`,
        awkwardness: 0,
        memory: "It did him good to be the younger one for once.",
      },
      if_delivered: Response {
        reaction: "Ioma sighs. Being spoken up to is like living on a roof.",
        warmth: 0,
        memory: "At the doors the old uncle spoke of difficult families, very respectfully.",
      },
    },
    Reading {
      mark: :level,
      if_meant: Intent {
        hint: "Their two walking sticks have fallen into step.",
        explanation: `"At our age? There's nobody left up there. Level, and get on with it."`,
        awkwardness: 1,
        memory: "He said it as one old ruin to another.",
      },
      if_delivered: Response {
        reaction: "Ioma laughs out loud. It is good to have someone her own height.",
        warmth: 1,
        memory: "At the doors the old uncle spoke of difficult families, as a friend would.",
      },
    },
    Reading {
      mark: :down,
      if_meant: Intent {
        hint: "Osk steers her around a wet patch, clucking as he does to the dog.",
        explanation: `"I was only minding her on the ice," says Osk, and lets go of her arm.`,
        awkwardness: 2,
        memory: "He was shepherding her at the time.",
      },
      if_delivered: Response {
        reaction: "Ioma moves her stick to the hand that is nearer to his shins.",
        warmth: -2,
        memory: "At the doors the old uncle, a boy of eighty, lectured her on difficult families.",
      },
    },
    Reading {
      mark: :wide,
      if_meant: Intent {
        hint: "Osk counts heads, gets eight, and seems content with the total.",
        explanation: `"Have you been listening today? The whole lot of us."`,
        awkwardness: 0,
        memory: "He meant all eight of us, and the dog.",
      },
      if_delivered: Response {
        reaction: `At the wide "we", Ioma stops walking. One family. She takes his arm.`,
        warmth: 2,
        memory: "He counted us all as one family, and was the first to say so.",
        reply: Line {
          gist: :go_home,
          marks: [:level, :wide],
          memory: `So Ioma said "Let us go home" with the wide we, as an equal. Pelo wept.`,
        },
      },
    },
    Reading {
      mark: :narrow,
      if_meant: Intent {
        hint: "Osk points his stick at Hedda, at Bram and at himself, and shrugs.",
        explanation: `"We Dorviks. It was an apology. Must I make it twice?"`,
        awkwardness: 1,
        memory: "He meant ours, and it was an apology.",
      },
      if_delivered: Response {
        reaction: `At the narrow "we", Ioma nods. Two families, then. She calls Pelo to her.`,
        warmth: -1,
        memory: "He meant his own, and we understood that we were not in it.",
        reply: Line {
          gist: :go_home,
          marks: [:up, :narrow],
          memory: "So Ioma formally begged leave for us to go home, to our own island.",
        },
      },
    },
  ],
}

const go_home = Remark {
  gist: :go_home,
  speaker: :ioma,
  listener: :osk,
  plain_response: Response {
    reaction: `"Home," Osk agrees. "Her feet must hurt." He goes to find the van.`,
    warmth: 0,
    memory: "The grandmother said something about going home, so we fetched the van.",
  },
}
