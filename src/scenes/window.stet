// Ioma tells Bram where the couple will live.
import /src/story { Intent, Line, Reading, Remark, Response, Scene }

pub const scene = Scene {
  title: "The window",
  setting: "Bram has wandered to the long window, to watch the planes leave. Ioma joins him. For a "
    + "while neither of them needs you.",
  opening: Line {
    gist: :island_house,
    marks: [:down],
    memory: "Ioma told the father about the children's house, gently, as one tells a child.",
  },
  remarks: [island_house, lost_child, built_cradle],
}

const island_house = Remark {
  gist: :island_house,
  speaker: :ioma,
  listener: :bram,
  readings: [
    Reading {
      mark: :seen,
      if_meant: Intent {
        hint: "There is blue house paint on the tip of Ioma's stick.",
        explanation: `"I chose it. It is next to mine. That was to have been a surprise."`,
        awkwardness: 1,
        memory: "She had been over every room of it.",
      },
      if_delivered: Response {
        reaction: `Bram watches a plane until it is gone. "She has seen it. So it's true."`,
        warmth: -1,
        memory: "Runa has bought a house on the island. The grandmother has seen it.",
        reply: Line {
          gist: :lost_child,
          marks: [:seen],
          memory: "Bram said that he could see a child being lost.",
        },
      },
    },
    Reading {
      mark: :heard,
      if_meant: Intent {
        hint: "Ioma holds an invisible telephone to her ear, and rolls her eyes.",
        explanation: `"The postmistress says so, and she steams things open very carefully."`,
        awkwardness: 0,
        memory: "She had it from the postmistress.",
      },
      if_delivered: Response {
        reaction: `Bram breathes out. "Only talk. There's time to tempt them, then."`,
        warmth: 1,
        memory: "There is talk of a house on the island, but it is only talk.",
        reply: Line {
          gist: :built_cradle,
          marks: [:seen],
          memory: "Bram let out that he has built a cradle.",
        },
      },
    },
  ],
}

const lost_child = Remark {
  gist: :lost_child,
  speaker: :bram,
  listener: :ioma,
  readings: [
    Reading {
      mark: :up,
      if_meant: Intent {
        hint: "Bram looks at her as he used to look at his own mother.",
        explanation: `"She's seen more of them go than I have. Ask her how it's done."`,
        awkwardness: 0,
        memory: "He was asking an elder how one bears it.",
      },
      if_delivered: Response {
        reaction: "Ioma pats his cheek. People have been bringing her their griefs for years.",
        warmth: 1,
        memory: "The father brought her his grief at losing a child, as a son would.",
      },
    },
    Reading {
      mark: :level,
      if_meant: Intent {
        hint: "Bram moves along the rail to make room, and offers half of his sandwich.",
        explanation: `"Does it matter, just now?" says Bram, and blows his nose.`,
        awkwardness: 1,
        memory: "He said it as one parent to another.",
      },
      if_delivered: Response {
        reaction: "Ioma lets the familiarity pass. It isn't the moment.",
        warmth: 0,
        memory: "The father spoke of losing a child, and forgot his manners, and she let him.",
      },
    },
    Reading {
      mark: :down,
      if_meant: Intent {
        hint: "Bram's jaw is set, as when he finds a fox near the kids.",
        explanation: `"As to a thief," says Bram, and is so ashamed that he has to sit down.`,
        awkwardness: 2,
        memory: "For a moment he blamed her for it.",
      },
      if_delivered: Response {
        reaction: "Ioma draws herself up. She has been called many things, but never a thief.",
        warmth: -2,
        memory: "The father spoke of losing a child, as though he had caught her stealing one.",
      },
    },
    Reading {
      mark: :wide,
      if_meant: Intent {
        hint: "Bram has noticed that she is holding a photograph of Teo, aged six.",
        explanation: `"Her too. Next door or over the sea, they don't come back the same."`,
        awkwardness: 0,
        memory: "He knew that she was losing one too.",
      },
      if_delivered: Response {
        reaction: `At the wide "we", she gets out her own handkerchief. Nobody else had noticed.`,
        warmth: 2,
        memory: "He alone saw that she is losing one too.",
      },
    },
    Reading {
      mark: :narrow,
      if_meant: Intent {
        hint: "Bram looks at Hedda, who has bought Runa's favorite biscuits out of habit.",
        explanation: `"Hedda and me. THEY are gaining one." His voice cracks on it.`,
        awkwardness: 1,
        memory: "He was thinking only of himself and Hedda.",
      },
      if_delivered: Response {
        reaction: `At the narrow "we", she turns back to the glass. As if it cost her nothing.`,
        warmth: -1,
        memory: "He thinks that the loss is all on their side.",
      },
    },
  ],
}

const built_cradle = Remark {
  gist: :built_cradle,
  speaker: :bram,
  listener: :ioma,
  readings: [
    Reading {
      mark: :up,
      if_meant: Intent {
        hint: "Bram shows her a photograph with both hands, like homework.",
        explanation: `"She has raised nine. I should like to know if it will do."`,
        awkwardness: 0,
        memory: "He was hoping for an expert's approval.",
      },
      if_delivered: Response {
        reaction: "Ioma is touched. It is proper to ask the eldest before anyone is born.",
        warmth: 1,
        memory: "The father has built a cradle, and very properly asked for her blessing on it.",
      },
    },
    Reading {
      mark: :level,
      if_meant: Intent {
        hint: "Bram nudges her with his elbow, one plotter to another.",
        explanation: `"We want the same thing, she and I. Keep your voice down, Hedda doesn't know."`,
        awkwardness: 1,
        memory: "He took her for a fellow plotter.",
      },
      if_delivered: Response {
        reaction: "Ioma opens her bag an inch. It is full of very small knitted hats.",
        warmth: 2,
        memory: "The father has built a cradle. He and Ioma now have an understanding.",
      },
    },
    Reading {
      mark: :down,
      if_meant: Intent {
        hint: "Bram folds his arms like a man who has just laid down an ace.",
        explanation: `"Tell her that a cradle beats a house." He hears how that sounds. "Oh dear."`,
        awkwardness: 2,
        memory: "He felt that it beat a house.",
      },
      if_delivered: Response {
        reaction: "Ioma smiles thinly. If it is to be a contest, she will build a school.",
        warmth: -1,
        memory: "The father crowed that he has built a cradle. Ioma has sent for a carpenter.",
      },
    },
  ],
}
