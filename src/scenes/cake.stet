// The youngest Amalu brings a charge against the oldest Dorvik's dog.
import /src/story { Intent, Line, Reading, Remark, Response, Scene }

pub const scene = Scene {
  title: "The cake",
  setting: "Sefi has carried the betrothal cake on her knees for nine hours. The box is now on the "
    + "floor, and much lighter. Under the bench, Osk's dog is looking at the ceiling.",
  opening: Line {
    gist: :eaten_cake,
    marks: [:up],
    memory: "Sefi told the old uncle, with every respect, that his dog had eaten the cake.",
  },
  remarks: [eaten_cake, owed_cake, timid_dog],
}

const eaten_cake = Remark {
  gist: :eaten_cake,
  speaker: :sefi,
  listener: :osk,
  readings: [
    Reading {
      mark: :seen,
      if_meant: Intent {
        hint: "Sefi is holding half a ribbon, and is still out of breath from the tug of war.",
        explanation: `"I saw. I only gave him a corner, to start with." Her father turns to look.`,
        awkwardness: 2,
        memory: "She had seen the whole thing, from rather close.",
      },
      if_delivered: Response {
        reaction: `Osk looks sadly at the dog. "There's a witness, Bishop. We must plead."`,
        warmth: 1,
        memory: "The little girl saw Bishop eat the cake, and testified like a Dorvik.",
        reply: Line {
          gist: :owed_cake,
          marks: [:seen],
          memory: "Osk inspected the box, and acknowledged the debt.",
        },
      },
    },
    Reading {
      mark: :heard,
      if_meant: Intent {
        hint: "Sefi has only just come back from the toilets. A cleaner is pointing.",
        explanation: `"The cleaner told me. He did the noises."`,
        awkwardness: 0,
        memory: "She had missed it herself, but a cleaner acted it out.",
      },
      if_delivered: Response {
        reaction: `Osk covers the dog's ears. "Hearsay! Against an animal of good character!"`,
        warmth: -1,
        memory: "The little girl spread a rumor that Bishop had eaten a cake.",
        reply: Line {
          gist: :timid_dog,
          marks: [:heard],
          memory: "Osk said that he had been told the dog was afraid of cake, which is not a lie.",
        },
      },
    },
  ],
}

const owed_cake = Remark {
  gist: :owed_cake,
  speaker: :osk,
  listener: :sefi,
  readings: [
    Reading {
      mark: :up,
      if_meant: Intent {
        hint: "Osk gets to his feet, which takes a while, and bows.",
        explanation: `"A debtor is always below. Rub it in, why don't you?"`,
        awkwardness: 1,
        memory: "He spoke as a debtor should, from below.",
      },
      if_delivered: Response {
        reaction: "Sefi grows an inch. Nobody has EVER spoken up to her. Even Ioma smiles.",
        warmth: 1,
        memory: "The uncle promised her another as if she were a queen. It has gone to her head.",
      },
    },
    Reading {
      mark: :level,
      if_meant: Intent {
        hint: "Osk holds out his hand, as he would to settle over a fence.",
        explanation: `"A deal has two sides, and they're the same height."`,
        awkwardness: 0,
        memory: "He treated it as business between neighbors.",
      },
      if_delivered: Response {
        reaction: "Sefi shakes hands gravely, and asks her father what interest to charge.",
        warmth: 0,
        memory: "The uncle promised her another, as one trader to the next.",
      },
    },
    Reading {
      mark: :down,
      if_meant: Intent {
        hint: "Osk is already feeling in his pocket for a toffee.",
        explanation: `"She's four feet tall. Is this what we're paying you for?"`,
        awkwardness: 1,
        memory: "He thought that a toffee would cover it.",
      },
      if_delivered: Response {
        reaction: "Sefi climbs onto the bench beside him. He sounds just like her own uncles.",
        warmth: 2,
        memory: "The uncle promised her another, as if she were his own niece.",
      },
    },
  ],
}

const timid_dog = Remark {
  gist: :timid_dog,
  speaker: :osk,
  listener: :sefi,
  readings: [
    Reading {
      mark: :up,
      if_meant: Intent {
        hint: "Osk grips his lapels, like counsel before a very short judge.",
        explanation: `"I am throwing myself on the mercy of a child. Yes. Thank you for asking."`,
        awkwardness: 2,
        memory: "He was pleading for mercy.",
      },
      if_delivered: Response {
        reaction: `Sefi narrows her eyes. "He's making fun of me, Papa."`,
        warmth: -1,
        memory: "The uncle swore that the dog feared cake, and mocked her with grand manners.",
      },
    },
    Reading {
      mark: :level,
      if_meant: Intent {
        hint: "Osk leans over and taps his nose, one conspirator to another.",
        explanation: `"Partners. Tell her there's a bun in it if she drops the case."`,
        awkwardness: 0,
        memory: "He hoped that the girl would come in on the story.",
      },
      if_delivered: Response {
        reaction: "Sefi giggles, and quietly wipes the icing off the dog.",
        warmth: 2,
        memory: "The uncle told her as a friend that the dog feared cake. Now she says so too.",
      },
    },
    Reading {
      mark: :down,
      if_meant: Intent {
        hint: "Osk wags a finger at her.",
        explanation: `"As to a child who tells tales," says Osk. The dog is sick on his shoe.`,
        awkwardness: 1,
        memory: "He meant it to close the matter.",
      },
      if_delivered: Response {
        reaction: `Sefi says "Yes, Uncle", as a child should, and goes on looking at the crumbs.`,
        warmth: 0,
        memory: "The uncle informed her that the dog feared cake. It had icing on its ears.",
      },
    },
  ],
}
