// The parrot can only cross from one lesson to another on a word that both have, so each scene
// suggests a few words for the players to share.
pub data Scene { title: Text, cues: Text }

pub const all: List<Scene> = [
  Scene { title: "A pirate tries to return a faulty plank", cues: "plank, refund, my, is" },
  Scene { title: "Two ghosts argue over who haunts the bathroom", cues: "bathtub, dead, you, in" },
  Scene { title: "The queen's goose is on trial for treason", cues: "goose, crown, the, was" },
  Scene { title: "A dragon interviews for a job at a bakery", cues: "buns, fire, your, and" },
  Scene { title: "The detective accuses the furniture", cues: "sofa, murder, the, with" },
  Scene { title: "Romeo has climbed the wrong balcony", cues: "love, ladder, my, is" },
  Scene {
    title: "Astronauts hold a meeting about a missing yogurt",
    cues: "yogurt, moon, the, ate",
  },
  Scene { title: "A vampire visits the dentist", cues: "teeth, neck, your, are" },
  Scene { title: "Three witches open a family restaurant", cues: "soup, toad, the, in" },
  Scene { title: "The back half of the stage horse resigns", cues: "horse, dignity, my, and" },
  Scene { title: "A wedding, at which the cake objects", cues: "cake, marry, this, is" },
  Scene { title: "Vikings assemble a flat-pack longship", cues: "screw, Odin, the, for" },
  Scene { title: "A robot meets its sweetheart's parents", cues: "toaster, feelings, your, has" },
  Scene { title: "The king takes far too long to die", cues: "cheese, farewell, my, to" },
  Scene { title: "Penguins plan a jewel heist", cues: "fish, diamond, the, will" },
  Scene { title: "This town is slightly too big for two cowboys", cues: "hat, town, your, is" },
]
