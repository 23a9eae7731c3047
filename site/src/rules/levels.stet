// The canyons, in the order that they teach the game.
import ./canyon { Canyon, Nest, Zone, chute_mouth }
import ./ground { cliff }
import ./rig { Rig, rig_of }

// What the farmer has to offer a player who's stuck: a hint, and a rig that delivers all twelve.
pub data Farmer { hint: Text, solution: Rig }

// A canyon that the player has made has no farmer to ask.
pub type Origin = built_in(Farmer) | made | received(Farmer)

// `id` names the level in saves.
pub data Level {
  id: Text,
  name: Text,
  order: Text,
  canyon: Canyon,
  start: Rig = Rig(),
  origin: Origin,
}

pub fn Level.is_built_in(self) -> Bool { @origin is :built_in(_) }
pub fn Level.is_made(self) -> Bool { @origin is :made }

pub fn Level.farmer(self) -> read Farmer? {
  match @origin {
    :built_in(farmer) | :received(farmer) => farmer
    :made => none
  }
}

pub const levels: List<Level> = [
  first_crossing,
  needle,
  half_and_half,
  toll,
  thin_shells,
  high_pasture,
  three_farms,
]

pub const first_crossing = Level {
  id: "first-crossing",
  name: "First Crossing",
  order: "A dozen eggs to the nest on the far side, please, and still in their shells.",
  canyon: Canyon {
    limit: 30,
    chute: chute_mouth,
    ground: cliff + [(1500, 70), (1570, 190), (1560, 330), (2400, 330)],
    nests: [Nest { x: 1760, y: 330, wants: 12 }],
    zone: Zone { left: 430, right: 1440, bottom: 200, top: 1000 },
    max_beds: 3,
    max_ropes: 0,
  },
  start: rig_of([(530, 680, 24)]),
  origin: :built_in(Farmer {
    hint: "Put a second trampoline where the dotted line comes down, and tilt it until the line ends in the nest.",
    solution: rig_of([(570, 580, 36), (1000, 500, 2)]),
  }),
}

pub const needle = Level {
  id: "needle",
  name: "The Needle",
  order: "There's a rock in the way, and these shells won't stand a long drop.",
  canyon: Canyon {
    limit: 18,
    chute: chute_mouth,
    ground: cliff + [
      (1090, 70), (1160, 380), (1175, 760), (1215, 820), (1250, 730), (1260, 340), (1330, 70),
      (1740, 70), (1810, 280), (2400, 280),
    ],
    nests: [Nest { x: 1990, y: 280, wants: 12 }],
    zone: Zone { left: 430, right: 1690, bottom: 200, top: 1000 },
    max_beds: 4,
    max_ropes: 0,
  },
  origin: :built_in(Farmer {
    hint: "Every bounce loses height, so stay high. Take short hops until you're past the rock.",
    solution: rig_of([(500, 850, 22), (890, 650, -5), (1410, 780, -1)]),
  }),
}

pub const half_and_half = Level {
  id: "half-and-half",
  name: "Half and Half",
  order: "Six to each nest. Eggs all fly alike, until you tie two trampolines together.",
  canyon: Canyon {
    limit: 35,
    chute: chute_mouth,
    ground: cliff + [
      (1080, 70), (1130, 200), (1450, 200), (1500, 70), (1740, 70), (1810, 220), (1800, 380),
      (2400, 380),
    ],
    nests: [Nest { x: 1290, y: 200, wants: 6 }, Nest { x: 1980, y: 380, wants: 6 }],
    zone: Zone { left: 430, right: 1690, bottom: 380, top: 1000 },
    max_beds: 4,
    max_ropes: 1,
  },
  origin: :built_in(Farmer {
    hint: "Tie A to B. An egg that's boosted right over B doesn't tighten A, so a later one gets an ordinary bounce. They'll take turns.",
    solution: rig_of([(540, 800, 14), (910, 730, 15)], ropes: [(0, 1)], interval: 70),
  }),
}

pub const toll = Level {
  id: "toll",
  name: "The Toll",
  order: "The ranger takes one egg as his toll, and the other eleven go on.",
  canyon: Canyon {
    limit: 35,
    chute: chute_mouth,
    ground: cliff
      + [(1260, 70), (1320, 250), (1640, 250), (1680, 70), (1760, 70), (1800, 300), (2400, 300)],
    nests: [Nest { x: 1480, y: 250, wants: 1 }, Nest { x: 1970, y: 300, wants: 11 }],
    zone: Zone { left: 430, right: 1690, bottom: 420, top: 1000 },
    max_beds: 3,
    max_ropes: 1,
  },
  origin: :built_in(Farmer {
    hint: "Tie A to B. Then set the interval so that each egg lands on A just after the one before it has landed on B. Only the first gets no boost.",
    solution: rig_of([(450, 850, 15), (1110, 660, -4)], ropes: [(0, 1)], interval: 160),
  }),
}

pub const thin_shells = Level {
  id: "thin-shells",
  name: "Thin Shells",
  order: "These shells are like paper, and the poles are short. Find them a soft landing.",
  canyon: Canyon {
    limit: 9,
    chute: chute_mouth,
    ground: cliff + [(1380, 70), (1440, 180), (1430, 300), (2400, 300)],
    nests: [Nest { x: 1610, y: 300, wants: 12 }],
    zone: Zone { left: 430, right: 1310, bottom: 200, top: 620 },
    max_beds: 2,
    max_ropes: 1,
  },
  origin: :built_in(Farmer {
    hint: "Meet the egg with a steep bed, so that it only glances off. That bed's partner goes slack 0.6 s later, and a slack bed is soft.",
    solution: rig_of([(600, 610, 44), (960, 370, 7)], ropes: [(0, 1)], interval: 220),
  }),
}

pub const high_pasture = Level {
  id: "high-pasture",
  name: "High Pasture",
  order: "It's a long way, and hardly downhill. You can't afford to waste a landing.",
  canyon: Canyon {
    limit: 35,
    chute: chute_mouth,
    ground: cliff + [(1700, 70), (1790, 300), (1775, 520), (1810, 840), (2400, 840)],
    nests: [Nest { x: 1980, y: 840, wants: 12 }],
    zone: Zone { left: 430, right: 1660, bottom: 200, top: 1000 },
    max_beds: 3,
    max_ropes: 1,
  },
  origin: :built_in(Farmer {
    hint: "An untied bed wastes what a rope would pass on. Look after the first egg and the last, which have only one neighbor to help them.",
    solution: rig_of(
      [(460, 910, 24), (860, 670, 3), (1500, 700, -8)],
      ropes: [(1, 2)],
      interval: 70,
    ),
  }),
}

pub const three_farms = Level {
  id: "three-farms",
  name: "Three Farms",
  order: "Word has got around. Four eggs each, and take everything in the shed.",
  canyon: Canyon {
    limit: 35,
    chute: chute_mouth,
    ground: cliff + [
      (820, 70), (860, 160), (1180, 160), (1210, 70), (1300, 70), (1340, 220), (1660, 220),
      (1700, 70), (1780, 70), (1830, 280), (2400, 280),
    ],
    nests: [
      Nest { x: 1020, y: 160, wants: 4 },
      Nest { x: 1500, y: 220, wants: 4 },
      Nest { x: 2000, y: 280, wants: 4 },
    ],
    zone: Zone { left: 430, right: 1900, bottom: 400, top: 1000 },
    max_beds: 6,
    max_ropes: 3,
  },
  origin: :built_in(Farmer {
    hint: "A bed can be tight, slack or at rest, so even one rope can make three streams. Then give a stream a trampoline of its own, to steer it home.",
    solution: rig_of(
      [(460, 1000, 14), (790, 720, 4), (1620, 650, -8)],
      ropes: [(0, 1)],
      interval: 145,
    ),
  }),
}
