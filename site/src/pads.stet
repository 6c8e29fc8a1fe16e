// The pads, from easiest to hardest. Each one's pages are drawn from left to right.
import ./game { Pad }
import ./maze { read_mazes }

pub const pads: List<Pad> = [
  Pad {
    title: "First Impression",
    note: "Get the pencil to the red ring on each page. "
      + "Watch what your strokes do to the sheet beneath.",
    allowance: 7,
    fewest: 5,
    mazes: read_mazes("""
      +-+-+-+-+  +-+-+-+-+
      | |     |  |       |
      + + +-+ +  + + +-+ +
      | |O  | |  | | |   |
      + + + + +  + + + + +
      |   |   |  |   |S| |
      + + +-+ +  + + + + +
      |S      |  |O  |   |
      +-+-+-+-+  +-+-+-+-+
      """),
  },
  Pad {
    title: "Bear Down",
    note: "A light stroke dents one sheet, and a hard one dents two. "
      + "Light strokes alone won't finish this pad.",
    allowance: 8,
    fewest: 7,
    mazes: read_mazes("""
      +-+-+-+-+-+  +-+-+-+-+-+  +-+-+-+-+-+
      |   |     |  | |       |  |         |
      + + + + + +  + + +-+ + +  + +-+ + + +
      |  S  | | |  |   |     |  |   | | | |
      + + +-+ + +  + + + +-+-+  + + + + + +
      | |       |  |O        |  | |S  |   |
      + + + +-+ +  +-+ + + + +  + +-+-+ + +
      |       |O|  |    S| | |  |         |
      + +-+-+ + +  + + +-+ + +  +-+ + +-+ +
      |         |  |         |  |O        |
      +-+-+-+-+-+  +-+-+-+-+-+  +-+-+-+-+-+
      """),
  },
  Pad {
    title: "The Long Way Round",
    note: "The quickest way through the first page is a poor way through the pad.",
    allowance: 6,
    fewest: 5,
    mazes: read_mazes("""
      +-+-+-+-+-+  +-+-+-+-+-+
      |   |  O  |  |  O|     |
      + + + +-+ +  + + + + + +
      |  S      |  |   |  S| |
      + + +-+ + +  + + +-+ + +
      | | |   | |  |   |   | |
      + + + +-+ +  + + + +-+ +
      | | |     |  | | |     |
      + + +-+ + +  + + + +-+ +
      |         |  |         |
      +-+-+-+-+-+  +-+-+-+-+-+
      """),
  },
  Pad {
    title: "Light Touch",
    note: "Some dents help and some lead you astray. "
      + "Press hard only where the last page wants it.",
    allowance: 8,
    fewest: 7,
    mazes: read_mazes("""
      +-+-+-+-+-+  +-+-+-+-+-+  +-+-+-+-+-+
      |         |  |   |     |  |   |     |
      +-+ +-+-+ +  + + + + + +  + + + + + +
      |      O  |  |     |   |  |   |   | |
      + + + +-+-+  + + + +-+ +  + +-+ + + +
      | |   |   |  | | |     |  |O      | |
      + + +-+ + +  + + + +-+ +  + +-+ +-+ +
      |        S|  |  O  |  S|  |     |S  |
      + + +-+-+ +  + +-+ + + +  + +-+ + + +
      |         |  |     |   |  |     |   |
      +-+-+-+-+-+  +-+-+-+-+-+  +-+-+-+-+-+
      """),
  },
  Pad {
    title: "Crossroads",
    note: "Where grooves meet, the pencil takes the deeper one. A hard stroke cuts twice as "
      + "deep.",
    allowance: 7,
    fewest: 6,
    mazes: read_mazes("""
      +-+-+-+-+-+  +-+-+-+-+-+
      |     |   |  |   |     |
      + +-+ + + +  + + + + + +
      | |   |   |  | |      O|
      + + +-+ + +  + +-+-+ +-+
      |  S      |  |         |
      +-+-+ + + +  + + + +-+ +
      |   | |O  |  | | | |S  |
      + + + +-+ +  + + + + + +
      |         |  |     |   |
      +-+-+-+-+-+  +-+-+-+-+-+
      """),
  },
  Pad {
    title: "Dead Heat",
    note: "Where grooves are equally deep, the pencil goes straight on.",
    allowance: 9,
    fewest: 8,
    mazes: read_mazes("""
      +-+-+-+-+-+  +-+-+-+-+-+  +-+-+-+-+-+
      |     |   |  |     |   |  |     |   |
      + +-+ + + +  + +-+ + + +  + +-+ + + +
      |        S|  |  O      |  | |      S|
      + +-+ + + +  + +-+-+ + +  + + + + +-+
      | |  O|   |  |      S  |  |         |
      + + +-+ +-+  +-+ +-+-+ +  + +-+ +-+ +
      |   |     |  |   |   | |  | |    O  |
      + +-+ + + +  + + + + + +  + + +-+-+ +
      |     |   |  |     |   |  |   |     |
      +-+-+-+-+-+  +-+-+-+-+-+  +-+-+-+-+-+
      """),
  },
  Pad {
    title: "Carbon Copy",
    note: "Four pages. Each one hands something on to the next.",
    allowance: 11,
    fewest: 10,
    mazes: read_mazes("""
      +-+-+-+-+-+  +-+-+-+-+-+  +-+-+-+-+-+  +-+-+-+-+-+
      |     |   |  |     |   |  |O        |  | |    S  |
      + + + + + +  + + + + + +  +-+ + + + +  + + + + + +
      | |   |   |  |  O|     |  |     | | |  |O| |     |
      + + + +-+ +  +-+-+ +-+ +  + + + + + +  + +-+ +-+ +
      |      S  |  |         |  | |       |  |   |     |
      +-+-+ +-+-+  + +-+-+ +-+  + +-+-+-+-+  +-+ + + +-+
      |         |  |     |   |  |  S|     |  |         |
      + +-+ + + +  + + + + + +  + + + + + +  + + + + + +
      |    O  | |  |    S|   |  |     |   |  | |   |   |
      +-+-+-+-+-+  +-+-+-+-+-+  +-+-+-+-+-+  +-+-+-+-+-+
      """),
  },
  Pad {
    title: "Second Thoughts",
    note: "Dents add up, so a line that you go over again leaves a deeper groove.",
    allowance: 10,
    fewest: 9,
    mazes: read_mazes("""
      +-+-+-+-+-+-+  +-+-+-+-+-+-+  +-+-+-+-+-+-+
      |       |   |  |       |   |  |S    |     |
      + + + + + + +  + + + + + + +  + + + + + + +
      | |S        |  | |         |  |         | |
      + +-+-+ + + +  + + + + +-+ +  +-+ + + + + +
      | |         |  |   | |O    |  |     |     |
      + +-+-+ +-+ +  + +-+ + +-+ +  + +-+-+ + +-+
      |   |     | |  | |         |  |     |    O|
      + +-+ + + + +  + + + + + + +  +-+-+ + + + +
      |     |     |  |       |   |  |   |     | |
      +-+ +-+ + + +  +-+-+-+-+-+ +  + + + + +-+ +
      |      O    |  |      S    |  |     |     |
      +-+-+-+-+-+-+  +-+-+-+-+-+-+  +-+-+-+-+-+-+
      """),
  },
  Pad {
    title: "Scenic Route",
    note: "Spend a stroke that a page doesn't need, and you may get it back twice.",
    allowance: 9,
    fewest: 8,
    mazes: read_mazes("""
      +-+-+-+-+-+-+  +-+-+-+-+-+-+  +-+-+-+-+-+-+
      |      O    |  |   |       |  |  O        |
      +-+ +-+ + + +  + + + + +-+ +  + + +-+-+ + +
      |     |   | |  |     |     |  |   |     | |
      + + +-+ +-+ +  + +-+ + + + +  +-+-+ + + + +
      |     |   | |  |   | | |   |  |         | |
      + + + + + + +  + +-+ + + + +  + +-+ +-+-+ +
      |       |   |  |           |  |  S| |     |
      +-+ + +-+ + +  + +-+-+ + + +  + + + + +-+ +
      |S        | |  | |     |O  |  |           |
      + +-+ + + + +  + + + + + + +  + + + + + + +
      |   |   |   |  | |S    |   |  |       |   |
      +-+-+-+-+-+-+  +-+-+-+-+-+-+  +-+-+-+-+-+-+
      """),
  },
  Pad {
    title: "Paper Trail",
    note: "Start by looking at the last page, and ask what it would like to be given.",
    allowance: 12,
    fewest: 11,
    mazes: read_mazes("""
      +-+-+-+-+-+-+  +-+-+-+-+-+-+  +-+-+-+-+-+-+  +-+-+-+-+-+-+
      |   |       |  |      O|   |  |     |     |  |   |       |
      + + +-+-+ + +  + +-+-+ + + +  + + + + +-+ +  + + + +-+ + +
      |         | |  |         | |  |    O| |   |  |  O  |   | |
      + +-+ + + + +  + +-+ + +-+ +  + + + + + + +  + + +-+ +-+ +
      |      O|   |  | |     |   |  |     |     |  |     |     |
      +-+-+ + + + +  +-+ + + + + +  + +-+ + +-+ +  +-+-+ + +-+ +
      |     |     |  |       |   |  |   | |    S|  |         | |
      + + + + + + +  + +-+ + +-+ +  + + + + +-+ +  + + + + + + +
      | | | |     |  | |S        |  | |         |  | |         |
      + + + +-+ + +  + + +-+-+ + +  + + +-+-+ +-+  + + +-+-+ + +
      |    S  |   |  |           |  |           |  |    S      |
      +-+-+-+-+-+-+  +-+-+-+-+-+-+  +-+-+-+-+-+-+  +-+-+-+-+-+-+
      """),
  },
  Pad {
    title: "Foolscap",
    note: "A bigger sheet has longer slides, and more room to go wrong.",
    allowance: 12,
    fewest: 11,
    mazes: read_mazes("""
      +-+-+-+-+-+-+-+  +-+-+-+-+-+-+-+  +-+-+-+-+-+-+-+  +-+-+-+-+-+-+-+
      | |   |S      |  |     |       |  |             |  |         | | |
      + + + +-+ + + +  + +-+ + + + + +  + + +-+ + + + +  + +-+ + + + + +
      | |           |  |    S    | | |  | |   |   |   |  |         |   |
      + + +-+ + + + +  + +-+-+-+ + + +  + +-+ + + + +-+  + +-+ + + + + +
      |   |       | |  |   |       | |  | |   |   |   |  | |         | |
      + + + +-+ +-+ +  + + + + + + + +  + + + + + +-+ +  + + + + + + +-+
      |   |O| |     |  |     |   |   |  | | | |       |  |     |   |  O|
      + + + + +-+ + +  + +-+-+ + + + +  + + + + + +-+-+  + + + + + +-+ +
      |       |   | |  |   |      O  |  |             |  |       |     |
      + + + + + + + +  +-+ + + + + + +  +-+-+ + + + + +  + + +-+-+ + + +
      | |   |       |  | |     | |   |  |       |     |  |S    |     | |
      + + + +-+ +-+ +  + +-+ + + +-+ +  + + + + + + + +  + +-+ + +-+-+ +
      |   |         |  |             |  | |S      |  O|  |       |     |
      +-+-+-+-+-+-+-+  +-+-+-+-+-+-+-+  +-+-+-+-+-+-+-+  +-+-+-+-+-+-+-+
      """),
  },
  Pad {
    title: "Palimpsest",
    note: "Five pages, each written through the ones before it.",
    allowance: 13,
    fewest: 12,
    mazes: read_mazes("""
      +-+-+-+-+-+-+  +-+-+-+-+-+-+  +-+-+-+-+-+-+  +-+-+-+-+-+-+  +-+-+-+-+-+-+
      |           |  |     |     |  |           |  |           |  |   |      S|
      + + + + + + +  + + + + + + +  + +-+ +-+ + +  + + + +-+ + +  + + + +-+ + +
      |  S        |  | |         |  |   |   | | |  |O|   |     |  |O    |   | |
      +-+ + + + + +  + +-+ + + + +  + + + + + + +  +-+-+ + + + +  +-+ + + + + +
      | | |     | |  | |S  | |   |  |   |   |   |  |     |   | |  |   |       |
      + + + + +-+ +  + +-+-+ + +-+  + + + +-+-+ +  + +-+ +-+-+ +  + +-+ + +-+ +
      |   |     | |  |          O|  |   |  O    |  |        S| |  |           |
      + +-+-+-+ + +  + + + + + + +  + +-+ + +-+ +  + +-+ + + + +  + +-+-+ + + +
      | | |       |  | |   |     |  |           |  | |         |  |       |   |
      + + + +-+ + +  + + + + +-+ +  + +-+ + + + +  + + +-+ + + +  + + + + +-+ +
      |O  |       |  |   |   |   |  |S    |     |  |           |  | |   |     |
      +-+-+-+-+-+-+  +-+-+-+-+-+-+  +-+-+-+-+-+-+  +-+-+-+-+-+-+  +-+-+-+-+-+-+
      """),
  },
]
