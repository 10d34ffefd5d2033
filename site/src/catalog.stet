// The shop's order book, in which each of the first few orders teaches one thing, and its walk-ins.
import ./invent { invent_order }
import ./order { Order }
import ./shorthand { split, vases_of, whole }

pub type Customer = booked(number: Int) | walk_in(number: Int)

pub data Puzzle {
  customer: Customer,
  title: Text,
  // What the customer said, and the florist's advice.
  note: Text,
  tip: Text,
  order: Order,
  // The fewest moves that fill the order.
  par: Size,
} where order.runs_left_to_right() and order.vases.size >= 2

// Gives none for a number that's not in the book.
pub fn puzzle_for(customer: Customer) -> Puzzle? {
  match customer {
    :booked(_) => order_book.first_where(puzzle => puzzle.customer == customer)
    :walk_in(number) => walk_in_puzzle(number)
  }
}

fn walk_in_puzzle(number: Int) -> Puzzle {
  (order, par) = invent_order(number)
  Puzzle {
    customer: :walk_in(number),
    title: "Off the Street",
    note: "I saw these in a dream. Could you do them while I wait?",
    tip: "This page's address always leads to the same bouquet, so a friend can try it too.",
    order,
    par,
  }
}

pub const order_book: List<Puzzle> = [
  Puzzle {
    customer: :booked(1),
    title: "First Blush",
    note: "One red carnation, please. It's for a buttonhole.",
    tip: "Make the bloom match its ticket. Swap the red vase under the stem. It only drinks when you move, so then keep swapping the other two.",
    order: Order { vases: vases_of("R5 C5 C5"), flowers: [whole(1, 1, "RRR")] },
    par: 4,
  },
  Puzzle {
    customer: :booked(2),
    title: "Rhubarb and Custard",
    note: "Striped, like the sweets my gran kept in her bag.",
    tip: "Each color opens at the heart and pushes the others outward. Drink them in the order on the ticket.",
    order: Order { vases: vases_of("R4 C5 Y4"), flowers: [whole(2, 1, "RYR")] },
    par: 5,
  },
  Puzzle {
    customer: :booked(3),
    title: "Derby Day",
    note: "Half the family supports the Reds, and half the Blues.",
    tip: "A split stem drinks from two vases, and each half dyes its own side of the bloom.",
    order: Order { vases: vases_of("C4 B5 R5 C4"), flowers: [split(2, 1, "RRR", "BBB")] },
    par: 5,
  },
  Puzzle {
    customer: :booked(4),
    title: "Marmalade",
    note: "Something for the breakfast table.",
    tip: "Pour red and yellow together to make orange. There's no unmixing, so drink the yellow first.",
    order: Order { vases: vases_of("R3 Y3 B4"), flowers: [whole(2, 1, "YOO")] },
    par: 5,
  },
  Puzzle {
    customer: :booked(5),
    title: "The Long and the Short",
    note: "One for my sister, who's tall, and one for me.",
    tip: "A long stem delivers late, so feed it first. Both blooms have to be right on the same move.",
    order: Order {
      vases: vases_of("R3 C6 C6 B3"),
      flowers: [whole(3, 1, "BBB"), whole(1, 2, "RRR")],
    },
    par: 6,
  },
  Puzzle {
    customer: :booked(6),
    title: "Second Helpings",
    note: "They're for the twins, who hate to match.",
    tip: "Stems that share a vase drink from left to right. If it runs short, the last in line gets air, which dyes nothing.",
    order: Order { vases: vases_of("R5 Y3 C3"), flowers: [whole(2, 1, "YYR"), whole(2, 1, "CYR")] },
    par: 5,
  },
  Puzzle {
    customer: :booked(7),
    title: "The Last of the Blue",
    note: "Two blue ones. I know you're nearly out.",
    tip: "Clear water takes on whatever it's mixed with, so a little dye can go a long way.",
    order: Order {
      vases: vases_of("C6 B2 R3 C2"),
      flowers: [whole(1, 0, "BBB"), whole(2, 2, "BBB")],
    },
    par: 7,
  },
  Puzzle {
    customer: :booked(8),
    title: "Harlequin",
    note: "It's opening night, and subtle won't do.",
    tip: "One swap can feed both halves of a split stem.",
    order: Order {
      vases: vases_of("R5 Y6 C3 B6"),
      flowers: [split(3, 0, "RBR", "BRB"), whole(1, 3, "YYO")],
    },
    par: 6,
  },
  Puzzle {
    customer: :booked(9),
    title: "Peppermint",
    note: "For the sweet shop's window.",
    tip: "Clear water makes a white ring. An empty vase makes none, and holds a bloom as it is.",
    order: Order {
      vases: vases_of("R4 R5 C3 C5"),
      flowers: [split(2, 0, "RCR", "CRC"), whole(1, 3, "RCR")],
    },
    par: 6,
  },
  Puzzle {
    customer: :booked(10),
    title: "Water Meadow",
    note: "Like the field behind our first house, in May.",
    tip: "A pour stops when the vase is full, and the rest stays behind unmixed.",
    order: Order {
      vases: vases_of("Y4 C5 Y3 B5"),
      flowers: [whole(1, 0, "GGY"), split(2, 1, "BBG", "YYG")],
    },
    par: 6,
  },
  Puzzle {
    customer: :booked(11),
    title: "Good Neighbors",
    note: "We've shared a fence for forty years.",
    tip: "A shared vase goes down by two measures a move.",
    order: Order {
      vases: vases_of("C4 R5 B5 Y4"),
      flowers: [split(2, 0, "RRY", "BBV"), split(2, 1, "BBV", "YYR")],
    },
    par: 7,
  },
  Puzzle {
    customer: :booked(12),
    title: "Standing Ovation",
    note: "The tallest you have, so she can see it from the stage.",
    tip: "A vase with no stem in it keeps its dye until you need it.",
    order: Order {
      vases: vases_of("C5 B5 Y5 -- R3"),
      flowers: [whole(4, 0, "VVB"), whole(1, 2, "YYY"), whole(2, 3, "RRV")],
    },
    par: 8,
  },
  Puzzle {
    customer: :booked(13),
    title: "Three Sunrises",
    note: "One for each morning of our holiday.",
    tip: "The same colors, at three different speeds. Pass the vases from the tallest to the shortest.",
    order: Order {
      vases: vases_of("Y3 C6 R6 Y4"),
      flowers: [whole(1, 0, "ROY"), whole(2, 1, "ROY"), whole(3, 2, "ROY")],
    },
    par: 8,
  },
  Puzzle {
    customer: :booked(14),
    title: "After the Rain",
    note: "She's coming home from the hospital. All the colors, please.",
    tip: "There are three blends to mix, and some are best made before they're needed.",
    order: Order {
      vases: vases_of("Y4 R6 R4 Y7 B7"),
      flowers: [whole(2, 0, "ROO"), whole(3, 2, "YYG"), whole(2, 4, "BBV")],
    },
    par: 8,
  },
  Puzzle {
    customer: :booked(15),
    title: "The Wedding",
    note: "You did my buttonhole once. Would you do the bouquet?",
    tip: "Work backward from the last move. When does each stem have to begin its pattern?",
    order: Order {
      vases: vases_of("C7 R6 R6 B4 Y8"),
      flowers: [split(2, 0, "CRR", "CVV"), whole(4, 2, "YYO"), split(2, 3, "VVC", "RRC")],
    },
    par: 8,
  },
]
