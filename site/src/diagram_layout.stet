// Places a supply tree for drawing, with its farms and pools down the left and the batch on the
// right. Each supplier's cocoa is a stream that runs through every blend on its way, and is as
// thick as its share of the batch. Each branch has rows of its own, so no two streams cross.
import ./supply { Branch, Node, Supplier }

const supplier_width = 280.0
const blend_width = 150.0
const least_height = 50.0
const least_gap = 60.0
const row_gap = 8.0
pub const usual_width = 1_040.0
const batch_thickness = 220.0

pub data Card { node: Node, grams: Int, x: F64, y: F64, width: F64, height: F64 }

pub fn Card.middle(self) -> F64 { @y + @height / 2.0 }

// One stream between two cards. It's level from `from_x` to `bend_x`, and each y is its top edge's.
pub data Ribbon {
  supplier: Supplier,
  thickness: F64,
  from_x: F64,
  from_y: F64,
  bend_x: F64,
  to_x: F64,
  to_y: F64,
}

// The ribbon's outline, as an SVG path.
pub fn Ribbon.outline(self) -> Text {
  (start, bend, end) = (@from_x, @bend_x, @to_x)
  turn = (bend + end) / 2.0
  (from_low, to_low) = (@from_y + @thickness, @to_y + @thickness)
  top = "M{point(start, @from_y)} L{point(bend, @from_y)} C{point(turn, @from_y)} {point(turn, @to_y)} {point(end, @to_y)}"
  bottom =
    "L{point(end, to_low)} C{point(turn, to_low)} {point(turn, from_low)} {point(bend, from_low)}"
  "{top} {bottom} L{point(start, from_low)} Z"
}

fn point(x: F64, y: F64) -> Text { "{x.to_fixed(1)},{y.to_fixed(1)}" }

pub data Drawing {
  width: F64,
  height: F64 = 0.0,
  cards: List<Card> = [],
  ribbons: List<Ribbon> = [],
}

// The gaps close up to fit in `room`, as far as they can.
pub fn Drawing.new(tree: Branch, room: F64 = usual_width) -> Drawing {
  stages = F64(stages_in(tree))
  gap = max(least_gap, (min(room, usual_width) - supplier_width) / stages - blend_width)
  scale = Scale { gap, per_gram: batch_thickness / F64(tree.grams) }
  width = supplier_width + stages * (gap + blend_width)
  var drawing = Drawing { width }
  _ = drawing.place(tree, width - blend_width, scale)
  drawing
}

data Scale { gap: F64, per_gram: F64 }
data Stream { supplier: Supplier, thickness: F64 }

// A card, and the streams that leave it, from the top down.
data Placed { card: Card, streams: List<Stream> }

fn stages_in(branch: Branch) -> Int {
  branch.children.map(child => stages_in(child) + 1).max() else 0
}

// Adds a branch below what's drawn so far. If it's a blend, its card goes at `x`.
fn Drawing.place(edit self, branch: Branch, x: F64, scale: Scale) -> Placed {
  (node, grams, top) = (branch.node, branch.grams, @height)
  height = max(least_height, F64(grams) * scale.per_gram)
  if node is :supply(supply) {
    card = Card { node, grams, x: 0.0, y: top + row_gap / 2.0, width: supplier_width, height }
    @height += height + row_gap
    @cards.push(card)
    return Placed {
      card,
      streams: [Stream { supplier: supply.supplier, thickness: F64(grams) * scale.per_gram }],
    }
  }

  var children = List<Placed>()
  for child in branch.children {
    children.push(@place(child, x - scale.gap - blend_width, scale))
  }

  card = Card { node, grams, x, y: (top + @height - height) / 2.0, width: blend_width, height }
  @cards.push(card)
  @connect(children, card, scale)
  Placed { card, streams: children.flat_map(child => child.streams) }
}

fn Drawing.connect(edit self, children: [Placed], parent: Card, scale: Scale) {
  var to_y = top_of_streams(parent, scale)
  for child in children {
    var from_y = top_of_streams(child.card, scale)
    for Stream { supplier, thickness } in child.streams {
      from_x = child.card.x + child.card.width
      @ribbons.push(Ribbon {
        supplier,
        thickness,
        from_x,
        from_y,
        bend_x: parent.x - scale.gap,
        to_x: parent.x,
        to_y,
      })

      from_y += thickness
      to_y += thickness
    }
  }
}

fn top_of_streams(card: Card, scale: Scale) -> F64 {
  card.middle() - F64(card.grams) * scale.per_gram / 2.0
}
