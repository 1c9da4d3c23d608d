// Places a supply tree for drawing, with the batch at the top right, and each farm or pool next to
// the blend that it went straight into. Each supplier's cocoa is a stream that runs through every
// blend on its way, and is as thick as its share of the batch. Each branch has rows of its own, so
// no two streams cross.
import ./diagram_lettering { Lettered, Lettering, blend_width, supplier_width }
import ./levels { levels_below }
import ./supply { Node, Supplier }

const least_height = 50.0
const text_margin = 7.0
const usual_gap = 60.0
const least_gap = 24.0
const row_gap = 8.0
pub const usual_width = 1_040.0
const batch_thickness = 220.0

// A blend is centered on no more of its rows than this, which even the lowest frame can show.
const most_beside = 280.0

pub data Card {
  node: Node,
  grams: Int,
  lettering: Lettering,
  x: F64,
  y: F64,
  width: F64,
  height: F64,
}

pub fn Card.middle(self) -> F64 { @y + @height / 2.0 }

pub fn Card.top_of_text(self) -> F64 { @middle() - @lettering.height / 2.0 }

// One stream between two cards. Each y is its top edge's.
pub data Ribbon {
  supplier: Supplier,
  thickness: F64,
  from_x: F64,
  from_y: F64,
  to_x: F64,
  to_y: F64,
}

// The ribbon's outline, as an SVG path.
pub fn Ribbon.outline(self) -> Text {
  (start, end) = (@from_x, @to_x)
  turn = (start + end) / 2.0
  (from_low, to_low) = (@from_y + @thickness, @to_y + @thickness)
  top = "M{point(start, @from_y)} C{point(turn, @from_y)} {point(turn, @to_y)} {point(end, @to_y)}"
  bottom =
    "L{point(end, to_low)} C{point(turn, to_low)} {point(turn, from_low)} {point(start, from_low)}"
  "{top} {bottom} Z"
}

fn point(x: F64, y: F64) -> Text { "{x.to_fixed(1)},{y.to_fixed(1)}" }

pub data Drawing {
  width: F64,
  height: F64 = 0.0,
  cards: List<Card> = [],
  ribbons: List<Ribbon> = [],
}

// The gaps close up if the tree then fits in `room`, as up to four stages do in the usual width.
// They're whole, so they add up exactly.
pub fn Drawing.new(tree: Lettered, room: F64 = usual_width) -> Drawing {
  stages = F64(levels_below(tree, branch => branch.children[..]))
  fitting = ((min(room, usual_width) - supplier_width) / stages - blend_width).floor()
  gap = if fitting >= least_gap { fitting } else { usual_gap }
  scale = Scale { gap, per_gram: batch_thickness / F64(tree.grams) }
  width = supplier_width + stages * (gap + blend_width)
  var drawing = Drawing { width }
  _ = drawing.place(tree, width, scale)
  drawing
}

data Scale { gap: F64, per_gram: F64 }
data Stream { supplier: Supplier, thickness: F64 }

// A card, and the streams that leave it, from the top down.
data Placed { card: Card, streams: List<Stream> }

// Adds a branch below what's drawn so far. Its card's right edge goes at `right`.
fn Drawing.place(edit self, branch: Lettered, right: F64, scale: Scale) -> Placed {
  (node, grams, lettering, top) = (branch.node, branch.grams, branch.lettering, @height)
  height = max(max(least_height, lettering.height + 2.0 * text_margin), F64(grams) * scale.per_gram)
  if node is :supply(supply) {
    (x, y) = (right - supplier_width, top + row_gap / 2.0)
    card = Card { node, grams, lettering, x, y, width: supplier_width, height }
    @height += height + row_gap
    @cards.push(card)
    return Placed {
      card,
      streams: [Stream { supplier: supply.supplier, thickness: F64(grams) * scale.per_gram }],
    }
  }

  // Its own farms and pools come first, so that no tall branch stands between them and it.
  x = right - blend_width
  var children = List<Placed>()
  for child in branch.children.sorted_by(it => it.node is :blend(_)) {
    children.push(@place(child, x - scale.gap, scale))
  }

  // Its own words may need more room than all that went into it.
  @height = max(@height, top + height + row_gap)
  y = top + (min(@height - top, most_beside) - height) / 2.0
  card = Card { node, grams, lettering, x, y, width: blend_width, height }
  @cards.push(card)
  @connect(children, card, scale)
  Placed { card, streams: children.flat_map(child => child.streams) }
}

fn Drawing.connect(edit self, children: [Placed], parent: Card, scale: Scale) {
  var to_y = top_of_streams(parent, scale)
  for child in children {
    var from_y = top_of_streams(child.card, scale)
    for Stream { supplier, thickness } in child.streams {
      from_x = child.card.x + child.card.width
      @ribbons.push(Ribbon { supplier, thickness, from_x, from_y, to_x: parent.x, to_y })

      from_y += thickness
      to_y += thickness
    }
  }
}

fn top_of_streams(card: Card, scale: Scale) -> F64 {
  card.middle() - F64(card.grams) * scale.per_gram / 2.0
}
