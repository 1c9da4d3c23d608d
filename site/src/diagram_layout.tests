import ../../share/traces { Trace }
import ./diagram_lettering { Extent, letter, square_font }
import ./supply { DrawnFarm, drawn_trace, sample_trace, tree_of }

// In a font that's about as wide as most.
pub fn lettered(batch: Trace) -> Lettered {
  letter(tree_of(batch), (text, face) => {
    square = square_font(text, face)
    Extent { ..square, width: square.width / 2.0 }
  })
}

fn is_near(a: F64, b: F64) -> Bool { (a - b).abs() < 0.01 }

fn Card.spans(self, top: F64, thickness: F64) -> Bool {
  @y - 0.01 <= top and top + thickness <= @y + @height + 0.01
}

test "the streams fill the batch, each as thick as its share" {
  drawing = Drawing(lettered(sample_trace()))
  batch = drawing.cards.last() else never
  arriving = drawing.ribbons.filter(ribbon => is_near(ribbon.to_x, batch.x))
  expect arriving.map(it => (it.thickness / batch.height).to_fixed(2))
    == ["0.10", "0.30", "0.30", "0.10", "0.15", "0.05"]
  expect arriving.map(it => ((it.to_y - batch.y) / batch.height).abs().to_fixed(2))
    == ["0.00", "0.10", "0.40", "0.70", "0.80", "0.95"]
  expect arriving.map(it => it.supplier.id()) == ["ghana", "luz", "luz", "peru", "luz", "peru"]
}

test "each ribbon runs from one card's edge to another's" {
  Drawing { cards, ribbons, .. } = Drawing(lettered(sample_trace()))
  expect ribbons.size == 13
  for it in ribbons {
    expect cards.any(
      card => is_near(card.x + card.width, it.from_x) and card.spans(it.from_y, it.thickness)
    )
    expect cards.any(card => is_near(card.x, it.to_x) and card.spans(it.to_y, it.thickness))
  }
}

test "each card is just one gap from the blend that it went straight into" {
  Drawing { cards, ribbons, .. } = Drawing(lettered(sample_trace()))
  expect ribbons.all(it => is_near(it.to_x - it.from_x, ribbons[0].to_x - ribbons[0].from_x))

  // The batch has 100 g of its own, blend 2 has 300 g, and blend 1 has the rest.
  supplies = cards.filter(card => card.node is :supply(_))
  expect supplies.map(card => (card.grams, card.x.to_fixed(0)))
    == [(100, "506"), (300, "253"), (300, "0"), (100, "0"), (150, "253"), (50, "253")]
}

test "the cards are all in the picture, and none covers another" {
  check_apart(Drawing(lettered(sample_trace())))
}

test "that holds for any tree, in a font so wide that its cards need more lines" (
  farms: List<DrawnFarm>,
) {
  for stages in [1, 3, 25] {
    check_apart(Drawing(letter(tree_of(drawn_trace(stages, farms)), square_font)))
  }
}

fn check_apart(drawing: Drawing) {
  for i, a in drawing.cards {
    expect a.top_of_text() > a.y
    expect a.x >= 0.0 and a.x + a.width <= drawing.width + 0.01
    expect a.y >= 0.0 and a.y + a.height <= drawing.height
    for b in drawing.cards[..i] {
      expect a.x + a.width <= b.x
        or b.x + b.width <= a.x
        or a.y + a.height <= b.y
        or b.y + b.height <= a.y
    }
  }
}

test "a ribbon is drawn equally thick at both ends" {
  ribbon = Ribbon {
    supplier: Supplier { country: :peru, farm_id: none },
    thickness: 5.0,
    from_x: 2.0,
    from_y: 1.0,
    to_x: 8.0,
    to_y: 4.0,
  }

  expect ribbon.outline() == "M2.0,1.0 C5.0,1.0 5.0,4.0 8.0,4.0 L8.0,9.0 C5.0,9.0 5.0,6.0 2.0,6.0 Z"
}
