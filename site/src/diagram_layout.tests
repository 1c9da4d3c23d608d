import ./supply { sample_trace, tree_of }

fn is_near(a: F64, b: F64) -> Bool { (a - b).abs() < 0.01 }

fn Card.spans(self, top: F64, thickness: F64) -> Bool {
  @y - 0.01 <= top and top + thickness <= @y + @height + 0.01
}

test "the streams fill the batch, each as thick as its share" {
  drawing = Drawing(tree_of(sample_trace()))
  batch = drawing.cards.last() else never
  arriving = drawing.ribbons.filter(ribbon => is_near(ribbon.to_x, batch.x))
  expect arriving.map(it => (it.thickness / batch.height).to_fixed(2))
    == ["0.30", "0.10", "0.30", "0.15", "0.05", "0.10"]
  expect arriving.map(it => ((it.to_y - batch.y) / batch.height).abs().to_fixed(2))
    == ["0.00", "0.30", "0.40", "0.70", "0.85", "0.90"]
  expect arriving.map(it => it.supplier.id()) == ["luz", "peru", "luz", "luz", "peru", "ghana"]
}

test "each ribbon runs from one card's edge to another's" {
  Drawing { cards, ribbons, .. } = Drawing(tree_of(sample_trace()))
  expect ribbons.size == 13
  for it in ribbons {
    expect cards.any(
      card => is_near(card.x + card.width, it.from_x) and card.spans(it.from_y, it.thickness)
    )
    expect cards.any(card => is_near(card.x, it.to_x) and card.spans(it.to_y, it.thickness))
  }
}

test "the cards are all in the picture, and none covers another" {
  drawing = Drawing(tree_of(sample_trace()))
  for i, a in drawing.cards {
    expect a.x >= 0.0 and a.x + a.width <= drawing.width + 0.01
    expect a.y >= 0.0 and a.y + a.height <= drawing.height
    for b in drawing.cards[..i] {
      expect a.x + a.width <= b.x
        or b.x + b.width <= a.x
        or a.y + a.height <= b.y
        or b.y + b.height <= a.y
    }
  }
}

test "a ribbon is drawn equally thick at both ends" {
  ribbon = Ribbon {
    supplier: Supplier { country: :peru, farm_id: none },
    thickness: 5.0,
    from_x: 0.0,
    from_y: 1.0,
    bend_x: 2.0,
    to_x: 8.0,
    to_y: 4.0,
  }

  expect ribbon.outline()
    == "M0.0,1.0 L2.0,1.0 C5.0,1.0 5.0,4.0 8.0,4.0 L8.0,9.0 C5.0,9.0 5.0,6.0 2.0,6.0 L0.0,6.0 Z"
}
