// Draws a supply tree that has been laid out, as SVG.
import locale
import ../../share/traces { BlendTag }
import ../../share/weights { in_grams, percent }
import ./diagram_framing { Area, side_margin }
import ./diagram_layout { Card, Drawing }
import ./diagram_lettering { Face, Paragraph, supplier_inset }
import ./supply { Supplier, Supply }

// `size` is in the drawing's own units, and `whole` in pixels.
pub view Picture(drawing: Drawing, size: Area, whole: Area) {
  live batch = drawing.cards.last() else panic("the batch's card is placed last")
  var followed: Supplier? = none

  <svg
    width={whole.width}
    height={whole.height}
    viewBox="{-side_margin} 0 {size.width} {size.height}"
    role="img"
    aria-label="The farms and blends behind this batch. The outline has the same as text."
  >
    for i, ribbon in drawing.ribbons key i {
      <path
        class="ribbon tinted"
        class.pooled={ribbon.supplier.is_pool()}
        class.followed={@followed == ribbon.supplier}
        style.--hue="{ribbon.supplier.country.hue}"
        d={ribbon.outline()}
        on.pointerenter={@followed = ribbon.supplier}
        on.pointerleave={@followed = none}
      />
    }
    for i, card in drawing.cards key i {
      match card.node {
        :blend(tag) => <BlendCard card={card} tag={tag} is_batch={card.node == @batch.node}/>
        :supply(supply) => {
          <SupplyCard
            card={card}
            supply={supply}
            whole={@batch.grams}
            class.followed={@followed == supply.supplier}
            on.pointerenter={@followed = supply.supplier}
            on.pointerleave={@followed = none}
          />
        }
      }
    }
  </svg>
}

view SupplyCard(card: Card, supply: Supply, whole: Int, ...g) {
  (lead, minor, top) = (card.lettering.lead, card.lettering.minor, card.top_of_text())
  (start, end) = (card.x + supplier_inset, card.x + card.width - supplier_inset)
  <g
    class="supply tinted"
    class.pooled={supply.supplier.is_pool()}
    style.--hue="{supply.supplier.country.hue}"
    ...
  >
    <title>{supply.title()}</title>
    <rect x={card.x} y={card.y} width={card.width} height={card.height} rx="5"/>
    <Lines class="lead" paragraph={lead} x={start} top={top}/>
    <Figure class="weight" face={:plain} x={end} y={top + lead.lines[0].baseline}>
      {in_grams(supply.grams)}
    </Figure>
    <Lines class="minor" paragraph={minor} x={start} top={top}/>
    <Figure class="minor" face={:minor} x={end} y={top + minor.lines[0].baseline}>
      {percent(supply.grams, whole)}
    </Figure>
  </g>
}

view BlendCard(card: Card, tag: BlendTag, is_batch: Bool) {
  center = card.x + card.width / 2.0

  <g class="blend" class.batch={is_batch} text-anchor="middle">
    <title>"Made {locale.date(tag.made_on)}"</title>
    <rect x={card.x} y={card.y} width={card.width} height={card.height} rx="5"/>
    <Lines class="lead" paragraph={card.lettering.lead} x={center} top={card.top_of_text()}/>
    <Lines class="minor" paragraph={card.lettering.minor} x={center} top={card.top_of_text()}/>
  </g>
}

view Lines(paragraph: Paragraph, x: F64, top: F64, ...text) {
  Paragraph { face, lines } = paragraph

  <text
    x={x}
    y={top + lines[0].baseline}
    font-size={face.size}
    font-weight={face.weight}
    font-style={face.slant}
    ...
  >
    // Most have one line, and a tree of thousands of cards opens sooner with no <tspan> for it.
    if lines is [line] {
      {line.text}
    } else {
      for i, line in lines key i {
        <tspan x={x} y={top + line.baseline}>{line.text}</tspan>
      }
    }
  </text>
}

view Figure(face: Face, children: view(), ...text) {
  <text font-size={face.size} text-anchor="end" ...>children()</text>
}
