// Draws a supply tree, as a picture and as an outline. Each has a copy for paper, which owes
// nothing to the window, the zoom or the branches that are closed, so printing changes none of
// those.
import browser
import locale
import extra/tree_view { Item }
import extra/zoomable { Zoom, Zoomable }
import ../../share/products { blend_code }
import ../../share/traces { BlendTag }
import ../../share/weights { in_grams, percent }
import ./diagram_framing { Area, Framing, Printed, side_margin }
import ./diagram_layout { Card, Drawing, usual_width }
import ./diagram_lettering { Extent, Face, Lettered, Paragraph, supplier_inset }
import ./supply { Branch, Supplier, Supply }

pub view Diagram(tree: Branch) {
  var lettered: Lettered? = none

  // This is a task since a live value can't ask the browser to measure.
  task letter_cards {
    restart on tree

    @lettered = in_page_font(tree)
  }

  live printed = diagram_framing.on_paper(try @lettered)

  if @lettered is some(cards) { <Framed tree={cards}/> }
  if @printed is some(Printed { drawing, size, scale }) {
    <div class="paper-diagram">
      <Picture
        drawing={drawing}
        size={size}
        whole={Area { width: size.width * scale, height: size.height * scale }}
      />
    </div>
  } else {
    <PaperOutline tree={tree}/>
  }
}

fn in_page_font(tree: Branch) -> Lettered {
  family = window.get_computed_style(document.body).font_family
  pen = OffscreenCanvas(1, 1).get_context("2d") else panic("a new canvas has a 2D context")
  pen.text_rendering = :geometric_precision
  diagram_lettering.letter(tree, (text, face) => {
    pen.font = "{face.slant} {face.weight} {face.size}px {family}"
    size = pen.measure_text(text)

    // Stacked accents can reach past the font's own line.
    Extent {
      width: size.width,
      ascent: max(size.font_bounding_box_ascent, size.actual_bounding_box_ascent),
      descent: max(size.font_bounding_box_descent, size.actual_bounding_box_descent),
    }
  })
}

view Framed(tree: Lettered) {
  var frame = Area { width: usual_width, height: 300.0 }
  live drawing = Drawing(tree, @frame.width)
  live framing = Framing(@drawing, @frame)
  var zoom = Zoom()

  // It opens afresh in a frame of another size, or if the tree takes another shape.
  task open_at_batch {
    restart on @framing

    @zoom = Zoom(@framing.scale, @framing.x, @framing.y)
  }

  fn measure(element: HTMLElement) {
    ResizeObserver(_ => {
      box = element.get_bounding_client_rect()
      if box.width > 0.0 and box.height > 0.0 {
        @frame = Area { width: box.width, height: box.height }
      }
    }).observe(element)
  }

  <div
    class="diagram screen-only"
    style.--height="{diagram_framing.readable_size(@drawing, @frame.width).height.ceil()}px"
    on.mount={measure(element)}
  >
    <Zoomable label="Supply diagram" fills zoom={edit @zoom} most={max(8.0, 4.0 * @framing.scale)}>
      <Picture
        drawing={@drawing}
        size={diagram_framing.with_margins(@drawing)}
        whole={@framing.whole}
      />
    </Zoomable>
  </div>
  if @framing.scale > 1.0 {
    <p class="muted screen-only">
      "There's more. Drag the diagram, or use the arrow keys, to move along it."
    </p>
  }
}

// `size` is in the drawing's own units, and `whole` in pixels.
view Picture(drawing: Drawing, size: Area, whole: Area) {
  live batch = drawing.cards.last() else panic("the batch's card is placed last")
  var followed: Supplier? = none

  <svg
    width={whole.width}
    height={whole.height}
    viewBox="{-side_margin} 0 {size.width} {size.height}"
    role="img"
    aria-label="The farms and blends behind this batch. The outline has the same as text."
  >
    for i, ribbon in drawing.ribbons key i {
      <path
        class="ribbon tinted"
        class.pooled={ribbon.supplier.is_pool()}
        class.followed={@followed == ribbon.supplier}
        style.--hue="{ribbon.supplier.country.hue}"
        d={ribbon.outline()}
        on.pointerenter={@followed = ribbon.supplier}
        on.pointerleave={@followed = none}
      />
    }
    for i, card in drawing.cards key i {
      match card.node {
        :blend(tag) => <BlendCard card={card} tag={tag} is_batch={card.node == @batch.node}/>
        :supply(supply) => {
          <SupplyCard
            card={card}
            supply={supply}
            whole={@batch.grams}
            class.followed={@followed == supply.supplier}
            on.pointerenter={@followed = supply.supplier}
            on.pointerleave={@followed = none}
          />
        }
      }
    }
  </svg>
}

view SupplyCard(card: Card, supply: Supply, whole: Int, ...g) {
  (lead, minor, top) = (card.lettering.lead, card.lettering.minor, card.top_of_text())
  (start, end) = (card.x + supplier_inset, card.x + card.width - supplier_inset)
  <g
    class="supply tinted"
    class.pooled={supply.supplier.is_pool()}
    style.--hue="{supply.supplier.country.hue}"
    ...
  >
    <title>"{supply.name}, {supply.place()}"</title>
    <rect x={card.x} y={card.y} width={card.width} height={card.height} rx="5"/>
    <Lines class="lead" paragraph={lead} x={start} top={top}/>
    <Figure class="weight" face={:plain} x={end} y={top + lead.lines[0].baseline}>
      {in_grams(supply.grams)}
    </Figure>
    <Lines class="minor" paragraph={minor} x={start} top={top}/>
    <Figure class="minor" face={:minor} x={end} y={top + minor.lines[0].baseline}>
      {percent(supply.grams, whole)}
    </Figure>
  </g>
}

view BlendCard(card: Card, tag: BlendTag, is_batch: Bool) {
  center = card.x + card.width / 2.0

  <g class="blend" class.batch={is_batch} text-anchor="middle">
    <title>"Made {locale.date(tag.made_on)}"</title>
    <rect x={card.x} y={card.y} width={card.width} height={card.height} rx="5"/>
    <Lines class="lead" paragraph={card.lettering.lead} x={center} top={card.top_of_text()}/>
    <Lines class="minor" paragraph={card.lettering.minor} x={center} top={card.top_of_text()}/>
  </g>
}

view Lines(paragraph: Paragraph, x: F64, top: F64, ...text) {
  Paragraph { face, lines } = paragraph

  <text
    x={x}
    y={top + lines[0].baseline}
    font-size={face.size}
    font-weight={face.weight}
    font-style={face.slant}
    ...
  >
    // Most have one line, and a tree of thousands of cards opens sooner with no <tspan> for it.
    if lines is [line] {
      {line.text}
    } else {
      for i, line in lines key i {
        <tspan x={x} y={top + line.baseline}>{line.text}</tspan>
      }
    }
  </text>
}

view Figure(face: Face, children: view(), ...text) {
  <text font-size={face.size} text-anchor="end" ...>children()</text>
}

pub view Outline(tree: Branch) {
  live batch = item_of(tree, "")

  <tree_view.Tree
    class="supply-outline screen-only"
    style.--levels="{levels_below(@batch)}"
    items={[@batch]}
    label="Supply outline"
  />
  <PaperOutline tree={tree}/>
}

fn levels_below(item: Item) -> Int {
  item.children.map(child => levels_below(child) + 1).max() else 0
}

// A blend can be in the tree twice, so an item's id is its whole path.
fn item_of(branch: Branch, parent_id: Str) -> Item {
  (label, detail) = (label_of(branch), in_grams(branch.grams))
  match branch.node {
    :blend(tag) => {
      id: Text = "{parent_id}/{tag.number}"
      children = branch.children.map(child => item_of(child, id))
      Item { id, label, detail, children, starts_open: true }
    }
    :supply(supply) => {
      id: Text = "{parent_id}/{supply.supplier.id()}"
      children = supply.lots.map(lot => Item {
        id: "{id}/{lot.label}",
        label: lot.label,
        detail: in_grams(lot.grams),
      })

      Item { id, label, detail, children }
    }
  }
}

fn label_of(branch: Branch) -> Text {
  match branch.node {
    :blend(tag) => "{tag.product.label} {blend_code(tag.number)}"
    :supply(supply) => "{supply.name}, {supply.place()}"
  }
}

// A tree_view prints only 10,000 rows, and a tree can have five times that.
view PaperOutline(tree: Branch) {
  <div class="paper-outline">
    for i, row in rows_of(tree, 0) key i {
      <p class.made={row.is_blend} style.--depth="{row.depth}">
        <span>{row.label}</span>" {row.weight}"
      </p>
    }
  </div>
}

data PaperRow { depth: Int, label: Text, weight: Text, is_blend: Bool }

fn rows_of(branch: Branch, depth: Int) -> List<PaperRow> {
  (label, weight) = (label_of(branch), in_grams(branch.grams))
  row = PaperRow { depth, label, weight, is_blend: branch.node is :blend(_) }
  [row] + branch.children.flat_map(child => rows_of(child, depth + 1))
}
