// Draws a supply tree, as a picture and as an outline.
import browser
import locale
import extra/tree_view { Item }
import extra/zoomable { Zoom, Zoomable }
import ../../share/products { blend_code }
import ../../share/traces { BlendTag }
import ../../share/weights { in_grams, percent }
import ./diagram_framing { Area, Framing, side_margin }
import ./diagram_layout { Card, Drawing, usual_width }
import ./supply { Branch, Supplier, Supply }

pub view Diagram(tree: Branch) {
  var frame = Area { width: usual_width, height: 300.0 }
  live drawing = Drawing(tree, @frame.width)
  live framing = Framing(@drawing, @frame)
  var zoom = Zoom()

  // It opens afresh in a frame of another size, or if the tree takes another shape.
  task open_at_batch {
    restart on @framing

    @zoom = Zoom(@framing.scale, @framing.x, @framing.y)
  }

  fn measure(element: HTMLElement) {
    ResizeObserver(_ => {
      box = element.get_bounding_client_rect()
      if box.width > 0.0 and box.height > 0.0 {
        @frame = Area { width: box.width, height: box.height }
      }
    }).observe(element)
  }

  <div
    class="diagram"
    style.--height="{diagram_framing.readable_size(@drawing, @frame.width).height.ceil()}px"
    style.--shape="{@framing.whole.width / @framing.whole.height}"
    on.mount={measure(element)}
  >
    <Zoomable label="Supply diagram" fills zoom={edit @zoom} most={max(8.0, 4.0 * @framing.scale)}>
      <Picture drawing={@drawing} tree={tree} whole={@framing.whole}/>
    </Zoomable>
  </div>
  if @framing.scale > 1.0 {
    <p class="muted screen-only">
      "There's more. Drag the diagram, or use the arrow keys, to move along it."
    </p>
  }
}

view Picture(drawing: Drawing, tree: Branch, whole: Area) {
  live size = diagram_framing.with_margins(drawing)
  var followed: Supplier? = none

  <svg
    width={whole.width}
    height={whole.height}
    viewBox="{-side_margin} 0 {@size.width} {@size.height}"
    role="img"
    aria-label="The farms and blends behind this batch. The outline has the same as text."
  >
    for i, ribbon in drawing.ribbons key i {
      <path
        class="ribbon tinted"
        class.pooled={ribbon.supplier.is_pool()}
        class.followed={@followed == ribbon.supplier}
        style.--hue="{ribbon.supplier.country.hue}"
        d={ribbon.outline()}
        on.pointerenter={@followed = ribbon.supplier}
        on.pointerleave={@followed = none}
      />
    }
    for i, card in drawing.cards key i {
      match card.node {
        :blend(tag) => <BlendCard card={card} tag={tag} is_batch={card.node == tree.node}/>
        :supply(supply) => {
          <SupplyCard
            card={card}
            supply={supply}
            whole={tree.grams}
            class.followed={@followed == supply.supplier}
            on.pointerenter={@followed = supply.supplier}
            on.pointerleave={@followed = none}
          />
        }
      }
    }
  </svg>
}

view SupplyCard(card: Card, supply: Supply, whole: Int, ...g) {
  (upper, lower) = (card.middle() - 3.0, card.middle() + 14.0)
  (start, end) = (card.x + 12.0, card.x + card.width - 12.0)
  <g
    class="supply tinted"
    class.pooled={supply.supplier.is_pool()}
    style.--hue="{supply.supplier.country.hue}"
    ...
  >
    <title>"{supply.name}, {supply.place()}"</title>
    <rect x={card.x} y={card.y} width={card.width} height={card.height} rx="5"/>
    <text class="lead" x={start} y={upper}>{shortened(supply.name, 22)}</text>
    <text class="weight" x={end} y={upper} text-anchor="end">{in_grams(supply.grams)}</text>
    <text class="minor" x={start} y={lower}>{shortened(supply.place(), 34)}</text>
    <text class="minor" x={end} y={lower} text-anchor="end">{percent(supply.grams, whole)}</text>
  </g>
}

view BlendCard(card: Card, tag: BlendTag, is_batch: Bool) {
  center = card.x + card.width / 2.0

  <g class="blend" class.batch={is_batch} text-anchor="middle">
    <title>"Made {locale.date(tag.made_on)}"</title>
    <rect x={card.x} y={card.y} width={card.width} height={card.height} rx="5"/>
    <text class="lead" x={center} y={card.middle() - 3.0}>{tag.product.label}</text>
    <text class="minor" x={center} y={card.middle() + 14.0}>
      "{blend_code(tag.number)} · {in_grams(card.grams)}"
    </text>
  </g>
}

// SVG can't cut text short by itself.
fn shortened(text: Str, room: Int) -> Text {
  if text.char_count() <= room { return text }
  var start = ""
  for character in text.chars {
    if start.char_count() == room - 1 { break }
    start.push_char(character)
  }

  "{start.trim()}…"
}

expect shortened("São Tomé", 8) == "São Tomé" and shortened("São Tomé", 7) == "São To…"

pub view Outline(tree: Branch) {
  <tree_view.Tree items={[item_of(tree, "")]} label="Supply outline"/>
}

// A blend can be in the tree twice, so an item's id is its whole path.
fn item_of(branch: Branch, parent_id: Str) -> Item {
  detail = in_grams(branch.grams)
  match branch.node {
    :blend(tag) => {
      id: Text = "{parent_id}/{tag.number}"
      children = branch.children.map(child => item_of(child, id))
      Item {
        id,
        label: "{tag.product.label} {blend_code(tag.number)}",
        detail,
        children,
        starts_open: true,
      }
    }
    :supply(supply) => {
      id: Text = "{parent_id}/{supply.supplier.id()}"
      children = supply.lots.map(lot => Item {
        id: "{id}/{lot.label}",
        label: lot.label,
        detail: in_grams(lot.grams),
      })

      Item { id, label: "{supply.name}, {supply.place()}", detail, children }
    }
  }
}
