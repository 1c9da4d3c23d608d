// Shows a supply tree as a diagram: in a frame that moves and zooms, and as a copy for paper. That
// copy owes nothing to the window or the zoom, so printing changes neither.
//
// diagram_font and diagram_lettering set each card's words, diagram_layout places the cards,
// diagram_framing fits them to a frame or a sheet, and diagram_picture draws them.
import browser
import extra/zoomable { Zoom, Zoomable }
import ./diagram_font { letter_in_page_font }
import ./diagram_framing { Area, Framing, Printed }
import ./diagram_layout { Drawing, usual_width }
import ./diagram_lettering { Lettered }
import ./diagram_picture { Picture }
import ./outline { PaperOutline, item_of }
import ./supply { Branch }

pub view Diagram(tree: Branch) {
  var lettered: Lettered? = none

  // This is a task since a live value can't ask the browser to measure.
  task letter_cards {
    restart on tree

    @lettered = letter_in_page_font(tree)
  }

  live printed = diagram_framing.on_paper(try @lettered)

  if @lettered is some(cards) { <Framed tree={cards}/> }
  if @printed is some(Printed { drawing, size, scale }) {
    <div class="paper-diagram paper-only">
      <Picture
        drawing={drawing}
        size={size}
        whole={Area { width: size.width * scale, height: size.height * scale }}
      />
    </div>
  } else {
    <PaperOutline batch={item_of(tree)}/>
  }
}

view Framed(tree: Lettered) {
  var frame = Area { width: usual_width, height: 300.0 }
  live drawing = Drawing(tree, @frame.width)
  live framing = Framing(@drawing, @frame)
  var zoom = Zoom()

  // It opens afresh in a frame of another size, or if the tree takes another shape.
  task open_at_batch {
    restart on @framing

    @zoom = Zoom(@framing.scale, @framing.x, @framing.y)
  }

  fn measure(element: HTMLElement) {
    ResizeObserver(_ => {
      box = element.get_bounding_client_rect()
      if box.width > 0.0 and box.height > 0.0 {
        @frame = Area { width: box.width, height: box.height }
      }
    }).observe(element)
  }

  <div
    class="diagram screen-only"
    style.--height="{diagram_framing.readable_size(@drawing, @frame.width).height.ceil()}px"
    on.mount={measure(element)}
  >
    <Zoomable label="Supply diagram" fills zoom={edit @zoom} most={max(8.0, 4.0 * @framing.scale)}>
      <Picture
        drawing={@drawing}
        size={diagram_framing.with_margins(@drawing)}
        whole={@framing.whole}
      />
    </Zoomable>
  </div>
  if @framing.scale > 1.0 {
    <p class="muted screen-only">
      "There's more. Drag the diagram, or use the arrow keys, to move along it."
    </p>
  }
}
