import ./diagram_layout { lettered }
import ./supply { DrawnFarm, drawn_trace }

// The frame's width in a window of 1,280 by 800, with a scroll bar and with none.
const laptop_widths = [1_094.0, 1_096.0]

// Returns how many pixels a unit of the drawing opens at, and the first and last x in the frame.
fn opening(drawing: Drawing, frame_width: F64) -> (F64, F64, F64) {
  frame = Area {
    width: frame_width,
    height: min(520.0, readable_size(drawing, frame_width).height.ceil()),
  }

  Framing { whole, scale, x, .. } = Framing(drawing, frame)
  width = with_margins(drawing).width
  pixels = whole.width * scale / width
  (middle, reach) = (x * width - side_margin, frame.width / pixels / 2.0)
  (pixels, middle - reach, middle + reach)
}

test "on a laptop, any batch of up to four stages opens whole across, with text of 11 pixels" (
  farms: List<DrawnFarm>,
) {
  for stages in 1..=4 {
    for repeats in [1, 10] {
      tree = lettered(drawn_trace(stages, farms, repeats))
      for width in laptop_widths {
        drawing = Drawing(tree, width)
        (pixels, left, right) = opening(drawing, width)
        expect drawing.cards.all(card => left <= card.x and card.x + card.width <= right)
        expect 11.5 * pixels >= 11.0
      }
    }
  }
}

test "a deeper one opens at full size and at the batch, with 60 pixels between its stages" {
  stages = each(5..=25)
  drawing = Drawing(lettered(drawn_trace(stages, [])), 1_094.0)
  (pixels, _, right) = opening(drawing, 1_094.0)
  expect drawing.width == 280.0 + F64(stages) * 210.0
  expect (pixels - 1.0).abs() < 0.001 and (right - drawing.width - side_margin).abs() < 0.01
}
