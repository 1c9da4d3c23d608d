// Works out how a drawing opens in its frame: with its text at full size, and the batch in sight.
// Also works out whether it can be read on paper.
import ./diagram_layout { Drawing }
import ./diagram_lettering { Lettered }

// These leave room for the cards' outlines, and keep the zoom buttons off the batch.
pub const side_margin = 2.0
const bottom_margin = 40.0

// A drawing that needs no more zoom than this can be read as it is, and is shown whole.
const slight_zoom = 1.05

pub data Area { width: F64, height: F64 }

pub fn with_margins(drawing: Drawing) -> Area {
  Area { width: drawing.width + 2.0 * side_margin, height: drawing.height + bottom_margin }
}

// The size in pixels to read it at. It grows to fill a wide frame, but never shrinks.
pub fn readable_size(drawing: Drawing, frame_width: F64) -> Area {
  Area { width, height } = with_margins(drawing)
  growth = max(1.0, frame_width / width)
  Area { width: width * growth, height: height * growth }
}

// `whole` is the picture's size when it's zoomed all the way out. It opens `scale` times as large,
// and `x` and `y` say which point is in the middle of the frame, from 0 to 1.
pub data Framing { whole: Area, scale: F64, x: F64, y: F64 }

pub fn Framing.new(drawing: Drawing, frame: Area) -> Framing {
  Area { width, height } = readable_size(drawing, frame.width)
  scale = max(width / frame.width, height / frame.height)
  whole = Area { width: width / scale, height: height / scale }
  if scale <= slight_zoom { return Framing { whole, scale: 1.0, x: 0.5, y: 0.5 } }

  // The batch is at the top right, with its own farms and pools beside it.
  y = min(0.5, frame.height / height / 2.0)
  Framing { whole, scale, x: 1.0 - frame.width / width / 2.0, y }
}

// 176 by 180 mm, which fits on A4 either way up, with margins of half an inch.
const sheet = Area { width: 665.0, height: 680.0 }

// At the last of these, the smallest text is just over 7 points.
const paper_scales = [1.0, 0.9, 0.82]

// `scale` is how many pixels of the paper there are to one of the drawing's.
pub data Printed { drawing: Drawing, size: Area, scale: F64 }

// Draws a tree as large as a sheet allows. Returns none if it would be too small to read.
pub fn on_paper(tree: Lettered) -> Printed? {
  for scale in paper_scales {
    drawing = Drawing(tree, sheet.width / scale - 2.0 * side_margin)
    size = Area { width: with_margins(drawing).width, height: drawing.height }
    if size.width * scale <= sheet.width and size.height * scale <= sheet.height {
      return Printed { drawing, size, scale }
    }
  }

  none
}
