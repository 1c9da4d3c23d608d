// Measures a diagram's words in the page's own font, which takes a browser.
import browser
import ./diagram_lettering { Extent, Lettered }
import ./supply { Branch }

pub fn letter_in_page_font(tree: Branch) -> Lettered {
  family = window.get_computed_style(document.body).font_family
  pen = OffscreenCanvas(1, 1).get_context("2d") else panic("a new canvas has a 2D context")
  pen.text_rendering = :geometric_precision
  diagram_lettering.letter(tree, (text, face) => {
    pen.font = "{face.slant} {face.weight} {face.size}px {family}"
    size = pen.measure_text(text)

    // Stacked accents can reach past the font's own line.
    Extent {
      width: size.width,
      ascent: max(size.font_bounding_box_ascent, size.actual_bounding_box_ascent),
      descent: max(size.font_bounding_box_descent, size.actual_bounding_box_descent),
    }
  })
}
