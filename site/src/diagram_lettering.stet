// Sets the words of each card in lines that fit it. SVG can't wrap text by itself, and a count of
// characters says little about their width, so each line is measured.
import unicode
import ../../share/codes { blend_code }
import ../../share/weights { in_grams, percent }
import ./supply { Branch, Node }

pub const supplier_width = 280.0
pub const blend_width = 150.0

// The room that's kept between the text and a card's sides, and between two texts.
pub const supplier_inset = 12.0
const blend_inset = 6.0
const column_gap = 10.0
const line_gap = 3.0

pub table Face | size: F64 | weight: Int | slant: Literal {
  name         | 13.0      | 600         | "normal"
  pool         | 13.0      | 400         | "italic"
  batch        | 14.0      | 600         | "normal"
  plain        | 13.0      | 400         | "normal"
  minor        | 11.5      | 400         | "normal"
}

// How much room some text takes. `ascent` is above its baseline, and `descent` below.
pub data Extent { width: F64, ascent: F64, descent: F64 }

// `baseline` is measured from the top of the card's first line.
pub data Line { text: Text, baseline: F64 }

// It has at least one line.
pub data Paragraph { face: Face, lines: List<Line> }

// A farm's or a pool's card has its weight beside the first line of `lead`, and its percentage
// beside the first of `minor`.
pub data Lettering { lead: Paragraph, minor: Paragraph, height: F64 }

// A Branch, with the words for its card.
pub data Lettered { node: Node, grams: Int, lettering: Lettering, children: List<Lettered> }

pub fn letter(tree: Branch, measure: fn(Str, Face) -> Extent) -> Lettered {
  letter_branch(tree, tree, measure)
}

fn letter_branch(branch: Branch, batch: Branch, measure: fn(Str, Face) -> Extent) -> Lettered {
  var top = 0.0
  (lead, minor) = match branch.node {
    :supply(supply) => {
      room = supplier_width - 2.0 * supplier_inset - column_gap
      by_weight = room - measure(in_grams(supply.grams), :plain).width
      by_percent = room - measure(percent(supply.grams, batch.grams), :minor).width
      face: Face = if supply.supplier.is_pool() { :pool } else { :name }
      name = set(unicode.words(supply.name), face, by_weight, edit top, measure)
      (name, set(unicode.words(supply.place()), :minor, by_percent, edit top, measure))
    }
    :blend(tag) => {
      room = blend_width - 2.0 * blend_inset
      face: Face = if branch.node == batch.node { :batch } else { :name }
      product = set(unicode.words(tag.product.label), face, room, edit top, measure)
      (code, weight) = ("{blend_code(tag.number)} ·", in_grams(branch.grams))
      (product, set([code, weight], :minor, room, edit top, measure))
    }
  }

  Lettered {
    node: branch.node,
    grams: branch.grams,
    lettering: Lettering { lead, minor, height: top - line_gap },
    children: branch.children.map(child => letter_branch(child, batch, measure)),
  }
}

// Sets a paragraph that begins at `top`, and moves that to where the next may begin.
fn set(
  words: [Str],
  face: Face,
  room: F64,
  edit top: F64,
  measure: fn(Str, Face) -> Extent,
) -> Paragraph {
  var lines = List<Line>()
  for text in wrapped(words, line => measure(line, face).width <= room) {
    Extent { ascent, descent, .. } = measure(text, face)
    lines.push(Line { text, baseline: top + ascent })
    top += ascent + descent + line_gap
  }

  Paragraph { face, lines }
}

// A line keeps the space that it ends at, so the lines join up to the whole text. A word that's
// too long is broken. If even its first character is, that leaves an empty line before it, and so
// it's never beside the weight.
fn wrapped(words: [Str], fits: fn(Str) -> Bool) -> List<Text> {
  whole = words.join(" ")
  if fits(whole) { return [whole] }

  var lines = List<Text>(), line = ""
  for at, word in words {
    if at > 0 {
      if fits("{line} {word}") {
        line.add(" {word}")
        continue
      }

      lines.push("{replace(edit line, "")} ")
    }

    for character in word.chars {
      if not fits("{line}{character}") { lines.push(replace(edit line, "")) }
      line.push_char(character)
    }
  }

  lines + [line]
}
