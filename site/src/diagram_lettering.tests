// A font in which each character is as wide as it's high, apart from one that's far wider.
pub fn square_font(text: Str, face: Face) -> Extent {
  width = F64(text.char_count() + 14 * text.chars.list().count(it => it == '\u{fdfd}')) * face.size
  Extent { width, ascent: 0.8 * face.size, descent: 0.2 * face.size }
}

fn in_lines(text: Str, characters: Int) -> List<Text> {
  wrapped(unicode.words(text), line => square_font(line, :plain).width <= 13.0 * F64(characters))
}

test in_lines {
  "Finca Luz", 9        => ["Finca Luz"]
  "Finca \n Luz", 8     => ["Finca ", "Luz"]
  "El Sol de Oro", 6    => ["El Sol ", "de Oro"]
  "A Cacaotera B", 4    => ["A ", "Caca", "oter", "a B"]
  "\u{fdfd}\u{fdfd}", 9 => ["", "\u{fdfd}", "\u{fdfd}"]
  "\u{a0}", 4           => [""]
}

test "the lines have all of a text, and only a single character can be too wide for one" (
  text: Text,
  characters: u8,
) {
  lines = in_lines(text, Int(characters))
  expect lines.join("") == unicode.words(text).join(" ")
  expect lines.all(line => line.trim().char_count() <= max(1, Int(characters)))
}
