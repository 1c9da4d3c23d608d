// The names that staff type for buyers, farms and lots.
import unicode

// Two buyers may share a name, and so may two farms. So show one with its town or its region.
pub fn with_place(name: Str, place: Str) -> Text { "{name} ({place})" }

// Two names count as one if they have the same key. It ignores capitals, and what a screen doesn't
// show: which spaces stand between two words, and characters that aren't drawn.
pub fn name_key(name: Str) -> Text {
  drawn = unicode.split_where(name, character => unicode.is_default_ignorable(character)).join("")
  unicode.name_key(unicode.words(drawn).join(" "))
}
