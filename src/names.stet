// Says when two names are the same to a reader. Companions are chosen by name, so no two members
// may have such names.
import unicode

pub fn is_same_name(one: Str, other: Str) -> Bool { name_key(one) == name_key(other) }

// Leaves out what a reader wouldn't see, such as a zero-width mark, or the kind of space or
// apostrophe.
pub fn name_key(name: Str) -> Text {
  visible = unicode.split_where(name, is_invisible).join("").replace(blank_braille, " ")
  folded = unicode.words(unicode.name_key(unicode.nfkc(visible))).join(" ")
  unicode.split_where(folded, it => it is '‘' | '’' | 'ʼ').join("'")
}

const blank_braille = "\u{2800}"

fn is_invisible(character: Char) -> Bool {
  is_space = character is '\t'..='\r' | '\u{85}'
  unicode.is_default_ignorable(character)
    or (unicode.category(character) is :control and not is_space)
}
