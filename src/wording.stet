// When two written answers count as the same.
import text_search
import unicode

pub type Language = en | fr

// Returns the words of `text` in their order, with one space between them and without case,
// accents or punctuation. Nothing else is dropped, since "assistant to the manager" and "assistant
// manager" are different jobs.
pub fn normalize(text: Str) -> Text {
  var visible = ""
  for char in text.chars {
    if not unicode.is_default_ignorable(char) { visible.push_char(char) }
  }

  folded = text_search.fold(visible)
  unicode.split_where(folded, is_separator).filter(word => not word.is_empty()).join(" ")
}

fn is_separator(char: Char) -> Bool {
  char.is_space() or char is '`' | '´' or unicode.category(char).label.starts_with("P")
}
