// Phrases that several views share.

pub fn chapter_range(first: Int, last: Int) -> Text {
  if first == last { "chapter {first}" } else { "chapters {first} to {last}" }
}

pub fn or_else(text: Str, stand_in: Str) -> Text {
  if text.is_blank() { stand_in } else { text }
}

pub fn book_title(title: Str) -> Text { or_else(title, "Untitled book") }

pub fn edition_name(name: Str) -> Text { or_else(name, "Unnamed edition") }

pub const unnamed_person = "Someone not yet named"

pub fn chapter_name(number: Int, title: Str) -> Text {
  if title.is_blank() { "Chapter {number}" } else { "{number}. {title}" }
}
