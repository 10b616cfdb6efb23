// An order's title, or an item's name.

// A handmade link's may have line breaks. It keeps them, since they're part of its order's id, but
// wherever it's shown they're spaces. `Str(label)` gives it as it's kept.
pub type Label = distinct Text

pub Label is Shown {
  fn text(self) -> Text {
    var shown = Text(self)
    for line_break in line_breaks { shown = shown.replace(line_break, " ") }
    shown
  }
}

const line_breaks: List<Text> = [
  "\r\n",
  "\n",
  "\r",
  "\u{b}",
  "\u{c}",
  "\u{85}",
  "\u{2028}",
  "\u{2029}",
]

// What a form's field stands for. One that's left as it was shown doesn't change the label.
pub fn Label.as_edited(self, field: Str) -> Text {
  if field == "{self}" { Text(self) } else { field }
}
