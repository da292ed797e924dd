// Plain-text layout for the reports.

const line_width = 88

pub fn heading(title: Str) -> Text { "{title}\n{"-".repeat(title.char_count())}\n" }

// Wraps the text after a label, and lines the later lines up under the first.
pub fn paragraph(label: Str, text: Str) -> Text {
  var finished = "", line = "{label}", separator = ""
  for word in text.words() {
    if separator != "" and line.char_count() + 1 + word.char_count() > line_width {
      finished.add("{line}\n")
      line = " ".repeat(label.char_count()) + word
    } else {
      line.add("{separator}{word}")
    }

    separator = " "
  }

  "{finished}{line}\n"
}

test "a paragraph wraps under its label, and a long word gets a line of its own" {
  long = "x".repeat(81)
  expect paragraph("why: ", "{long} a b") == "why: {long} a\n     b\n"
  expect paragraph("why: ", "{long}{long} a") == "why: {long}{long}\n     a\n"
}
