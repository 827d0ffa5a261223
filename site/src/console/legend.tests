// A page test can't see an element's color, so this reads it from the style sheet.
const page_styles: Str = embed "../../style.css"

fn text_between(text: Str, start: Str, end: Str) -> Text {
  rest = text.cut_text(start).1 else panic("there's no {start}")
  rest.cut_text(end).0
}

// The red, green and blue of a figure and its line, from 0 to 255.
fn color_of(who: Contender) -> (Int, Int, Int) {
  variable = text_between(color(who), "var(", ")")
  rgb = text_between(page_styles, "{variable}: #", ";").parse_digits(16) else panic("it isn't hex")
  (rgb / 0x10000, rgb / 0x100 % 0x100, rgb % 0x100)
}

test "the visitor's figure leans away from red, and both twins' lean toward it" {
  (red, green, blue) = color_of(:yours)
  expect red + 60 < green and red + 60 < blue

  (twin_red, twin_green, _) = color_of(each(Contender.generous, Contender.direct_only))
  expect twin_red > twin_green + 30
}
