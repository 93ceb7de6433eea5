fn calcite(id: Size) -> Grain { Grain { id, mineral: :calcite, extinction: 2 } }

fn text_of(ground: Grain?, book: Notebook) -> Text {
  runs("Underfoot", ground, 0, book).map(run => run.text).join("")
}

test "a mineral's gauge is filled in once it's recognized" {
  var book = Notebook.new()
  expect book.observe(1, calcite(0), 2)
  expect text_of(calcite(0), book)
    == " Underfoot  unknown      z ← ··················[▆▆]·················· → x"
  expect book.observe(1, calcite(1), 2)
  expect text_of(calcite(0), book)
    == " Underfoot  calcite      z ← ▆▆▆▆▆▆▆▆▆▆▆▆▆▆▆▆▆▆[▆▆]▂▂__▂▂▆▆▆▆▆▆▆▆▆▆▆▆ → x"
}

test "glass is known to be dark from the start" {
  expect text_of(none, Notebook.new())
    == " Underfoot  glass        z ← __________________[__]__________________ → x"
}
