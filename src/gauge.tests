import ./slice_id { SliceId }

fn calcite(id: Size) -> Grain { Grain { id, mineral: :calcite, extinction: 2 } }

fn text_of(ground: Grain?, book: Notebook) -> Text {
  runs("Underfoot", ground, 0, book).map(run => run.text).join("")
}

test "a mineral's gauge is filled in once it's recognized" {
  var book = Notebook.new()
  expect book.observe(SliceId(7, 1), calcite(0), 2)
  expect text_of(calcite(0), book)
    == " Underfoot  unknown      z ← ··················[▆▆]·················· → x"
  expect book.observe(SliceId(7, 1), calcite(1), 2)
  expect text_of(calcite(0), book)
    == " Underfoot  calcite      z ← ▆▆▆▆▆▆▆▆▆▆▆▆▆▆▆▆▆▆[▆▆]▂▂__▂▂▆▆▆▆▆▆▆▆▆▆▆▆ → x"
}

test "glass is known to be dark from the start" {
  expect text_of(none, Notebook.new())
    == " Underfoot  glass        z ← __________________[__]__________________ → x"
}

test "each bar of a known mineral's gauge is the light that many notches away" (
  grain: Grain,
  angle: Angle,
) {
  var book = Notebook.new()
  for slice_number in [1, 2] {
    expect book.observe(SliceId(7, slice_number), grain, grain.dark_phase())
  }

  bars = runs("Underfoot", grain, angle, book)
    .map(run => run.text)
    .filter(text => text is "__" | "▂▂" | "▆▆")
  expect bars == List<Text>.filled_by(19, at => match grain.light((angle + at + 63) % 72) {
    :dark => "__"
    :dim => "▂▂"
    :bright => "▆▆"
  })
}
