fn olivine(id: Size) -> Grain { Grain { id, mineral: :olivine, extinction: 0 } }

test "two different grains teach a mineral" {
  var notebook = Notebook.new()
  expect notebook.observe(SliceId(7, 1), olivine(5), 0) and not notebook.recognizes(:olivine)
  expect notebook.observe(SliceId(7, 1), olivine(6), 18) and notebook.recognizes(:olivine)
  expect notebook.recognized_count() == 1
}

test "a dim grain teaches nothing" {
  var notebook = Notebook.new()
  expect not notebook.observe(SliceId(7, 1), olivine(5), 1) and notebook.specimens.is_empty()
}

test "a crystal counts once, but its id may come up again in another slice" {
  var notebook = Notebook.new()
  first_stripe = Grain { id: 5, mineral: :plagioclase, extinction: 0 }
  expect notebook.observe(SliceId(7, 1), first_stripe, 0)
  expect not notebook.observe(SliceId(7, 1), Grain { ..first_stripe, stripe: 1 }, 4)
  expect notebook.observe(SliceId(7, 2), first_stripe, 0)
}

test "crystals of different seeds are different, even with one slice number and id" {
  var notebook = Notebook.new()
  expect notebook.observe(SliceId(6, 2), olivine(5), 0)
  expect not notebook.has_unnamed_sketch(SliceId(23, 2), olivine(5))
  expect notebook.observe(SliceId(23, 2), olivine(5), 0) and notebook.recognizes(:olivine)
}

test "a sketch isn't taken for the crystal with its id in another slice" {
  var notebook = Notebook.new()
  twin = Grain { id: 0, mineral: :plagioclase, extinction: 0, stripe: 2 }
  expect notebook.observe(SliceId(7, 1), twin, 1)
    and notebook.has_unnamed_sketch(SliceId(7, 1), twin)
  expect not notebook.has_unnamed_sketch(SliceId(7, 2), twin)
}
