import ./samples { draft_of, publish, valid }

fn publish_one(edit archive: Archive) {
  publish(edit archive, draft_of(["program = NAME"], [], [valid("a")]))
}

fn keeps_first_edition(make_edit: fn(edit Archive)) -> Bool {
  var before = Archive {}
  publish_one(edit before)
  var after = copy before
  make_edit(edit after)
  after.keeps_editions_of(before)
}

test "an edition can be followed by another, and can't be changed" {
  blank = SpokenPage { title: "Blank", blocks: [] }
  expect keeps_first_edition(archive => publish_one(edit archive))
  expect not keeps_first_edition(archive => archive.editions.remove(1))
  expect not keeps_first_edition(archive => archive.front_matter.remove(1))
  expect not keeps_first_edition(archive => archive.pages.put((1, "intro"), blank))
  expect not keeps_first_edition(archive => archive.pages.put((1, "extra"), blank))
  expect not keeps_first_edition(archive => {
    archive.broken.put((1, 0), BrokenExample {
      example: archive.older_examples()[0],
      verdict: :no_parse,
    })
  })
}

test "an edition's changes and warning can't be added to or changed" {
  expect not keeps_first_edition(archive => archive.summaries.remove(1))
  expect not keeps_first_edition(archive => {
    archive.summaries.put(1, Summary { counts: Counts([]), warning: "Take care." })
  })

  expect not keeps_first_edition(archive => {
    archive.changes.put((1, 0), Change { change: :restored, example: archive.older_examples()[0] })
  })
}

fn keeps_older_examples(make_edit: fn(edit Archive)) -> Bool {
  var before = Archive {}
  publish_one(edit before)
  var after = copy before
  make_edit(edit after)
  after.keeps_older_examples_of(before)
}

test "an older example changes only with a new edition, and is never forgotten" {
  made_up = OlderExample { code: each("a", "b"), spoken: "", edition: each(1, 2), page: "intro" }
  expect keeps_older_examples(archive => publish_one(edit archive))
  expect not keeps_older_examples(archive => archive.once_valid.remove("a"))
  expect not keeps_older_examples(archive => archive.once_valid.put(made_up.code, made_up))
}
