test "a Keldic fact is seen or heard, and nothing else" {
  expect Sentence.of(:keldic, :long_wait, [each(Mark.seen, Mark.heard)]) is not none
  expect Sentence.of(:keldic, :long_wait, []) is none
  expect Sentence.of(:keldic, :long_wait, [:seen, :heard]) is none
  expect Sentence.of(:keldic, :long_wait, [:seen, :wide]) is none
}

test "Oluan always marks rank, and marks who is included if there's a we" {
  expect Sentence.of(:oluan, :good_soup, [:down]) is not none
  expect Sentence.of(:oluan, :good_soup, [:down, :wide]) is none
  expect Sentence.of(:oluan, :long_wait, [:up, :narrow]) is not none
  expect Sentence.of(:oluan, :long_wait, [:up]) is none
}

test "a draft asks for each gap in turn" {
  var draft = Draft(Sentence { language: :keldic, gist: :long_wait, marks: [:seen] })
  expect draft.next_gap() == :rank
  draft.fill(:up)
  expect draft.next_gap() == :clusivity
  draft.fill(:wide)
  expect draft.finish() == Sentence { language: :oluan, gist: :long_wait, marks: [:up, :wide] }
}

test "a wish states no fact, so Keldic needs nothing more" {
  draft = Draft(Sentence { language: :oluan, gist: :go_home, marks: [:level, :wide] })
  expect draft.finish() == Sentence { language: :keldic, gist: :go_home, marks: [] }
}

test "a gist has a we just when its English does" {
  gist = each(Gist.all)
  expect gist.has_we()
    == gist.english.lower_ascii().words().any(word => word is "we" | "us" | "our")
}
