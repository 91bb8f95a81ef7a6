test "each relative has words of their own for each tenor" {
  all = Person.all.flat_map(speaker => Tenor.all.map(tenor => "{words(speaker, tenor)}"))
  expect Set.of(all).size == 24

  speaker = each(Person.all)
  expect words(speaker, each(Tenor.all)).contains(speaker.title)
}
