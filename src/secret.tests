const days = 3000

fn secrets(gist: Gist, gap: Distinction) -> List<Secret> {
  List.filled_by(days, at => Secret.of(at + 1, gist, gap))
}

// Whether `count` is one in `n` of `total`, to within 0.05. That's over three standard deviations
// for the smallest total here, and the days are fixed, so nothing passes or fails by luck.
fn is_one_in(n: Int, count: Int, total: Int) -> Bool {
  (F64(count) / F64(total) - 1.0 / F64(n)).abs() < 0.05
}

test "any mark may be meant, with a hint or without" {
  mark = each(Mark.all)
  secrets = List.filled_by(100, at => Secret.of(at + 1, :long_wait, mark.distinction))
  expect secrets.has(Secret { mark, is_hinted: each(true, false) })
}

test "a gap's meanings are equally likely, and each goes without a hint one time in three" {
  gap = each(Distinction.all)
  for gist in Gist.all {
    drawn = secrets(gist, gap)
    for mark in gap.marks() {
      meant = drawn.filter(secret => secret.mark == mark)
      expect is_one_in(gap.marks().size, meant.size, days)
      expect is_one_in(3, meant.count(secret => not secret.is_hinted), meant.size)
    }
  }
}

test "no two gaps follow the same pattern from day to day" {
  var hints = Set<List<Bool>>(), meanings = Set<List<Bool>>()
  for gist in Gist.all {
    for gap in Distinction.all {
      drawn = secrets(gist, gap)
      hints.add(drawn.map(secret => secret.is_hinted))
      meanings.add(drawn.map(secret => secret.mark == gap.marks()[0]))
    }
  }

  expect hints.size == Gist.all.size * Distinction.all.size
  expect meanings.size == hints.size
}

// A secret is drawn by its gist's and its gap's positions, so reordering either changes every day.
test "a day's number keeps its meaning from one version to the next" {
  recorded: List<(Gist, Mark)> = [
    (:good_soup, :down),
    (:changed_daughter, :down),
    (:long_wait, :level),
    (:carry_trunk, :up),
    (:packed_ancestor, :down),
    (:dropped_trunk, :down),
    (:eaten_cake, :down),
    (:owed_cake, :level),
    (:timid_dog, :level),
    (:wedding_bill, :level),
    (:leaky_ferry, :up),
    (:many_cousins, :level),
    (:island_house, :down),
    (:lost_child, :up),
    (:built_cradle, :up),
    (:difficult_family, :down),
    (:go_home, :down),
  ]

  for at, (gist, rank) in recorded {
    expect Int(gist) == at
    expect Secret.of(7, gist, :rank).mark == rank
  }

  expect Distinction.all == [:evidence, :rank, :clusivity]
}
