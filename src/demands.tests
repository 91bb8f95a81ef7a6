import server/scenarios
import ./games { check_against_model, typed_for, with_game }
import ./players

test "each relative has words of their own for each tenor" {
  all = Person.all.flat_map(speaker => Tenor.all.map(tenor => "{words(speaker, tenor)}"))
  expect Set.of(all).size == 24

  speaker = each(Person.all)
  expect words(speaker, each(Tenor.all)).contains(speaker.title)
}

// Checks that a demand comes between the listeners' mood and the numbers for it.
fn check_demand(shown: Str, mood: Str, demand: Str, numbers: Str) {
  expect shown.contains("(The {mood}.)\n{demand} (The reaction was {numbers}.)")
}

const hedda_expected_worse =
  `"That went less badly than I expected," Hedda rules. "State what you said."`

const hedda_expected_better =
  `"I expected better than that," says Hedda. "Tell the court what you said."`

test "a speaker says so when the listeners really were pleased or offended" with scenarios {
  with_game(() => {
    check_demand(
      check_against_model(2, "seen up"),
      "Amalus are delighted",
      `"I never please people that much," says Hedda. "Read back the record."`,
      "too warm: +2, where Hedda expected -2",
    )
    check_demand(
      check_against_model(7, "seen"),
      "Dorviks cool a little",
      `Ioma raps your ankle. "I did not order that face. What did you say?"`,
      "too cold: -1, where Ioma expected +1",
    )
  })
}

test "a speaker who expected worse doesn't speak of pleasing listeners who cooled" with scenarios {
  with_game(() => {
    hedda = check_against_model(8, "heard down wide")
    check_demand(
      hedda,
      "Amalus cool a little",
      hedda_expected_worse,
      "too warm: -1, where Hedda expected -3",
    )
    expect hedda.contains("Type correct, bluff, persuade, help or quit.")
    expect hedda.contains("Goodwill: Dorviks +1, Amalus -1.")

    bram = check_against_model(11, "seen down down wide")
    check_demand(
      bram,
      "Amalus cool a little",
      `Bram opens one eye. "That went less badly than I expected. What did I say?"`,
      "too warm: -1, where Bram expected -3",
    )
    expect bram.contains("Type correct, bluff, persuade, help or quit.")
    expect bram.contains("Goodwill: Dorviks -1, Amalus -3.")
  })
}

test "a speaker who expected better doesn't speak of offending listeners who warmed"
    with scenarios {
  with_game(() => {
    shown = check_against_model(8, "heard down narrow up narrow heard seen down up narrow")
    check_demand(
      shown,
      "Amalus warm a little",
      hedda_expected_better,
      "too cold: +1, where Hedda expected +3",
    )
    expect shown.contains("Goodwill: Dorviks 0, Amalus -1.")
  })
}

test "listeners who weren't moved are called neither pleased nor offended" with scenarios {
  with_game(() => {
    check_demand(
      check_against_model(2, "seen level"),
      "Amalus take it in their stride",
      hedda_expected_worse,
      "too warm: 0, where Hedda expected -2",
    )
    check_demand(
      check_against_model(3, "heard up narrow"),
      "Amalus take it in their stride",
      hedda_expected_better,
      "too cold: 0, where Hedda expected +2",
    )
  })
}

test "in every way to be challenged, the demand suits the mood that's printed above it"
    with scenarios {
  var counts = Map<Tenor, Int>()
  with_game(() => {
    for today in players.every_delivery() {
      open = today.open_challenge() else continue
      shown = check_against_model(today.number, typed_for(today)).lines()
      at = shown.find_last_where(paragraph => paragraph.contains("(The reaction was too"))
        else panic("no challenge")
      reaction = shown[at - 1]
      has_warmed = reaction.ends_with("warm a little.)") or reaction.ends_with("are delighted.)")
      has_cooled = reaction.ends_with("cool a little.)") or reaction.ends_with("turn frosty.)")
      tenor: Tenor = if shown[at].contains("too warm:") {
        if has_warmed { :pleased } else { :expected_worse }
      } else {
        if has_cooled { :offended } else { :expected_better }
      }

      expect shown[at].starts_with(words(open.exchange.remark().speaker, tenor))
      counts.increment(tenor)
    }
  })

  // A way is a line, a meaning of it and a translation. These are how many the script's scores give
  // for each tenor, so that none can be skipped unnoticed. Count again if you change a score.
  expect counts == Map.of_pairs([
    (Tenor.pleased, 51),
    (:offended, 52),
    (:expected_worse, 17),
    (:expected_better, 16),
  ])
}
