// How each relative demands to know what the interpreter said. The words have to suit any scene.
import ./challenge { Tenor }
import ./story { Person }

pub table words(speaker: Person, tenor: Tenor) -> Str {
  :hedda | :pleased  => `"I never please people that much," says Hedda. "Read back the record."`
  :hedda | :offended => `Hedda turns on you. "When I offend, I do it on purpose. What did you say?"`
  :bram  | :pleased  => `Bram tugs your sleeve. "That never works at home. What did I say?"`
  :bram  | :offended => `"Goats look like that before they kick," says Bram. "What did you say?"`
  :osk   | :pleased  => `Osk squints. "Eighty years, and today I'm charming? What did you add?"`
  :osk   | :offended => `"Even the dog winced," says Osk. "Out with it. What have you had me say?"`
  :ioma  | :pleased  => `Ioma hooks your elbow. "I put no honey in that. What did you say?"`
  :ioma  | :offended => `Ioma raps your ankle. "I did not order that face. What did you say?"`
  :pelo  | :pleased  => `"I was rigged for worse weather," says Pelo. "What did you signal?"`
  :pelo  | :offended => `Pelo lowers his voice. "We have hit something, pilot. What did you say?"`
  :sefi  | :pleased  => `"Grown-ups NEVER take it that well," says Sefi. "What did you really say?"`
  :sefi  | :offended => `Sefi stamps. "Now I'm in trouble, and it's not fair. What did you SAY?"`
}

test "each relative has words of their own for each tenor" {
  all = Person.all.flat_map(speaker => Tenor.all.map(tenor => "{words(speaker, tenor)}"))
  expect Set.of(all).size == 12

  speaker = each(Person.all)
  expect words(speaker, each(Tenor.all)).contains(speaker.title)
}
