// How each relative demands to know what the interpreter said. The words have to suit any scene.
import ./challenge { Surprise }
import ./story { Person }

pub table words(speaker: Person, surprise: Surprise) -> Str {
  :hedda | :too_warm => `"I never please people that much," says Hedda. "Read back the record."`
  :hedda | :too_cold => `Hedda turns on you. "When I offend, I do it on purpose. What did you say?"`
  :bram  | :too_warm => `Bram tugs your sleeve. "That never works at home. What did I say?"`
  :bram  | :too_cold => `"Goats look like that before they kick," says Bram. "What did you say?"`
  :osk   | :too_warm => `Osk squints. "Eighty years, and today I'm charming? What did you add?"`
  :osk   | :too_cold => `"Even the dog winced," says Osk. "Out with it. What have you had me say?"`
  :ioma  | :too_warm => `Ioma hooks your elbow. "I put no honey in that. What did you say?"`
  :ioma  | :too_cold => `Ioma raps your ankle. "I did not order that face. What did you say?"`
  :pelo  | :too_warm => `"I was rigged for worse weather," says Pelo. "What did you signal?"`
  :pelo  | :too_cold => `Pelo lowers his voice. "We have hit something, pilot. What did you say?"`
  :sefi  | :too_warm => `"Grown-ups NEVER take it that well," says Sefi. "What did you really say?"`
  :sefi  | :too_cold => `Sefi stamps. "Now I'm in trouble, and it's not fair. What did you SAY?"`
}

test "each relative has words of their own for each surprise" {
  all = Person.all.flat_map(speaker => Surprise.all.map(surprise => "{words(speaker, surprise)}"))
  expect Set.of(all).size == 12

  speaker = each(Person.all)
  expect words(speaker, each(Surprise.all)).contains(speaker.title)
}
