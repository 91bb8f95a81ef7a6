// How each relative demands to know what the interpreter said. The words have to suit any scene.
import ./challenge { Tenor }
import ./story { Person }

pub table words(speaker: Person, tenor: Tenor) -> Str {
  :hedda | :pleased         => `"I never please people that much," says Hedda. "Read back the record."`
  :hedda | :offended        => `Hedda turns on you. "When I offend, I do it on purpose. What did you say?"`
  :bram  | :pleased         => `Bram tugs your sleeve. "That never works at home. What did I say?"`
  :bram  | :offended        => `"Goats look like that before they kick," says Bram. "What did you say?"`
  :osk   | :pleased         => `Osk squints. "Eighty years, and today I'm charming? What did you add?"`
  :osk   | :offended        => `"Even the dog winced," says Osk. "Out with it. What have you had me say?"`
  :ioma  | :pleased         => `Ioma hooks your elbow. "I put no honey in that. What did you say?"`
  :ioma  | :offended        => `Ioma raps your ankle. "I did not order that face. What did you say?"`
  :pelo  | :pleased         => `"I was rigged for worse weather," says Pelo. "What did you signal?"`
  :pelo  | :offended        => `Pelo lowers his voice. "We have hit something, pilot. What did you say?"`
  :sefi  | :pleased         => `"Grown-ups NEVER take it that well," says Sefi. "What did you really say?"`
  :sefi  | :offended        => `Sefi stamps. "Now I'm in trouble, and it's not fair. What did you SAY?"`

  // These have to suit listeners who warmed, cooled or did neither, so they never say which.
  :hedda | :expected_worse  => `"That went less badly than I expected," Hedda rules. "State what you said."`
  :hedda | :expected_better => `"I expected better than that," says Hedda. "Tell the court what you said."`
  :bram  | :expected_worse  => `Bram opens one eye. "That went less badly than I expected. What did I say?"`
  :bram  | :expected_better => `"I expected a better crop from that," says Bram. "What did I say?"`
  :osk   | :expected_worse  => `Osk squints. "I expected worse, and I'm seldom wrong. What did you say?"`
  :osk   | :expected_better => `"The dog and I expected better," says Osk. "Out with it. What did you say?"`
  :ioma  | :expected_worse  => `Ioma hooks your elbow. "I expected worse, child. What did you say?"`
  :ioma  | :expected_better => `Ioma taps her stick. "I expected better, child. What did you say?"`
  :pelo  | :expected_worse  => `"I had forecast worse than that," says Pelo. "What did you signal?"`
  :pelo  | :expected_better => `"I had forecast better than that, pilot," says Pelo. "What did you say?"`
  :sefi  | :expected_worse  => `"I thought that would go WAY worse," says Sefi. "What did you really say?"`
  :sefi  | :expected_better => `Sefi frowns. "That was meant to go WAY better. What did you SAY?"`
}
