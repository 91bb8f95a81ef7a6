// The words of both languages, and the things that can be said with them.

pub table Word  | keldic: Str | oluan: Str {
  we            | "vesk"      | ""  // Oluan has no plain "we". Its two words are marks.
  my            | "egn"       | "au"
  your          | "durn"      | "eo"
  this          | "tek"       | "ine"
  good          | "gorm"      | "meli"
  daughter      | "skelda"    | "liwa"
  day           | "jarn"      | "ailo"
  home          | "torv"      | "omale"
  soup          | "brusk"     | "suleo"
  wait_for      | "hald"      | "tamei"
  cook          | "murd"      | "pumo"
  go            | "strem"     | "wela"
  boy           | "knut"      | "kiano"
  change        | "vrang"     | "fulia"
  difficult     | "knorr"     | "hakale"
  family        | "hask"      | "ainu"
  be            | "er"        | "ia"
  trunk         | "skrin"     | "pahu"
  carry         | "drag"      | "amoi"
  hold          | "rumm"      | "loke"
  ancestor      | "urfar"     | "tupe"
  porter        | "berrik"    | "kawi"
  drop          | "dunt"      | "palu"
  i             | "ek"        | "nao"
  dog           | "garm"      | "kuli"
  cake          | "tort"      | "mamu"
  eat           | "tygg"      | "kaio"
  owe           | "skuld"     | "aile"
  fear          | "gru"       | "mata"
  wedding       | "brull"     | "lumei"
  pay_for       | "gjeld"     | "totoi"
  ferry         | "skute"     | "wapa"
  leak          | "sipp"      | "lilu"
  three_hundred | "drimhud"   | "kolau"
  cousins       | "sysk"      | "kasi"
  come          | "kvam"      | "hele"
  children      | "ungar"     | "keimi"
  child         | "ung"       | "kei"
  island        | "skerr"     | "moali"
  house         | "stov"      | "paleo"
  buy           | "kaup"      | "kuai"
  lose          | "tapp"      | "nalo"
  build         | "timr"      | "kuku"
  cradle        | "vugg"      | "lulei"
}

// What a sentence says in either language, before any distinction is marked. A phrase lists its
// words in English order, with the noun last.
//
// Careful: the order of the rows matters twice. It has to follow the order of the talk, so that a
// remark comes after any that can lead to it (see `script.line_after`). And `Secret.of` draws by a
// row's position, so moving a row, or adding one above it, changes its meaning on every day.
pub table Gist | english: Str | subject: [Word] | verb: Word | object: [Word]
    | is_fact: Bool = true {
  good_soup        | "Your daughter cooks good soup."            | [:your, :daughter]         | :cook     | [:good, :soup]
  changed_daughter | "Your boy has changed my daughter."         | [:your, :boy]              | :change   | [:my, :daughter]
  long_wait        | "We have waited for this day."              | [:we]                      | :wait_for | [:this, :day]
  carry_trunk      | "We are carrying this trunk."               | [:we]                      | :carry    | [:this, :trunk]
  packed_ancestor  | "This trunk holds my ancestor."             | [:this, :trunk]            | :hold     | [:my, :ancestor]
  dropped_trunk    | "Your porter dropped this trunk."           | [:your, :porter]           | :drop     | [:this, :trunk]
  eaten_cake       | "Your dog ate the cake."                    | [:your, :dog]              | :eat      | [:cake]
  owed_cake        | "I owe a cake."                             | [:i]                       | :owe      | [:cake]
  timid_dog        | "My dog is afraid of cake."                 | [:my, :dog]                | :fear     | [:cake]
  wedding_bill     | "We are paying for the wedding."            | [:we]                      | :pay_for  | [:wedding]
  leaky_ferry      | "My ferry leaks."                           | [:my, :ferry]              | :leak     | []
  many_cousins     | "Three hundred cousins are coming."         | [:three_hundred, :cousins] | :come     | []
  island_house     | "The children have bought an island house." | [:children]                | :buy      | [:island, :house]
  lost_child       | "We are losing a child."                    | [:we]                      | :lose     | [:child]
  built_cradle     | "I have built a cradle."                    | [:i]                       | :build    | [:cradle]
  difficult_family | "We are a difficult family."                | [:we]                      | :be       | [:difficult, :family]
  go_home          | "Let us go home."                           | [:we]                      | :go       | [:home] | false
}

pub fn Gist.has_we(self) -> Bool { @subject.has(:we) or @object.has(:we) }
