import tasks
import ./phrasebook { Gist }

// The words in the rules that tell a player not to put this remark as hearsay.
table warning_about(gist: Gist) -> Str? {
  :dropped_trunk or :eaten_cake => "used to accuse someone"
  :leaky_ferry                  => "what the speaker ought to know at first hand"
  else                          => none
}

test "hearsay warms the Dorviks, except just where the rules warn that it won't" {
  gist = each(Gist.all)
  for reading in script.remark_for(gist).readings.filter(reading => reading.mark == :heard) {
    if warning_about(gist) is some(warning) {
      expect reading.if_heard.warmth < 0
      expect help.replace("\n", " ").contains(warning)
    } else {
      expect reading.if_heard.warmth > 0
    }
  }
}
