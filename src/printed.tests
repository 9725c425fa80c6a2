// Helpers for the tests that read what the program prints.
import ./history
import ./playback { Playback }
import ./route

// Plays a history as main would, but without a simulated machine, which is quicker.
pub fn played(route_text: Str, history_text: Str) -> Playback {
  rules = route.parse(route_text)
  playback.play(rules, history.parse(history_text, rules), keeps_journal: true)
}

// Returns the rows under a title in the output, with one space between words. The route's title
// goes on after a colon.
pub fn rows(output: Str, title: Str) -> List<Text> {
  for section in output.split_text("\n\n") {
    lines = section.lines()
    if lines[0].cut(':').0 == title { return lines[1..].map(line => line.words().list().join(" ")) }
  }

  []
}
