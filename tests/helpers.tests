// Short ways to write tables and instances.
import inflight { Definition, Transition }

pub fn names(text: Str) -> List<Text> { text.words().map(word => "{word}") }

// Reads pairs such as "pay=settle ship=send".
pub fn renames(text: Str) -> Map<Text, Text> {
  Map.of(names(text), pair => {
    (from, to) = pair.cut('=')
    ("{from}", "{to else panic("a rename needs an =")}")
  })
}

// Reads "from event to action action …".
pub fn row(text: Str, after: Duration? = none) -> Transition {
  words = names(text)
  Transition { from: words[0], event: words[1], to: words[2], actions: words[3..], after }
}

// The first row leaves the initial state.
pub fn machine(version: Str, lines: [Str]) -> Definition {
  rows = lines.map(line => row(line))
  Definition(version, rows[0].from, rows)
}
