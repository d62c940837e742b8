// Finds what can still be read in a damaged notebook. One stray character spoils a JSON text as a
// whole, so each exercise is looked for by its name, and read by itself.
import json
import ./bench { Bench }
import ./exercises { Topic }

// Each exercise that the text names, with the benches that could be read under that name.
pub data Found { benches: Map<Topic, List<Bench>>, ticks: List<Topic> }

pub fn search(text: Str) -> Found {
  (work, ticks) = cut_ticks(text)

  var benches = Map<Topic, List<Bench>>()
  for topic in Topic.all {
    after_names = work.split_text(json.encode(topic)).list()[1..]
    if not after_names.is_empty() { benches[topic] = after_names.filter_map(leading_bench) }
  }

  Found { benches, ticks: Topic.all.filter(topic => ticks.contains(json.encode(topic))) }
}

// Returns the text without its list of ticks, and then that list.
fn cut_ticks(text: Str) -> (Text, Text) {
  pieces = text.split_text(`"solved"`).list()
  [_, .., last] = pieces else return (text, "")
  list = after(":", last) else return (text, "")
  if not list.starts_with("[") { return (text, "") }

  (ticks, rest) = list.cut(']')
  (pieces[..pieces.size - 1].join(`"solved"`) + (rest else ""), ticks)
}

// Reads the bench that follows an exercise's name. No step's title has a brace in it.
fn leading_bench(text: Str) -> Bench? {
  rest = try after(",", text)
  var depth = 0
  for at, byte in rest.bytes {
    if byte == '{' { depth += 1 }
    if byte == '}' { depth -= 1 }
    if depth <= 0 { return json.try_decode<Bench>(rest.first_bytes(at + 1)) }
  }

  none
}

fn after(mark: Str, text: Str) -> Str? { (try text.trim().strip_prefix(mark)).trim() }
