// Finds what can still be read in a damaged notebook. One stray character spoils a JSON text as a
// whole, so each exercise is looked for by its name, and read by itself.
import json
import ./bench { Bench }
import ./exercises { Topic }

// Each exercise that the text names, with the benches that could be read under that name.
pub data Found { benches: Map<Topic, List<Bench>>, ticks: List<Topic> }

pub fn search(text: Str) -> Found {
  (work, ticks) = cut_ticks(text)

  var benches = Map<Topic, List<Bench>>()
  for topic in Topic.all {
    entries = after_names(work, topic)
    if not entries.is_empty() {
      benches[topic] = entries.filter_map(it => leading_bench(it, topic))
    }
  }

  Found { benches, ticks: Topic.all.filter(topic => ticks.contains(json.encode(topic))) }
}

// What follows each place where the exercise is named. A student's column or text may be spelled
// the same, but neither starts a list or comes before a record.
fn after_names(work: Str, topic: Topic) -> List<Str> {
  name = json.encode(topic)
  var entries = List<Str>(), rest = work
  while rest.cut_text(name) is (before, some(following)) {
    is_before_record = after(",", following)?.starts_with(`{`) else false
    if before.trim().ends_with("[") or is_before_record { entries.push(following) }
    rest = following
  }

  entries
}

// Returns the text without its list of ticks, and then that list.
fn cut_ticks(text: Str) -> (Text, Text) {
  pieces = text.split_text(`"solved"`).list()
  for at in reverse 1..pieces.size {
    list = after(":", pieces[at]) else continue
    if not list.starts_with("[") { continue }

    (ticks, rest) = list.cut(']')
    others = [pieces[..at].join(`"solved"`) + (rest else "")] + pieces[at + 1..].map(it => Text(it))
    return (others.join(`"solved"`), ticks)
  }

  (text, "")
}

// Reads the bench that follows an exercise's name.
fn leading_bench(text: Str, topic: Topic) -> Bench? {
  record = try leading_record(try after(",", text))
  if topic != :sandbox { return json.try_decode<Bench>(record) }

  // A field with a spoiled name may be the table or a rule, without which the filters say something
  // else.
  json.decode_strict<Bench>(record) catch _ { return none }
}

// A brace in a string, as in a filter's text, doesn't count.
fn leading_record(text: Str) -> Str? {
  var depth = 0, is_in_string = false, is_escaped = false
  for at, byte in text.bytes {
    if byte == '"' and not is_escaped { is_in_string = not is_in_string }
    is_escaped = byte == '\\' and not is_escaped
    if byte == '{' and not is_in_string { depth += 1 }
    if byte == '}' and not is_in_string { depth -= 1 }
    if depth <= 0 { return text.first_bytes(at + 1) }
  }

  none
}

fn after(mark: Str, text: Str) -> Str? { (try text.trim().strip_prefix(mark)).trim() }
