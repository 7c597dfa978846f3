// Reads printed text back, with names that are made to look like the words around them.

import deletion { Cleanup, Id, Problem, Registry, Resource }
import json
import ./helpers { add_child, refusal, reloaded, start_cleanup }

table Mark  | text: Str {
  nothing   | ""
  space     | " "
  comma     | ","
  newline   | "\n"
  quote     | "\""
  backslash | "\\"
}

type Name { start: Text, mark: Mark, end: Text }

fn Name.spelling(self) -> Text { "{@start}{@mark.text}{@end}" }

// Splits a line at its spaces and commas. What's in quotes is one word, written as in JSON.
fn read_words(line: Str) -> List<Text> {
  var words = List<Text>(), word = "", is_quoted = false, is_escaped = false
  for c in "{line} ".chars {
    if is_quoted or c is not ' ' | ',' {
      word.push_char(c)
      if c == '"' and not is_escaped { is_quoted = not is_quoted }
      is_escaped = c == '\\' and not is_escaped
    } else if word != "" {
      words.push(if word.starts_with("\"") { json.decode<Text>(word) } else { word })
      word = ""
    }
  }

  words
}

test "any names can be read back from an explanation" (first: Name, second: Name, third: Name) {
  (parent, child, hold) = (first.spelling(), second.spelling(), third.spelling())
  if parent == child { return }

  var registry = Registry.new()
  id = registry.add(parent, holds: [hold])
  _ = add_child(edit registry, child, [id], [hold])
  _ = registry.delete(id, :foreground)
  text = "{registry.explain(id)}"
  lines = text.lines()
  expect lines.size == 2
  expect read_words(lines[0]) == [parent, "waits", "for", child, "then", "cleanup", hold]
  expect read_words(lines[1]) == [child, "waits", "for", "cleanup", hold]
}

// Each problem that prints a name or a hold, with this one in it.
fn problems_naming(name: Str) -> List<Problem> {
  resource = Resource { id: Id { number: 1 }, name }
  [
    :name_taken(name),
    :being_deleted(resource),
    :other_mode(resource, :orphan),
    :not_due(Cleanup { resource, hold: "erase" }),
    :not_due(Cleanup { resource: Resource { ..resource, name: "file" }, hold: name }),
    :not_due(Cleanup { resource, hold: "erase", attempt: 3 }),
    :cycle(resource),
    :protected(resource),
  ]
}

test "any name can be read back from a problem" (drawn: Name) {
  name = drawn.spelling()
  for problem in problems_naming(name) {
    expect "{problem}".lines().size == 1 and read_words("{problem}").has(name)
  }
}

test "a byte order mark at the start of a name isn't lost" {
  var registry = Registry.new()
  file = registry.add("\u{feff}file", holds: ["erase"])
  _ = registry.delete(file, :foreground)
  expect read_words("{registry.explain(file)}".lines()[0])[0] == "\u{feff}file"
}

test "any reason can be read back from an explanation" (drawn: Name) {
  var registry = Registry.new()
  erase = start_cleanup(edit registry, "file", "erase")
  registry.report_failure(erase, drawn.spelling(), 0)
  text = "{registry.explain(erase.resource.id)}"
  quoted = text.trim_prefix("file waits for cleanup erase (attempt 1 failed: ")
    .trim_suffix("; retry at 10)")
  expect text.lines().size == 1 and json.decode<Text>(quoted) == drawn.spelling()
}

test "characters that would garble a terminal are printed as escapes, and kept in the data" {
  (name, hold, reason) = ("a\u{9b}b", "h\u{7f}", "x\u{202e}y\u{2028}")
  var registry = Registry.new()
  erase = start_cleanup(edit registry, name, hold)
  expect "{Problem.name_taken(name)}" == `there's already a resource named "a\u009bb"`
  expect registry.add(name) fails :name_taken("a\u{9b}b")

  registry.report_failure(erase, reason, 0)
  for version in [registry, reloaded(registry)] {
    expect "{version.explain(erase.resource.id)}"
      == `"a\u009bb" waits for cleanup "h\u007f" `
        + `(attempt 1 failed: "x\u202ey\u2028"; retry at 10)`
    expect version.failures()
        .map(each => (each.cleanup.resource.name, each.cleanup.hold, each.reason))
      == [(name, hold, reason)]
    expect [name, hold, reason].all(text => json.encode(version).contains(text))
  }

  cafe = registry.add("café")
  registry.protect(cafe)
  expect refusal(edit registry, cafe) == "café is protected"
}

// These are the ranges of characters that have to be printed as `\u` and four digits.
const garbling: List<(Int, Int)> = [
  (0x7f, 0x9f),
  (0x2028, 0x2029),
  (0xfeff, 0xfeff),
  (0x61c, 0x61c),
  (0x200e, 0x200f),
  (0x202a, 0x202e),
  (0x2066, 0x2069),
]

fn can_garble(c: Char) -> Bool { garbling.any(((first, last)) => first <= Int(c) <= last) }

fn characters(first: Int, last: Int) -> List<Char> {
  List.filled_by(last + 1 - first, at => Char.of(u32(first + at))).filter_map(c => c)
}

// Any other character is written as JSON usually writes it.
fn expected_quote(text: Str) -> Text {
  var inside = ""
  for c in text.chars {
    usual = json.quote("{c}")
    inside.add(if can_garble(c) { "\\u{Int(c).hex(4)}" } else { usual[1..usual.size - 1] })
  }

  "\"{inside}\""
}

// Puts a text that needs quotes in every place where a name, a hold or a reason is printed.
fn check_every_place(text: Str) {
  quoted = expected_quote(text)
  expect json.decode<Text>(quoted) == text and not quoted.chars.any(c => can_garble(c))
  for problem in problems_naming(text) { expect "{problem}".contains(quoted) }

  var registry = Registry.new()
  top = registry.add("top", holds: [text])
  _ = add_child(edit registry, text, [top], [text])
  registry.report_failure(registry.delete(top, :foreground).cleanups[0], text, 0)
  expect "{registry.explain(top)}"
    == "top waits for {quoted}, then cleanup {quoted}\n"
      + "{quoted} waits for cleanup {quoted} (attempt 1 failed: {quoted}; retry at 10)"
}

test "a character that can garble is quoted and escaped, wherever it is" {
  for (first, last) in garbling {
    for c in characters(first, last) {
      for text in ["{c}", "a{c}", "{c}0", "\\{c}\"{c}"] { check_every_place(text) }
    }
  }
}

test "any text around such a character reads back" (drawn: Name, pick: u8, end: Text) {
  all = garbling.flat_map(((first, last)) => characters(first, last))
  check_every_place("{drawn.spelling()}{all[Int(pick) % all.size]}{end}")
}

test "no other character is escaped, unless JSON needs that" {
  (first, last) = each((0, 0xffff), (0x1f600, 0x1f64f), (0xe0000, 0xe007f), (0x10fe00, 0x10ffff))
  check_every_place(" " + characters(first, last).map(c => "{c}").join(""))
}

test "the characters beside those ranges need no quotes" {
  name = "~\u{a1}\u{61b}\u{61d}\u{200d}\u{2010}\u{2027}\u{2065}\u{206a}\u{fefe}\u{ff00}"
  expect "{Problem.name_taken(name)}" == "there's already a resource named {name}"
}
