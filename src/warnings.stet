// Finds lines that crawlers won't read the way their author probably meant.

import spelling
import ./crawlers { Crawler }
import ./lines { Field, Line }

pub type Mistake =
  | misspelled(meant: Field)
  | missing_colon(meant: Field)
  | unknown_field
  | two_fields
  | path_never_matches
  | no_name
  | name_cut_short(name: Text)

pub data Warning { line: Line, mistake: Mistake }

pub fn Mistake.message(self) -> Text {
  match self {
    :misspelled(meant) => "misspelled field, so the line is ignored. Did you mean {meant.title}?"
    :missing_colon(meant) => "no colon after {meant.title}, so the line is ignored"
    :unknown_field => "unknown field, so the line is ignored"
    :two_fields => "two fields on one line, so the second is read as part of the first"
    :path_never_matches => "the path doesn't start with / or *, so it matches no page"
    :no_name => "the line names no crawler"
    :name_cut_short(name) => "only {name} is read as the crawler's name"
  }
}

fn nearest_field(name: [u8]) -> Field? {
  titles = Field.all.map(field => field.title.lower_ascii())
  Field.all[
    try spelling.likely_meant(name.utf8_lossy().lower_ascii(), titles.map(title => title[..]))
  ]
}

// Explains a line that has content, but no field that crawlers know.
fn ignored_line_mistake(line: Line) -> Mistake {
  if line.field_name() is some(name) and nearest_field(name) is some(meant) {
    return :misspelled(meant)
  }

  if line.content().words().first() is some(word)
      and not word.has(':')
      and nearest_field(word) is some(meant) {
    return :missing_colon(meant)
  }

  :unknown_field
}

fn name_mistake(value: [u8]) -> Mistake? {
  crawler = Crawler.parse(value) else return :no_name

  // A version or a trailing * is common, and harmless.
  if value.cut('/').0.trim_chars("*") == crawler.name.trim_chars("*") { return none }
  :name_cut_short(crawler.name)
}

fn line_mistake(line: Line) -> Mistake? {
  if line.content().is_empty() { return none }
  field = line.field() else return ignored_line_mistake(line)
  value = line.value()
  lower_value = value.lower_ascii()
  if ["user-agent:", "allow:", "sitemap:"].any(start => lower_value.contains(start)) {
    return :two_fields
  }

  match field {
    :user_agent => name_mistake(value)
    :allow | :disallow if value.first() is some(first) and first is not '/' | '*' =>
      :path_never_matches
    else => none
  }
}

pub fn find(file: [Line]) -> List<Warning> {
  file.filter_map(line => line_mistake(line).map(mistake => Warning { line, mistake }))
}
