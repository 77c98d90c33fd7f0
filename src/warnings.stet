// Finds lines that crawlers won't read the way their author probably meant.

import ./crawlers { Crawler }
import ./escapes
import ./lines { Field, Line }
import ./patterns { Pattern }
import ./robots { Robots }
import ./typos { nearest_field }

pub type Mistake =
  | misspelled(meant: Field)
  | missing_colon(meant: Field)
  | unknown_field
  | two_fields
  | path_never_matches
  | dot_folder
  | blank_in_path
  | stray_percent
  | no_name
  | name_cut_short(name: Text)
  | joined_crawlers(agent_line_number: Int)
  | joined_rules(agent_line_number: Int)
  | rule_without_group
  | oversized_file
  | hides_site(crawler_name: Text)

pub data Warning { line: Line, mistake: Mistake }

pub fn Mistake.message(self) -> Text {
  match self {
    :misspelled(meant) => "misspelled field, so the line is ignored. Did you mean {meant.title}?"
    :missing_colon(meant) => "no colon after {meant.title}, so the line is ignored"
    :unknown_field => "unknown field, so the line is ignored"
    :two_fields => "two fields on one line, so the second is read as part of the first"
    :path_never_matches => "the path doesn't start with / or *, so it matches no page"
    :dot_folder => "the path has a . or .. folder, so it matches no page"
    :blank_in_path => "the path has a blank, which is read as part of it"
    :stray_percent => "a % begins no escape, so it's read as %25"
    :no_name => "the line names no crawler"
    :name_cut_short(name) => "only {name} is read as the crawler's name"
    :joined_crawlers(above) =>
      "joined groups: no Allow or Disallow since line {above}, so both crawlers share one group"
    :joined_rules(above) =>
      "joined groups: this starts no group, so the rules below go to the group of line {above}"
    :rule_without_group => "no User-agent line comes before this rule, so no crawler follows it"
    :oversized_file => "the file is over 500 KiB, and some crawlers stop reading here"
    :hides_site(crawler_name) => "every listed page is closed to {crawler_name}"
  }
}

// Explains a line that has content, but no field that crawlers know.
fn ignored_line_mistake(line: Line) -> Mistake {
  // This comes first, since a colon later in the line may belong to the value.
  if line.content().words().first() is some(word)
      and not word.has(':')
      and line.field_name() != word
      and nearest_field(word) is some(meant) {
    return :missing_colon(meant)
  }

  if line.field_name() is some(name) and nearest_field(name) is some(meant) {
    return :misspelled(meant)
  }

  :unknown_field
}

fn name_mistake(value: [u8]) -> Mistake? {
  crawler = Crawler.parse(value) else return :no_name

  // A version or a trailing * is common, and harmless.
  (name, suffix) = value.cut('/')
  is_harmless = (suffix else []).all(byte => byte is '0'..='9' | '.' | 'v' | '*')
  if is_harmless and name.trim_chars("*") == crawler.name.trim_chars("*") { return none }
  :name_cut_short(crawler.name)
}

// A few titles also come before a colon in sound values, as in /shallow:water and //localhost:8080.
fn could_be_in_url(field: Field, after_colon: [u8]) -> Bool {
  match field {
    :host => true
    :allow | :sitemap => after_colon.size > 0
      and not [" ", "\t", "/", "*", "http"].any(start => after_colon.starts_with(start))
    else => false
  }
}

fn has_second_field(value: [u8]) -> Bool {
  lower = value.lower_ascii()
  for at, byte in lower {
    if byte != ':' { continue }
    for field in Field.all {
      earlier = lower[..at].trim_end().strip_suffix(field.title.lower_ascii()) else continue
      starts_word = earlier.last()?.is_space() else true
      if starts_word or not could_be_in_url(field, lower[at + 1..]) { return true }
    }
  }

  false
}

fn has_blank(path: [u8]) -> Bool {
  if path.has(' ') or path.has('\t') { return true }

  // A path that isn't UTF-8 is taken to be Latin-1.
  if path.utf8() is none { path.has(0xa0) } else { path.contains("\u{a0}") }
}

// A page's dots are resolved, but not in its query, which a wildcard may reach into.
fn has_dot_folder(path: [u8]) -> Bool {
  pattern = Pattern(path)
  (before_query, query) = pattern.prefix.cut('?')

  // Otherwise a page may go on with the last name, as /..a does for /.. in a rule.
  is_whole = query is not none or (pattern.is_anchored and pattern.pieces.is_empty())
  names = before_query.split('/').list()
  names[..names.size - if is_whole { 0 } else { 1 }].any(name => name == "." or name == "..")
}

fn path_mistake(path: [u8]) -> Mistake? {
  if path.first() is some(first) and first is not '/' | '*' { return :path_never_matches }
  if has_dot_folder(path) { return :dot_folder }
  if has_blank(path) { return :blank_in_path }
  if escapes.has_stray_percent(path) { return :stray_percent }
  none
}

// What an Allow or Disallow with this path would be warned of.
pub fn rule_path_mistake(path: [u8]) -> Mistake? {
  if has_second_field(path) { :two_fields } else { path_mistake(path) }
}

fn line_mistake(line: Line) -> Mistake? {
  if line.content().is_empty() { return none }
  field = line.field() else return ignored_line_mistake(line)
  value = line.value()
  if has_second_field(value) { return :two_fields }

  match field {
    :user_agent => name_mistake(value)
    :allow | :disallow => path_mistake(value)
    else => none
  }
}

// True for a User-agent line that's misspelled, commented out or run into the line above it.
fn has_lost_agent(line: Line) -> Bool {
  if line_mistake(line) is some(:misspelled(:user_agent) | :missing_colon(:user_agent)) {
    return true
  }

  unspaced = line.uncommented().content().filter(byte => not byte.is_space())
  if unspaced.lower_ascii().contains("user-agent:") { return true }

  // A comment that only mentions the field goes on for more than a name.
  lower = line.bytes.lower_ascii()
  lower.cut_bytes("user-agent:").1 is some(rest) and rest.cut('#').0.words().count() == 1
}

// True if a User-agent line comes straight after a comment's text, as when a group is appended to a
// file with no final line ending. Prose has a blank or a quotation mark between them.
fn has_agent_run_into_comment(line: Line) -> Bool {
  lower = line.comment().lower_ascii()
  any at, byte in lower {
    byte == ':'
      and lower[..at].trim_end().strip_suffix("user-agent")?.last() is some(before)
      and not before.is_space()
      and before is not '"' | '\'' | '`'
  }
}

// True for a line that can stand in a list of crawlers without seeming to end it.
fn continues_list(line: Line) -> Bool {
  restored = line.uncommented()
  restored.field() == :user_agent or restored.bytes.starts_with("#")
}

// The keys of the crawlers in the list that these lines start with.
fn listed_keys(rest: [Line]) -> Set<Text> {
  end = rest.find_where(line => not continues_list(line)) else rest.size
  Set.of(Robots.parse(rest[..end]).named_crawlers().map(crawler => crawler.key))
}

// What has come since the last User-agent line. A gap is a blank line, a rule that's commented out,
// or any other field. It looks like the end of a group, and isn't one.
type SinceAgent = only_comments | gap | rule

fn group_warnings(file: [Line]) -> List<Warning> {
  claim every warning in result { warning.mistake is not :oversized_file }

  var found = List<Warning>(), since = SinceAgent.rule
  var agent_line_number: Int? = none

  // These wait for a rule. Each run-in line is kept, but any other gives way to a later lost line.
  var run_in_agents = List<Line>(), lost_agent: Line? = none

  // Joining does no harm if these crawlers are all named again, since their groups are combined.
  var keys_above = Set<Text>()
  for index, line in file {
    match line.field() {
      some(:user_agent) => {
        if since is not :only_comments {
          keys = listed_keys(file[index..])
          if since is :gap and agent_line_number is some(above) and not keys.has_all(keys_above) {
            found.push(Warning { line, mistake: :joined_crawlers(above) })
          }

          keys_above = keys
        }

        agent_line_number = line.number
        since = :only_comments
        run_in_agents.clear()
        lost_agent = none
      }
      some(:allow | :disallow) => {
        var waiting = replace(edit run_in_agents, [])
        if lost_agent.take() is some(lost) { waiting.push(lost) }
        match agent_line_number {
          some(above) => for lost in waiting {
            found.push(Warning { line: lost, mistake: :joined_rules(above) })
          }
          none => found.push(Warning { line, mistake: :rule_without_group })
        }

        since = :rule
      }
      else => if since is :only_comments and not continues_list(line) { since = :gap }
    }

    if has_agent_run_into_comment(line) {
      run_in_agents.push(line)
      lost_agent = none
      continue
    }

    // Commenting out one name in a list of them moves no rules.
    if since is not :only_comments
        and has_lost_agent(line)
        and not listed_keys([line.uncommented()]).has_all(keys_above) {
      lost_agent = line
    }
  }

  found
}

// Google reads no more of a file than this.
const max_file_bytes = 500 * 1024

fn size_warnings(file: [Line]) -> List<Warning> {
  line = file.first_where(line => line.end > max_file_bytes) else return []
  [Warning { line, mistake: :oversized_file }]
}

pub fn find(file: [Line]) -> List<Warning> {
  single_lines =
    file.filter_map(line => line_mistake(line).map(mistake => Warning { line, mistake }))
  (single_lines + group_warnings(file) + size_warnings(file)).sorted_by(
    warning => warning.line.number
  )
}

// Whatever a file holds, it gets the warning exactly when it's too large as saved.
pub proof fn oversized_file_is_reported(file: [u8]) {
  require find(lines.split(file)) returns _  // It could run out of memory.

  claim (file.size > 512_000)
    == any warning in find(lines.split(file)) { warning.mistake is :oversized_file }
}
