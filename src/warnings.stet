// Finds lines that crawlers won't read the way their author probably meant.

import ./crawlers { Crawler }
import ./escapes
import ./lines { Field, Line }
import ./patterns { Pattern }
import ./robots { Robots }
import ./typos { nearest_field }

pub type Mistake =
  | misspelled(meant: Field)
  | missing_colon(meant: Field)
  | unknown_field
  | two_fields
  | wrong_path_start
  | dot_folder
  | blank_in_path
  | stray_percent
  | no_name
  | name_cut_short(name: Text)
  | joined_crawlers(agent_line_number: Int)
  | joined_rules(agent_line_number: Int)
  | rule_without_group
  | oversized_file
  | hides_site(crawler_name: Text)

pub data Warning { line: Line, mistake: Mistake }

pub fn Mistake.message(self) -> Text {
  match self {
    :misspelled(meant) => "misspelled field, so the line is ignored. Did you mean {meant.title}?"
    :missing_colon(meant) => "no colon after {meant.title}, so the line is ignored"
    :unknown_field => "unknown field, so the line is ignored"
    :two_fields => "two fields on one line, so the second is read as part of the first"
    :wrong_path_start => "the path doesn't start with / or *, so it matches no page"
    :dot_folder => "the path has a . or .. folder, so it matches no page"
    :blank_in_path => "the path has a blank, which is read as part of it"
    :stray_percent => "a % begins no escape, so it's read as %25"
    :no_name => "the line names no crawler"
    :name_cut_short(name) => "only {name} is read as the crawler's name"
    :joined_crawlers(above) =>
      "joined groups: no Allow or Disallow since line {above}, so both crawlers share one group"
    :joined_rules(above) =>
      "joined groups: this starts no group, so the rules below go to the group of line {above}"
    :rule_without_group => "no User-agent line comes before this rule, so no crawler follows it"
    :oversized_file => "the file is over 500 KiB, and some crawlers stop reading here"
    :hides_site(crawler_name) => "every listed page is closed to {crawler_name}"
  }
}

// Explains a line that has content, but no field that crawlers know.
fn ignored_line_mistake(line: Line) -> Mistake {
  // This comes first, since a colon later in the line may belong to the value.
  if line.content().words().first() is some(word)
      and not word.has(':')
      and line.field_name() != word
      and nearest_field(word) is some(meant) {
    return :missing_colon(meant)
  }

  if line.field_name() is some(name) and nearest_field(name) is some(meant) {
    return :misspelled(meant)
  }

  :unknown_field
}

fn name_mistake(value: [u8]) -> Mistake? {
  crawler = Crawler.parse(value) else return :no_name

  // A version or a trailing * is common, and harmless.
  (name, suffix) = value.cut('/')
  is_harmless = (suffix else []).all(byte => byte is '0'..='9' | '.' | 'v' | '*')
  if is_harmless and name.trim_chars("*") == crawler.name.trim_chars("*") { return none }
  :name_cut_short(crawler.name)
}

// A few titles also come before a colon in sound values, as in /shallow:water and //localhost:8080.
fn could_be_in_url(field: Field, after_colon: [u8]) -> Bool {
  match field {
    :host => true
    :allow | :sitemap => after_colon.size > 0
      and not [" ", "\t", "/", "*", "http"].any(start => after_colon.starts_with(start))
    else => false
  }
}

fn has_second_field(value: [u8]) -> Bool {
  lower = value.lower_ascii()
  for at, byte in lower {
    if byte != ':' { continue }
    for field in Field.all {
      earlier = lower[..at].trim_end().strip_suffix(field.title.lower_ascii()) else continue
      starts_word = earlier.last()?.is_space() else true
      if starts_word or not could_be_in_url(field, lower[at + 1..]) { return true }
    }
  }

  false
}

fn has_blank(path: [u8]) -> Bool {
  if path.has(' ') or path.has('\t') { return true }

  // A path that isn't UTF-8 is taken to be Latin-1.
  if path.utf8() is none { path.has(0xa0) } else { path.contains("\u{a0}") }
}

// A page's dots are resolved, but not in its query, which a wildcard may reach into.
fn has_dot_folder(path: [u8]) -> Bool {
  pattern = Pattern(path)
  (before_query, query) = pattern.prefix.cut('?')

  // Otherwise a page may go on with the last name, as /..a does for /.. in a rule.
  is_whole = query is not none or (pattern.is_anchored and pattern.pieces.is_empty())
  names = before_query.split('/').list()
  names[..names.size - if is_whole { 0 } else { 1 }].any(name => name == "." or name == "..")
}

fn path_mistake(path: [u8]) -> Mistake? {
  if path.first() is some(first) and first is not '/' | '*' { return :wrong_path_start }
  if has_dot_folder(path) { return :dot_folder }
  if has_blank(path) { return :blank_in_path }
  if escapes.has_stray_percent(path) { return :stray_percent }
  none
}

// What an Allow or Disallow with this path would be warned of.
pub fn rule_path_mistake(path: [u8]) -> Mistake? {
  if has_second_field(path) { :two_fields } else { path_mistake(path) }
}

fn line_mistake(line: Line) -> Mistake? {
  if line.content().is_empty() { return none }
  field = line.field() else return ignored_line_mistake(line)
  value = line.value()
  if has_second_field(value) { return :two_fields }

  match field {
    :user_agent => name_mistake(value)
    :allow | :disallow => path_mistake(value)
    else => none
  }
}

// How a line that was meant as a User-agent line came to start no group.
type Loss =
  | spoiled           // `User-agnet: a`, `# User-agent: a` or `Allow: /bUser-agent: a`
  | run_into_comment  // `# ENDUser-agent: a`

type LostAgent { line: Line, loss: Loss }

// True if a User-agent field is misspelled, is commented out, or is part of another field's value.
fn has_spoiled_agent(line: Line) -> Bool {
  if line_mistake(line) is some(:misspelled(:user_agent) | :missing_colon(:user_agent)) {
    return true
  }

  unspaced = line.uncommented().content().filter(byte => not byte.is_space())
  if unspaced.lower_ascii().contains("user-agent:") { return true }

  // A comment that only mentions the field goes on for more than a name.
  lower = line.bytes.lower_ascii()
  lower.cut_bytes("user-agent:").1 is some(rest) and rest.cut('#').0.words().count() == 1
}

// True if a User-agent line comes straight after a comment's text, as when a group is appended to a
// file with no final line ending. Prose has a blank or a quotation mark between them.
fn has_agent_run_into_comment(line: Line) -> Bool {
  lower = line.comment().lower_ascii()
  any at, byte in lower {
    byte == ':'
      and lower[..at].trim_end().strip_suffix("user-agent")?.last() is some(before)
      and not before.is_space()
      and before is not '"' | '\'' | '`'
  }
}

// True for a line that can stand in a list of crawlers without seeming to end it.
fn continues_list(line: Line) -> Bool {
  restored = line.uncommented()
  restored.field() == :user_agent or restored.bytes.starts_with("#")
}

// The keys of the crawlers in the list that these lines start with.
fn listed_keys(rest: [Line]) -> Set<Text> {
  end = rest.find_where(line => not continues_list(line)) else rest.size
  Set.of(Robots.parse(rest[..end]).named_crawlers().map(crawler => crawler.key))
}

// What has come since the last User-agent line. A gap is a blank line, a rule that's commented out,
// or any other field. It looks like the end of a group, and isn't one.
type SinceAgent = only_comments | gap | rule

// The group that's being read.
type OpenGroup {
  agent_line_number: Int,  // of the last User-agent line
  keys: Set<Text>,         // of the crawlers in that line's list
  since: SinceAgent = :only_comments,
  lost_agents: List<LostAgent> = [],  // these are only reported if a rule follows
}

// Takes the lines from a User-agent line on. Warns if it only seems to start a group.
fn OpenGroup.read_agent(edit self, rest: [Line]) -> Warning? {
  var warning: Warning? = none
  if @since is not :only_comments {
    keys = listed_keys(rest)

    // Joining does no harm if the crawlers are all named again, since their groups are combined.
    if @since is :gap and not keys.has_all(@keys) {
      warning = Warning { line: rest[0], mistake: :joined_crawlers(@agent_line_number) }
    }

    @keys = keys
  }

  @agent_line_number = rest[0].number
  @since = :only_comments
  @lost_agents.clear()
  warning
}

// Warns of each lost User-agent line that was waiting for a rule.
fn OpenGroup.read_rule(edit self) -> List<Warning> {
  @since = :rule
  waiting = replace(edit @lost_agents, [])
  waiting.map(lost => Warning { line: lost.line, mistake: :joined_rules(@agent_line_number) })
}

fn OpenGroup.loss_on(self, line: Line) -> Loss? {
  if has_agent_run_into_comment(line) { return :run_into_comment }

  // Commenting out one name in a list of them moves no rules, and nor does a repeat of the list.
  if @since is :only_comments or not has_spoiled_agent(line) { return none }
  if listed_keys([line.uncommented()]).has_all(@keys) { none } else { :spoiled }
}

fn OpenGroup.note_lost_agent(edit self, line: Line) {
  loss = @loss_on(line) else return

  // A spoiled line gives way to the next lost one, but one that's run into a comment never does.
  if @lost_agents.last()?.loss == :spoiled { _ = @lost_agents.pop() }
  @lost_agents.push(LostAgent { line, loss })
}

// Takes a file's lines from its first User-agent line on.
fn joined_group_warnings(grouped: [Line]) -> List<Warning> {
  claim every warning in result { warning.mistake is :joined_crawlers(_) | :joined_rules(_) }

  first = grouped.first() else return []
  var group = OpenGroup { agent_line_number: first.number, keys: listed_keys(grouped) }
  var found = List<Warning>()
  for index, line in grouped {
    match line.field() {
      some(:user_agent) => if group.read_agent(grouped[index..]) is some(warning) {
        found.push(warning)
      }
      some(:allow | :disallow) => found.append(group.read_rule())
      else => if group.since is :only_comments and not continues_list(line) { group.since = :gap }
    }

    group.note_lost_agent(line)
  }

  found
}

fn group_warnings(file: [Line]) -> List<Warning> {
  claim every warning in result { warning.mistake is not :oversized_file }

  start = file.find_where(line => line.field() == :user_agent) else file.size
  early_rules = file[..start].filter(line => line.field() is some(:allow | :disallow))
  early_rules.map(line => Warning { line, mistake: :rule_without_group })
    + joined_group_warnings(file[start..])
}

// Google reads no more of a file than this.
const max_file_bytes = 500 * 1024

fn size_warnings(file: [Line]) -> List<Warning> {
  line = file.first_where(line => line.end > max_file_bytes) else return []
  [Warning { line, mistake: :oversized_file }]
}

pub fn find(file: [Line]) -> List<Warning> {
  single_lines =
    file.filter_map(line => line_mistake(line).map(mistake => Warning { line, mistake }))
  (single_lines + group_warnings(file) + size_warnings(file)).sorted_by(
    warning => warning.line.number
  )
}

// Whatever a file holds, it gets the warning exactly when it's too large as saved.
pub proof fn oversized_file_is_reported(file: [u8]) {
  require find(lines.split(file)) returns _  // It could run out of memory.

  claim (file.size > 512_000)
    == any warning in find(lines.split(file)) { warning.mistake is :oversized_file }
}
