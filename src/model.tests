// Compares the command's report with a slow model of the spec. The model works on the values that
// the files are written from, so it shares no parsing, matching or ranking with the program.

import server/scenarios { CommandResult, run_command }
import ./helpers { on_machine, write_site }

// With so few choices, rules often overlap and tie.
table Letter    | plain: Str | escaped: Str | length: Int {
  a             | "a"        | "%61"        | 1
  b             | "b"        | "%62"        | 1
  slash         | "/"        | "/"          | 1
  escaped_slash | "%2F"      | "%2f"        | 3
  accent        | "é"        | "%c3%A9"     | 6
  percent       | "%-"       | "%25-"       | 4  // the dash keeps %ab from being an escape
  star          | "*"        | "*"          | 1  // a wildcard in a rule, and itself in a page
}

table Bot  | written: Str {
  general  | "*"
  ant      | "ant"
  anteater | "anteater"
}

type Letters = List<Letter> where it.size <= 3
data ModelRule { allows: Bool, letters: Letters, is_anchored: Bool, is_escaped: Bool }
type Entry = agent(Bot, is_upper: Bool) | rule(ModelRule) | empty_disallow | blank | crawl_delay

fn spell(letters: [Letter], is_escaped: Bool) -> Text {
  "/" + letters.map(letter => if is_escaped { letter.escaped } else { letter.plain }).join("")
}

fn Bot.spell(self, is_upper: Bool) -> Text {
  if is_upper { @written.upper_ascii() } else { @written }
}

fn ModelRule.path(self) -> Text {
  spell(@letters, @is_escaped) + if @is_anchored { "$" } else { "" }
}

fn ModelRule.text(self) -> Text {
  field = if @allows { "Allow" } else { "Disallow" }
  "{field}: {@path()}"
}

fn ModelRule.respelled(self) -> ModelRule { ModelRule { ..self, is_escaped: not @is_escaped } }

fn Entry.text(self) -> Text {
  match self {
    :agent(bot, is_upper) =>
      (if is_upper { "USER-AGENT:" } else { "User-agent: " }) + bot.spell(is_upper)
    :rule(rule) => "{rule.text()} # why"
    :empty_disallow => "Disallow:"
    :blank => ""
    :crawl_delay => "Crawl-delay: 1"
  }
}

fn matches(pattern: [Letter], page: [Letter], is_anchored: Bool) -> Bool {
  first = pattern.first() else return page.is_empty() or not is_anchored
  if first is :star {
    return matches(pattern[1..], page, is_anchored)
      or (page.size > 0 and matches(pattern, page[1..], is_anchored))
  }

  page.first() == first and matches(pattern[1..], page[1..], is_anchored)
}

// Walks up from a rule to the nearest User-agent lines, and on until another rule. Returns the
// first of them that names the bot, as the report shows it.
fn agent_above(above: [Entry], bot: Bot) -> Text? {
  var agent: Text? = none, has_seen_agent = false
  for index, entry in reverse above {
    if entry is :agent(named, is_upper) {
      has_seen_agent = true
      if named == bot {
        agent = "User-agent: {bot.spell(is_upper)}, line {index + 1}"
      }
    }

    if has_seen_agent and entry is :rule(_) | :empty_disallow { break }
  }

  agent
}

// The bot's name as the file first spells it, or none if it isn't named.
fn name_in(file: [Entry], bot: Bot) -> Text? {
  for entry in file {
    if entry is :agent(named, is_upper) and named == bot { return bot.spell(is_upper) }
  }

  none
}

data Followed { rule: ModelRule, place: Text, agent: Text }

fn followed_rules(file_name: Str, file: [Entry], bot: Bot) -> List<Followed> {
  group = if name_in(file, bot) is none { Bot.general } else { bot }
  var followed = List<Followed>()
  for index, entry in file {
    if entry is :rule(rule) and agent_above(file[..index], group) is some(agent) {
      followed.push(Followed { rule, place: "{file_name}:{index + 1}", agent })
    }
  }

  followed
}

fn ModelRule.length(self) -> Int {
  @letters.sum(letter => letter.length) + (if @is_anchored { 1 } else { 0 })
}

fn judge(rules: [Followed], page: [Letter]) -> Followed? {
  matching = rules.filter(line => matches(line.rule.letters, page, line.rule.is_anchored))
  matching.min_by(line => (-line.rule.length(), not line.rule.allows))
}

fn allows(rules: [Followed], page: [Letter]) -> Bool { judge(rules, page)?.rule.allows else true }

fn explain(deciding: Followed?) -> Text {
  line = deciding else return "no rule matches"
  "{line.place}  {line.rule.text()}  (under {line.agent})"
}

fn has_rule(rules: [Followed], rule: ModelRule) -> Bool {
  rules.any(line => line.rule == rule or line.rule == rule.respelled())
}

data Reason { effect: Text, cause: Text, was: Text, now: Text }

// Returns none if the page's verdict stays the same.
fn reason_for(old_rules: [Followed], proposed_rules: [Followed], page: [Letter]) -> Reason? {
  was = judge(old_rules, page)
  now = judge(proposed_rules, page)
  is_open = allows(proposed_rules, page)
  if is_open == allows(old_rules, page) { return none }

  kept = old_rules.filter(line => has_rule(proposed_rules, line.rule))
  additions_matter =
    allows(old_rules + proposed_rules, page) == is_open or allows(kept, page) != is_open
  cause = match (was, now) {
    (_, some(line)) if additions_matter and not has_rule(old_rules, line.rule) =>
      "{line.place} now applies"
    (some(line), _) if not has_rule(proposed_rules, line.rule) => "{line.place} no longer applies"
    else => panic("a verdict only changes if a rule was added or taken away")
  }

  Reason {
    effect: if is_open { "OPENS" } else { "CLOSES" },
    cause,
    was: explain(was),
    now: explain(now),
  }
}

type PageLetters = List<Letter> where it.size <= 7
data ModelPage { letters: PageLetters, is_escaped: Bool }
data Name { bot: Bot, is_upper: Bool }
type Names = List<Name> where 1 <= it.size <= 2
data ModelExpectation { names: Names, rule: ModelRule }

fn ModelExpectation.verdict(self) -> Text {
  if @rule.allows { "open" } else { "closed" }
}

fn ModelExpectation.text(self) -> Text {
  names = @names.map(name => name.bot.spell(name.is_upper)).join(",")

  // An expectation is refused if a % begins no escape.
  rule = ModelRule { ..@rule, is_escaped: @rule.is_escaped or @rule.letters.has(:percent) }
  "{@verdict()} {names} {rule.path()}"
}

fn ModelExpectation.matches(self, page: ModelPage) -> Bool {
  matches(@rule.letters, page.letters, @rule.is_anchored)
}

data Placed { line: ModelExpectation, place: Text }

data ModelSite {
  before: List<Entry>,
  after: List<Entry>,
  pages: List<ModelPage>,
  expectations: List<Placed> = [],
}

fn ModelSite.distinct_pages(self) -> List<ModelPage> {
  var distinct = List<ModelPage>()
  for page in @pages {
    if distinct.all(earlier => earlier.letters != page.letters) { distinct.push(page) }
  }

  distinct
}

fn ModelSite.expectation(self, bot: Bot, page: ModelPage) -> Placed? {
  var latest: Placed? = none
  for placed in @expectations {
    covers_bot = placed.line.names.any(name => name.bot == bot or name.bot is :general)
    if covers_bot and placed.line.matches(page) { latest = placed }
  }

  latest
}

// The pages under each pair of lines that the report prints.
fn ModelSite.unmet(self, bot: Bot) -> Map<(Text, Text), List<ModelPage>> {
  proposed_rules = followed_rules("proposed.txt", @after, bot)
  var unmet = Map<(Text, Text), List<ModelPage>>()
  for page in @distinct_pages() {
    Placed { line, place } = @expectation(bot, page) else continue
    if line.rule.allows == allows(proposed_rules, page.letters) { continue }
    reason = ("{line.verdict()}, by {place}", explain(judge(proposed_rules, page.letters)))
    unmet.get_or_insert(reason, []).push(page)
  }

  unmet
}

data Report {
  lines: List<Text> = [],
  opened: Int = 0,
  closed: Int = 0,
  expected_changes: Int = 0,
  unmet: Int = 0,
}

// Counts every change, and returns those to list.
fn ModelSite.changes(self, bot: Bot, edit report: Report) -> Map<Reason, List<ModelPage>> {
  old_rules = followed_rules("old.txt", @before, bot)
  proposed_rules = followed_rules("proposed.txt", @after, bot)
  var changes = Map<Reason, List<ModelPage>>()
  for page in @distinct_pages() {
    reason = reason_for(old_rules, proposed_rules, page.letters) else continue
    is_open = reason.effect == "OPENS"
    if is_open { report.opened += 1 } else { report.closed += 1 }
    if @expectation(bot, page)?.line.rule.allows == is_open {
      report.expected_changes += 1
    } else {
      changes.get_or_insert(reason, []).push(page)
    }
  }

  changes
}

// The bots to report on, in order, each with the name that it's shown by.
fn ModelSite.compared(self, chosen: [Bot]) -> Map<Bot, Text> {
  var names = Map<Bot, Text>()
  for bot in chosen { names[bot] = bot.written }
  if not chosen.is_empty() { return names }

  for bot in [Bot.ant, :anteater] {
    written =
      @expectations.flat_map(placed => placed.line.names).first_where(name => name.bot == bot)
    if written is some(name) { names[bot] = bot.spell(name.is_upper) }
    if name_in(@before + @after, bot) is some(name) { names[bot] = name }
  }

  names[:general] = "*"
  names
}

fn ModelSite.remark(self, bot: Bot) -> Text {
  if bot is :general { return " (every crawler that neither file names)" }
  match (name_in(@before, bot), name_in(@after, bot)) {
    (none, some(_)) => " (now named, so it follows only the groups that name it)"
    (some(_), none) => " (no longer named, so it follows the * groups)"
    else => ""
  }
}

fn pages_under(folder: [Letter], pages: [ModelPage]) -> List<ModelPage> {
  pages.filter(page => page.letters.first_items(folder.size) == folder)
}

// The folders that get a line in a block with --brief.
fn shown_folders(block: [ModelPage], site: [ModelPage]) -> List<List<Letter>> {
  var candidates = List<List<Letter>>()
  for page in site {
    for at, letter in page.letters {
      folder = page.letters[..at + 1]
      held = pages_under(folder, site)
      if letter is :slash and held.size >= 3 and held.all(other => block.has(other)) {
        candidates.push_unique(copy folder)
      }
    }
  }

  var shown = copy candidates
  for outer in candidates {
    for inner in candidates {
      if inner == outer or inner.first_items(outer.size) != outer { continue }
      is_tie = pages_under(outer, site).size == pages_under(inner, site).size
      shown.retain(folder => folder != if is_tie { outer } else { inner })
    }
  }

  shown
}

fn ModelSite.page_lines(self, block: [ModelPage], is_brief: Bool) -> List<Text> {
  if not is_brief {
    return block.map(page => spell(page.letters, page.is_escaped))
  }

  site = @distinct_pages()
  if site.size >= 3 and block == site { return ["every listed page"] }

  shown = shown_folders(block, site)
  var lines = List<Text>()
  for page in block {
    holding = shown.filter(folder => pages_under(folder, site).has(page))
    if holding.is_empty() { lines.push(spell(page.letters, page.is_escaped)) }
    for folder in holding {
      name = spell(folder, false).replace("%-", "%25-").replace("é", "%C3%A9")
      lines.push_unique("everything under {name} ({pages_under(folder, site).size} pages)")
    }
  }

  lines
}

fn ModelSite.report(self, chosen: [Bot], is_brief: Bool) -> Report {
  var report = Report {}
  for bot, name in @compared(chosen) {
    changes = @changes(bot, edit report)
    unmet = @unmet(bot)
    if changes.size + unmet.size > 0 { report.lines.push("  {name}{@remark(bot)}") }
    for reason, pages in changes {
      report.lines.push(
        "    {reason.effect} {pages.size.with_noun("page", "pages")} because {reason.cause}"
      )
      report.lines.push("      was: {reason.was}")
      report.lines.push("      now: {reason.now}")
      for line in @page_lines(pages, is_brief) { report.lines.push("        {line}") }
    }

    for (wanted, now), pages in unmet {
      report.lines.push("    UNMET: {pages.size.with_noun("page", "pages")} should be {wanted}")
      report.lines.push("      now: {now}")
      for line in @page_lines(pages, is_brief) { report.lines.push("        {line}") }
      report.unmet += pages.size
    }
  }

  if report.opened + report.closed == 0 { report.lines.push("  no verdict changes") }
  if report.expected_changes > 0 {
    report.lines.push(
      "  {report.expected_changes.with_noun("verdict", "verdicts")} changed as expected"
    )
  }

  report
}

fn ModelSite.write_files(self) {
  write_site(
    "a",
    old_text: @before.map(entry => entry.text()).join("\n"),
    proposed_text: @after.map(entry => entry.text()).join("\r\n"),
    page_list: @pages.map(page => spell(page.letters, page.is_escaped)).join("\n"),
  )
}

// The lines after the site's name, up to its warnings and unmatched expectations.
fn verdict_lines(output: Str) -> Str? {
  output.cut_text("\n\n").0.cut_text("\n  warning: ").0.cut_text("\n  UNMET: ").0.cut('\n').1
}

fn without_page_lists(result: CommandResult) -> CommandResult {
  kept = result.stdout.lines().filter(line => not line.starts_with("        "))
  CommandResult { ..result, stdout: kept.join("\n") }
}

// Checks all that's printed but the warnings, which the model doesn't have, and the exit code.
fn ModelSite.check(self, chosen: [Bot], options: Str = "") {
  command = "a {options}" + chosen.map(bot => " -c '{bot.written}'").join("")
  result = run_command(command)
  model = @report(chosen, is_brief: false)
  expect result.stderr == ""
  expect verdict_lines(result.stdout) == model.lines.join("\n")
  expect result.stdout.contains("({model.closed} closed, {model.opened} opened)")

  unmatched = @expectations
    .filter(
      placed => placed.place.starts_with("a/") and not @pages.any(page => placed.line.matches(page))
    )
    .map(placed => "  UNMET: {placed.place} matches no listed page")
  expect result.stdout.lines().filter(line => line.starts_with("  UNMET")).join("\n")
    == unmatched.join("\n")

  other = model.opened + model.closed - model.expected_changes
  unmet = model.unmet + unmatched.size
  counts = "Expected changes: {model.expected_changes}. Other changes: {other}. Unmet expectations: {unmet}.\n"
  expect result.stdout.cut_text(" in proposed files.\n").1
    == if options.is_empty() { "" } else { counts }

  needs_review = other + unmet > 0 or result.stdout.contains("warning: proposed.txt")
  expect result.exit_code == if needs_review { 1 } else { 0 }

  brief = run_command("{command} --brief")
  expect verdict_lines(brief.stdout) == @report(chosen, is_brief: true).lines.join("\n")
  expect without_page_lists(brief) == without_page_lists(result)
}

// Random entries alone would seldom make a group with several rules.
data Section { bot: Bot, rules: List<ModelRule>, others: List<Entry> }

fn entries(sections: [Section]) -> List<Entry> {
  sections.flat_map(
    section => [Entry.agent(section.bot, false)]
      + section.others
      + section.rules.map(rule => Entry.rule(rule))
  )
}

fn Entry.respelled(self) -> Entry {
  if self is :rule(rule) { :rule(rule.respelled()) } else { self }
}

test "the report has just the changes that the model finds, with the same lines" (
  removed: List<Section>,
  kept: List<Section>,
  added: List<Entry>,
  is_respelled: Bool,
  longer_pages: List<(Letters, Bool)>,
  chosen: List<Bot>,
  expectation_files: [List<ModelExpectation>; 3],
) with scenarios {
  var site = ModelSite {
    before: entries(removed + kept),
    after: added
      + entries(kept).map(entry => if is_respelled { entry.respelled() } else { entry })
      + added,
    pages: longer_pages.map(((letters, is_escaped)) => ModelPage { letters, is_escaped })
      + [ModelPage { letters: [], is_escaped: false }],
  }

  for letter in Letter.all {
    site.pages.push(ModelPage { letters: [letter], is_escaped: false })
  }

  // Random pages alone would seldom fill a folder.
  for letter in [Letter.a, :b, :slash] {
    site.pages.push(ModelPage { letters: [:a, :slash, letter], is_escaped: letter is :b })
  }

  on_machine(() => {
    site.write_files()
    site.check([])
    site.check(chosen)

    for at, file_name in ["z.txt", "b.txt", "a/expect.txt"] {
      scenarios.write_file(file_name, expectation_files[at].map(line => line.text()).join("\n"))
      for index, line in expectation_files[at] {
        site.expectations.push(Placed { line, place: "{file_name}:{index + 1}" })
      }
    }

    site.check([], "--expect z.txt --expect b.txt")
    site.check(chosen, "--expect z.txt --expect b.txt")
  })
}

// The model judges each crawler by itself, so whatever the program shares between them has to leave
// each with its own lines. Only long lists are worth sharing, so all are padded.
test "crawlers with the same long lists get their own lines, whichever others are compared" (
  old_rules: List<ModelRule>,
  proposed_rules: List<ModelRule>,
  odd_rule: ModelRule?,
  expectation_rules: List<ModelRule>,
  odd_expectation: ModelExpectation?,
) with scenarios {
  unused = ModelRule { allows: false, letters: [:b, :b, :b], is_anchored: true, is_escaped: false }
  padding = List.filled(20, unused)
  var site = ModelSite { before: [], after: [], pages: [] }, lines = List<ModelExpectation>()
  for bot in Bot.all {
    odd_rules: List<ModelRule> = if bot is :ant and odd_rule is some(rule) { [rule] } else { [] }
    site.before += entries([Section { bot, rules: padding + old_rules, others: [] }])
    site.after += entries([
      Section { bot, rules: odd_rules + proposed_rules + padding, others: [] },
    ])
    if bot is :general { continue }
    lines += (expectation_rules + padding).map(rule => ModelExpectation {
      names: [Name { bot, is_upper: false }],
      rule,
    })
  }

  if odd_expectation is some(line) { lines.push(line) }
  for index, line in lines {
    site.expectations.push(Placed { line, place: "z.txt:{index + 1}" })
  }

  for letter in Letter.all {
    site.pages.push(ModelPage { letters: [letter], is_escaped: false })
  }

  on_machine(() => {
    site.write_files()
    scenarios.write_file("z.txt", lines.map(line => line.text()).join("\n"))
    for chosen in [List<Bot>(), [:anteater], [:general, :anteater, :ant]] {
      site.check(chosen, "--expect z.txt")
    }
  })
}

// A page up to three folders deep, each of which is named either é or a.
type Nesting = List<Bool> where it.size <= 3
data NestedPage { folders: Nesting, name: Letter?, is_escaped: Bool }

fn NestedPage.page(self) -> ModelPage {
  var letters = List<Letter>()
  for has_accent in @folders {
    letters.extend([if has_accent { :accent } else { :a }, :slash])
  }

  if @name is some(name) { letters.push(name) }
  ModelPage { letters, is_escaped: @is_escaped }
}

test "--brief shows the same nested folders as the model" (
  first: [NestedPage; 8],
  others: List<NestedPage>,
) with scenarios {
  // Every page is closed but those that are named b.
  close_all = ModelRule { allows: false, letters: [], is_anchored: false, is_escaped: false }
  exception = ModelRule { ..close_all, allows: true, letters: [:star, :b] }
  site = ModelSite {
    before: [],
    after: [:agent(:general, false), :rule(close_all), :rule(exception)],
    pages: (others + first).map(nested => nested.page()),
  }

  on_machine(() => {
    site.write_files()
    site.check([])
  })
}
