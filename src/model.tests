// Compares the command's report with a slow model of the spec. The model works on the values that
// the files are written from, so it shares no parsing, matching or ranking with the program.

import server/scenarios { run_command }
import ./main as program

// With so few choices, rules often overlap and tie.
table Letter    | plain: Str | escaped: Str | length: Int {
  a             | "a"        | "%61"        | 1
  b             | "b"        | "%62"        | 1
  slash         | "/"        | "/"          | 1
  escaped_slash | "%2F"      | "%2f"        | 3
  accent        | "é"        | "%c3%A9"     | 6
  star          | "*"        | "*"          | 1  // a wildcard in a rule, and itself in a page
}

table Bot  | written: Str {
  general  | "*"
  ant      | "ant"
  anteater | "anteater"
}

type Letters = List<Letter> where it.size <= 3
data ModelRule { allows: Bool, letters: Letters, is_anchored: Bool, is_escaped: Bool }
type Entry = agent(Bot, is_upper: Bool) | rule(ModelRule) | empty_disallow | blank | crawl_delay

fn spell(letters: [Letter], is_escaped: Bool) -> Text {
  "/" + letters.map(letter => if is_escaped { letter.escaped } else { letter.plain }).join("")
}

fn Entry.text(self) -> Text {
  match self {
    :agent(bot, true) => "USER-AGENT:{bot.written.upper_ascii()}"
    :agent(bot, false) => "User-agent: {bot.written}"
    :rule(rule) => {
      field = if rule.allows { "Allow" } else { "Disallow" }
      anchor = if rule.is_anchored { "$" } else { "" }
      "{field}: {spell(rule.letters, rule.is_escaped)}{anchor} # why"
    }
    :empty_disallow => "Disallow:"
    :blank => ""
    :crawl_delay => "Crawl-delay: 1"
  }
}

fn matches(pattern: [Letter], page: [Letter], is_anchored: Bool) -> Bool {
  first = pattern.first() else return page.is_empty() or not is_anchored
  if first is :star {
    return matches(pattern[1..], page, is_anchored)
      or (page.size > 0 and matches(pattern, page[1..], is_anchored))
  }

  page.first() == first and matches(pattern[1..], page[1..], is_anchored)
}

// Walks up from a rule to the nearest User-agent lines, and on until another rule.
fn bots_above(above: [Entry]) -> List<Bot> {
  var bots = List<Bot>()
  for entry in reverse above {
    if entry is :agent(bot, _) { bots.push(bot) }
    if bots.size > 0 and entry is :rule(_) | :empty_disallow { break }
  }

  bots
}

// Whether the page is open, and how the report should begin to say why.
fn judge(file_name: Str, file: [Entry], bot: Bot, page: [Letter]) -> (Bool, Text) {
  followed = if is_named(file, bot) { bot } else { Bot.general }
  var matching = List<(Int, Bool, Int)>()
  for index, entry in file {
    :rule(rule) = entry else continue
    if bots_above(file[..index]).has(followed) and matches(rule.letters, page, rule.is_anchored) {
      length = rule.letters.sum(letter => letter.length) + (if rule.is_anchored { 1 } else { 0 })
      matching.push((-length, not rule.allows, index + 1))
    }
  }

  (_, is_closed, line_number) = matching.min() else return (true, "no rule matches")
  (not is_closed, "{file_name}:{line_number}")
}

fn is_named(file: [Entry], bot: Bot) -> Bool {
  file.any(entry => entry is :agent(named, _) and named == bot)
}

fn expected_changes(before: [Entry], after: [Entry], pages: [Letters]) -> List<Text> {
  var rows = List<Text>()
  for bot in Bot.all {
    if bot is not :general and not is_named(before + after, bot) { continue }
    for page in pages {
      (was_open, was) = judge("old.txt", before, bot, page)
      (is_open, now) = judge("proposed.txt", after, bot, page)
      effect = if is_open { "OPENS" } else { "CLOSES" }
      if was_open != is_open {
        rows.push_unique("{bot.written} {effect} {spell(page, false)} was: {was} now: {now}")
      }
    }
  }

  rows.sorted()
}

fn reported_changes(output: Str) -> List<Text> {
  var rows = List<Text>(), bot = "", effect = "", reasons = ""
  for line in output.lines() {
    text = line.trim_start()
    match line.size - text.size {
      2 => bot = text.cut(' ').0.lower_ascii()
      4 => {
        effect = text.cut(' ').0
        reasons = ""
      }
      6 => reasons.add(" {text.cut_text("  ").0}")
      8 => rows.push("{bot} {effect} {text}{reasons}")
      else => {}
    }
  }

  rows.sorted()
}

// Random entries alone would seldom make a group with several rules.
data Section { bot: Bot, rules: List<ModelRule>, others: List<Entry> }

fn entries(sections: [Section]) -> List<Entry> {
  sections.flat_map(
    section => [Entry.agent(section.bot, false)]
      + section.others
      + section.rules.map(rule => Entry.rule(rule))
  )
}

test "the report has just the changes that the model finds, with the same lines" (
  removed: List<Section>,
  kept: List<Section>,
  added: List<Entry>,
  longer_pages: List<Letters>,
) with scenarios {
  before = entries(removed + kept)
  after = added + entries(kept) + added
  var pages = longer_pages + [[]]
  for letter in Letter.all { pages.push([letter]) }

  old_text = before.map(entry => entry.text()).join("\n")
  proposed_text = after.map(entry => entry.text()).join("\r\n")
  page_list = pages.map(page => spell(page, false)).join("\n")
  files: [(Str, [u8])] = [
    ("a/old.txt", old_text),
    ("a/proposed.txt", proposed_text),
    ("a/pages.txt", page_list),
  ]
  scenarios.run(program.main, autostart: false, files: files, () => {
    result = run_command("a")
    expect result.stderr == ""
    expect reported_changes(result.stdout) == expected_changes(before, after, pages)
  })
}
