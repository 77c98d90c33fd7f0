// What the tests of several files share.

import server/scenarios { write_file }
import ./expectations { Expectation, Source }
import ./lines
import ./main as program
import ./rules { Rule }

pub const general_only = "User-agent: *\nDisallow: /admin\n"
pub const some_pages = "/\n/admin\n/menu.pdf\nhttps://a.example/admin/users\n"

// Runs a test on an empty machine that has the command.
pub fn on_machine(scene: fn()) { scenarios.run(program.main, autostart: false, scene) }

pub fn write_site(
  folder: Str,
  old_text: Str = "",
  proposed_text: Str = "",
  page_list: Str = "/\n",
) {
  write_file("{folder}/old.txt", old_text)
  write_file("{folder}/proposed.txt", proposed_text)
  write_file("{folder}/pages.txt", page_list)
}

pub fn parse_rules(text: Str) -> List<Rule> {
  lines.split(text).filter_map(line => Rule.parse(line))
}

// Reads a file as if --expect had named it.
pub fn parse_policy(file: [u8]) -> List<Expectation> {
  expectations.parse_list(file, Source { name: "policy.txt", is_own: false })
}
