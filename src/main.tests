// Tests the command line and the exit codes. The tests in command/ check the report.

import server/scenarios { CommandResult, run_command, write_file }
import ./helpers { general_only, on_machine, some_pages, write_site }

test "a folder is required" with scenarios {
  on_machine(() => {
    write_site("sites/a", "", "", "/")
    expect run_command("").exit_code == 2
    expect run_command("--help").stdout.contains("proposed.txt")
  })
}

test "an edit that changes nothing exits with 0" with scenarios {
  on_machine(() => {
    write_site("sites/a", general_only, "# tidied\n{general_only}", some_pages)
    expect run_command(each("sites", "sites/a")) == CommandResult {
      stdout: """
        sites/a (4 pages)
          no verdict changes

        1 site audited: 0 verdicts changed (0 closed, 0 opened), 0 warnings in proposed files.

        """,
    }
  })
}

test "what can't be read is reported, and the rest is still audited" with scenarios {
  on_machine(() => {
    write_site("sites/a", "", general_only, some_pages)
    write_file("sites/0/old.txt", "")
    result = run_command("nowhere sites")
    expect result.exit_code == 2
    expect result.stderr.lines() == [
      "robots-audit: nowhere: no such file or folder",
      "robots-audit: sites/0/proposed.txt: no such file or folder",
    ]

    expect result.stdout.contains("1 site audited: 2 verdicts changed (2 closed, 0 opened)")
    expect result.stdout.ends_with(" 2 couldn't be read.\n")
  })
}

test "a bad page list, an empty one and a folder with no site are unreadable" with scenarios {
  on_machine(() => {
    write_site("clients/a", "", "", "/\nabout.html\n")
    write_site("clients/b", "", "", "# to do\n/robots.txt\n")
    write_file("clients/c/notes.md", "new client\n")
    write_site("clients/d", "", "", "/\n/x/../\nhttps://d.example\n")
    write_file("clients/list.csv", "a,b,c,d\n")
    result = run_command("clients")
    expect result.exit_code == 2 and result.stderr.contains("clients/a/pages.txt: line 2")
    expect result.stdout == """
      clients/d (1 page)
        no verdict changes

      1 site audited: 0 verdicts changed (0 closed, 0 opened), 0 warnings in proposed files. 3 couldn't be read.

      """
  })
}

// How a site differs from one with no edit, and the exit code that it calls for.
table Condition | file: Str      | text: Str     | exit_code: Int {
  unchanged     | "notes.txt"    | ""            | 0
  only_opens    | "proposed.txt" | ""            | 1
  only_closes   | "old.txt"      | ""            | 1
  binary_old    | "old.txt"      | "U\u{0}"      | 2
  binary_edit   | "proposed.txt" | "U\u{0}"      | 2
  no_pages      | "pages.txt"    | "/robots.txt" | 2
  bad_page      | "pages.txt"    | "/\nabout"    | 2
  denied        | "old.txt"      | ""            | 2
}

test "each site is audited whatever the others are like, and the worst sets the code"
    with scenarios {
  conditions = [each(Condition.all), each(Condition.all)]
  on_machine(() => {
    for index, condition in conditions {
      write_site("sites/{index}", general_only, general_only, some_pages)
      path = "sites/{index}/{condition.file}"
      write_file(path, condition.text)
      if condition is :denied {
        scenarios.main_host().edit_disk(disk => disk.denied.push(path))
      }
    }

    for command in ["sites", "sites/0 sites/1"] {
      result = run_command(command)
      expect result.exit_code == max(conditions[0].exit_code, conditions[1].exit_code)
      for index, condition in conditions {
        expect result.stdout.contains("sites/{index} (4 pages)") == (condition.exit_code != 2)
        expect result.stderr.contains("sites/{index}/{condition.file}")
          == (condition.exit_code == 2)
      }
    }
  })
}

const scraps: List<Text> = [
  "\nUser-agent: ",
  "\nAllow: /",
  "\nDisallow: /",
  "\nDisalow",
  "Googlebot",
  "\n",
  "\r",
  " ",
  "\t",
  ":",
  "#",
  "/",
  "..",
  "?",
  "*",
  "$",
  "%",
  "%2",
  "e",
  "é",
  "\u{feff}",
]

fn garbled(picks: [u8]) -> Text {
  "User-agent: *\n" + picks.map(pick => scraps[pick % scraps.size]).join("")
}

// A panic on one site would stop the rest from being audited.
test "a garbled robots.txt is still audited" (old_picks: List<u8>, proposed_picks: List<u8>)
    with scenarios {
  on_machine(() => {
    write_site("sites/a", garbled(old_picks), garbled(proposed_picks), "/\n/e\n/é\n/%\n/*$\n/?")
    result = run_command("sites")
    expect result.stderr == "" and result.stdout.contains("1 site audited")
  })
}
