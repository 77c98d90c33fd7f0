// Runs the whole command with --expect.

import server/scenarios { CommandResult, run_command, write_file }
import ../helpers { on_machine, write_site }

const hidden = "User-agent: *\nDisallow: /\n"

table Fault | text: Str                                 | reason: Str {
  bad_names | "closed GPTBot, CCBot /\n"                | "line 1: expected open or closed, "
  bad_path  | "closed GPTBot /\nopen Googlebot shop/\n" | "line 2: a rule with this path would "
  zero_byte | "# \u{0}"                                 | "it's UTF-16 or binary"
  denied    | ""                                        | "access is denied"
  folder    | ""                                        | "it's a folder"
}

fn Fault.write(self, path: Str) {
  write_file(if self is :folder { "{path}/notes" } else { path }, @text)
  if self is :denied {
    scenarios.main_host().edit_disk(disk => disk.denied.push(path))
  }
}

test "a FILE that can't be read, or has a bad line, stops the audit" with scenarios {
  fault = each(Fault.all)
  on_machine(() => {
    write_site("s")
    write_file("none.txt", "")
    expect run_command("s --expect policy.txt") == CommandResult {
      exit_code: 2,
      stderr: "robots-audit: policy.txt: no such file or folder\n",
    }

    fault.write("policy.txt")
    for options in ["--expect policy.txt", "--expect none.txt --expect policy.txt"] {
      result = run_command("s {options}")
      expect result.exit_code == 2 and result.stdout == ""
      expect result.stderr.starts_with("robots-audit: policy.txt: {fault.reason}")
    }
  })
}

test "a fault in a site's own file makes just that site unreadable" with scenarios {
  fault = each(Fault.all)
  on_machine(() => {
    write_file("none.txt", "")
    write_site("clients/acme")
    fault.write("clients/acme/expect.txt")
    write_site("clients/bakery")
    write_file("clients/bakery/expect.txt", "open * /$\n")
    result = run_command("clients --expect none.txt")
    expect result.exit_code == 2
    expect result.stderr.starts_with("robots-audit: clients/acme/expect.txt: {fault.reason}")
    expect result.stdout == """
      clients/bakery (1 page)
        no verdict changes

      1 site audited: 0 verdicts changed (0 closed, 0 opened), 0 warnings in proposed files. 1 couldn't be read.
      Expected changes: 0. Other changes: 0. Unmet expectations: 0.

      """
  })
}

test "without --expect, no site's own file is read" with scenarios {
  on_machine(() => {
    write_site("clients/acme")
    write_file("clients/acme/expect.txt", "nonsense\n")
    write_site("clients/staging", hidden, hidden)
    write_file("clients/staging/expect.txt", "closed * /\n")
    expect run_command("clients") == CommandResult {
      exit_code: 1,
      stdout: """
        clients/acme (1 page)
          no verdict changes

        clients/staging (1 page)
          no verdict changes
          warning: proposed.txt:2  Disallow: /
            every listed page is closed to *

        2 sites audited: 0 verdicts changed (0 closed, 0 opened), 1 warning in proposed files.

        """,
    }
  })
}

test "an expect.txt doesn't make a folder a site" with scenarios {
  on_machine(() => {
    write_file("none.txt", "")
    write_site("clients/acme")
    write_file("clients/expect.txt", "nonsense\n")
    write_file("clients/acme/notes/expect.txt", "nonsense\n")
    result = run_command("clients --expect none.txt")
    expect result.exit_code == 0 and result.stdout.contains("1 site audited")
  })
}

const admin_closed = "User-agent: *\nDisallow: /admin/\n"

test "an expected change is counted, and an expectation's crawlers are compared" with scenarios {
  on_machine(() => {
    write_file("policy.txt", "closed GPTBot /admin/\nopen Zbot,ABOT /unlisted\n")
    write_site("s", "", "User-agent: Abot\n{admin_closed}", "/\n/admin/orders\n")
    write_file("s/expect.txt", "open zbot /$\n")
    result = run_command("s --expect policy.txt")
    expect result.exit_code == 1
    expect result.stdout.lines().filter(line => not line.starts_with("    ")) == [
      "s (2 pages)",
      "  Abot (now named, so it follows only the groups that name it)",
      "  Zbot",
      "  * (every crawler that neither file names)",
      "  1 verdict changed as expected",
      "",
      "1 site audited: 4 verdicts changed (4 closed, 0 opened), 0 warnings in proposed files.",
      "Expected changes: 1. Other changes: 3. Unmet expectations: 0.",
    ]

    expect run_command("s --expect policy.txt --crawler gptbot").exit_code == 0
  })
}

test "* covers a crawler with its own group, whose unmet pages follow its changes" with scenarios {
  on_machine(() => {
    write_file("policy.txt", "closed * /admin/\nCLOSED\tgooglebot  /café/*.pdf$  # the menus\r\n")
    write_site(
      "s",
      admin_closed,
      "{admin_closed}\nUser-agent: Googlebot\nDisallow: /*.pdf$\n",
      "/\n/admin/orders\n/caf%C3%A9/menu.pdf\n/brochure.pdf\n",
    )
    expect run_command("s --expect policy.txt") == CommandResult {
      exit_code: 1,
      stdout: """
        s (4 pages)
          Googlebot (now named, so it follows only the groups that name it)
            OPENS 1 page because old.txt:2 no longer applies
              was: old.txt:2  Disallow: /admin/  (under User-agent: *, line 1)
              now: no rule matches
                /admin/orders
            CLOSES 1 page because proposed.txt:5 now applies
              was: no rule matches
              now: proposed.txt:5  Disallow: /*.pdf$  (under User-agent: Googlebot, line 4)
                /brochure.pdf
            UNMET: 1 page should be closed, by policy.txt:1
              now: no rule matches
                /admin/orders
          1 verdict changed as expected

        1 site audited: 3 verdicts changed (2 closed, 1 opened), 0 warnings in proposed files.
        Expected changes: 1. Other changes: 2. Unmet expectations: 1.

        """,
    }
  })
}

test "the FILEs are taken in order, and then a site's own, for that site alone" with scenarios {
  on_machine(() => {
    write_file("standing.txt", "open Bingbot /sale/hats\nclosed GPTBot /\n")
    write_file("rollout.txt", "closed * /sale/\n")
    for folder in ["s", "s/outlet"] {
      write_site(folder, "", "User-agent: *\nDisallow: /sale/\n", "/\n/sale/hats\n/sale/caps\n")
    }

    write_file("s/expect.txt", "open * /*caps\n")
    result = run_command("s --expect standing.txt --expect rollout.txt --crawler Bingbot")
    expect result == CommandResult {
      exit_code: 1,
      stdout: """
        s (3 pages)
          Bingbot
            CLOSES 1 page because proposed.txt:2 now applies
              was: no rule matches
              now: proposed.txt:2  Disallow: /sale/  (under User-agent: *, line 1)
                /sale/caps
            UNMET: 1 page should be open, by s/expect.txt:1
              now: proposed.txt:2  Disallow: /sale/  (under User-agent: *, line 1)
                /sale/caps
          1 verdict changed as expected

        s/outlet (3 pages)
          2 verdicts changed as expected

        2 sites audited: 4 verdicts changed (4 closed, 0 opened), 0 warnings in proposed files.
        Expected changes: 3. Other changes: 1. Unmet expectations: 1.

        """,
    }
  })
}

test "a leftover rule and a mistyped expectation are unmet, though nothing changes" with scenarios {
  leftover = "User-agent: *\nDisallow: /shop\n"
  on_machine(() => {
    write_file("policy.txt", "closed GPTBot /\nopen Googlebot /shop/\nclosed * /wp-admin/\n")
    write_site("s", leftover, "{leftover}Disalow: /tmp\n", "/\n/shop/hats\n/shop/caps\n")
    write_file("s/expect.txt", "\nopen googlebot /prodcuts/\n")
    expect run_command("s --expect policy.txt") == CommandResult {
      exit_code: 1,
      stdout: """
        s (3 pages)
          Googlebot
            UNMET: 2 pages should be open, by policy.txt:2
              now: proposed.txt:2  Disallow: /shop  (under User-agent: *, line 1)
                /shop/hats
                /shop/caps
          GPTBot
            UNMET: 1 page should be closed, by policy.txt:1
              now: no rule matches
                /
          no verdict changes
          warning: proposed.txt:3  Disalow: /tmp
            misspelled field, so the line is ignored. Did you mean Disallow?
          UNMET: s/expect.txt:2 matches no listed page

        1 site audited: 0 verdicts changed (0 closed, 0 opened), 1 warning in proposed files.
        Expected changes: 0. Other changes: 0. Unmet expectations: 4.

        """,
    }
  })
}

test "each own line that matches no page counts once, whatever --crawler says" with scenarios {
  on_machine(() => {
    write_file("none.txt", "")
    write_site("s")
    write_file("s/expect.txt", "open a,b /z\nclosed a /\nopen * /\nclosed * /a\n")
    expect run_command("s/ --expect none.txt" + each("", " -c other")) == CommandResult {
      exit_code: 1,
      stdout: """
        s/ (1 page)
          no verdict changes
          UNMET: s/expect.txt:1 matches no listed page
          UNMET: s/expect.txt:4 matches no listed page

        1 site audited: 0 verdicts changed (0 closed, 0 opened), 0 warnings in proposed files.
        Expected changes: 0. Other changes: 0. Unmet expectations: 2.

        """,
    }
  })
}

test "a rollout that goes as expected, beside a staging site, exits with 0" with scenarios {
  on_machine(() => {
    write_file(
      "policy.txt",
      "# This month's rollout\nclosed GPTBot,CCBot /\nopen Googlebot /shop/\n",
    )
    write_site(
      "clients/acme",
      admin_closed,
      "{admin_closed}\nUser-agent: GPTBot\nUser-agent: CCBot\nDisallow: /\n",
      "/\n/shop/hats\n/admin/orders\n",
    )
    write_site("clients/staging", hidden, hidden, "/\n/shop/hats\n")
    write_file("clients/staging/expect.txt", "closed * /\n")
    expect run_command("clients --expect policy.txt") == CommandResult {
      stdout: """
        clients/acme (3 pages)
          4 verdicts changed as expected

        clients/staging (2 pages)
          no verdict changes

        2 sites audited: 4 verdicts changed (4 closed, 0 opened), 0 warnings in proposed files.
        Expected changes: 4. Other changes: 0. Unmet expectations: 0.

        """,
    }
  })
}

test "a hidden site is still warned of if only some pages are expected closed" with scenarios {
  on_machine(() => {
    write_file("policy.txt", "closed * /admin/\nclosed GPTBot /\n")
    write_site("s", hidden, hidden, "/\n/admin/orders\n")
    expect run_command("s --expect policy.txt") == CommandResult {
      exit_code: 1,
      stdout: """
        s (2 pages)
          no verdict changes
          warning: proposed.txt:2  Disallow: /
            every listed page is closed to *

        1 site audited: 0 verdicts changed (0 closed, 0 opened), 1 warning in proposed files.
        Expected changes: 0. Other changes: 0. Unmet expectations: 0.

        """,
    }
  })
}

test "a # in an expectation's path doesn't pass a site that's wholly hidden" with scenarios {
  on_machine(() => {
    write_file("policy.txt", "# the admin screens\nclosed * /#/admin\n")
    write_site(
      "acme",
      "User-agent: *\nDisallow:\n",
      "User-agent: *\nDisallow: /#/admin\n",
      "/\n/shop\n/about\n",
    )
    expect run_command("acme --expect policy.txt") == CommandResult {
      exit_code: 2,
      stderr: "robots-audit: policy.txt: line 2: a # only starts a comment at the start of a line, or after a space or tab. In a path, write %23\n",
    }
  })
}

test "a site's own file is refused for a # in a path, but not for %23 or a comment" with scenarios {
  on_machine(() => {
    write_file("none.txt", "")
    write_site("clients/a", "", "User-agent: *\nDisallow: /#/admin\n", "/\n/shop\n")
    write_file("clients/a/expect.txt", "closed * /#/admin\n")
    write_site(
      "clients/b",
      "",
      "User-agent: *\nDisallow: /c%23/#the course\n",
      "/\n/c%23/intro#top\n",
    )
    write_file("clients/b/expect.txt", "#c#\nclosed * /c%23/\t#see issue#4\n")
    result = run_command("clients --expect none.txt")
    expect result.exit_code == 2
    expect result.stderr.starts_with("robots-audit: clients/a/expect.txt: line 1: a # only starts")
    expect result.stdout == """
      clients/b (2 pages)
        1 verdict changed as expected

      1 site audited: 1 verdict changed (1 closed, 0 opened), 0 warnings in proposed files. 1 couldn't be read.
      Expected changes: 1. Other changes: 0. Unmet expectations: 0.

      """
  })
}

test "a . or .. folder makes an expectation bad" with scenarios {
  on_machine(() => {
    write_file("policy.txt", "open * /.well-known/\nclosed * /./admin/\n")
    write_site("acme", "", "", "/\n/admin/x\n")
    expect run_command("acme --expect policy.txt") == CommandResult {
      exit_code: 2,
      stderr: "robots-audit: policy.txt: line 2: a rule with this path would get a warning: the path has a . or .. folder, so it matches no page\n",
    }
  })
}
