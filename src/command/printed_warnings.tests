// Runs the whole command, and checks the warnings that it prints.

import server/scenarios { CommandResult, run_command, write_file }
import ../helpers { general_only, on_machine, some_pages, write_site }

test "both files' mistakes are shown, and only the proposal's fail the audit" with scenarios {
  misspelled = "{general_only}Disalow: /menu\n"
  on_machine(() => {
    write_site("sites/a", general_only, misspelled, some_pages)
    expect run_command("sites") == CommandResult {
      exit_code: 1,
      stdout: """
        sites/a (4 pages)
          no verdict changes
          warning: proposed.txt:3  Disalow: /menu
            misspelled field, so the line is ignored. Did you mean Disallow?

        1 site audited: 0 verdicts changed (0 closed, 0 opened), 1 warning in proposed files.

        """,
    }

    write_file("sites/a/old.txt", misspelled)
    write_file("sites/a/proposed.txt", general_only)
    mended = run_command("sites")
    expect mended.exit_code == 0
    expect mended.stdout.contains("warning: old.txt:3  Disalow: /menu")
  })
}

test "a plain % ranks as %25 does, and its warning in old.txt doesn't count" with scenarios {
  old_text = "User-agent: *\nDisallow: /*off\nAllow: /5%\n"
  proposed_text = "User-agent: *\nDisallow: /*off\nAllow: /5%25\n"
  on_machine(() => {
    write_site("s", old_text, proposed_text, "/\n/5%-off\n")
    expect run_command("s") == CommandResult {
      stdout: """
        s (2 pages)
          no verdict changes
          warning: old.txt:3  Allow: /5%
            a % begins no escape, so it's read as %25

        1 site audited: 0 verdicts changed (0 closed, 0 opened), 0 warnings in proposed files.

        """,
    }
  })
}

test "each kind of bad line gets its warning, in the order of the lines" with scenarios {
  proposed_text = """
    Disallow: /early
    User-agent: *
    Crawl-delay: 5

    User-agent: Googlebot, Bingbot
    Disallow /a
    Noindex: /b
    Disallow: /c
    User-agent:
    Disallow: /d

    """
  on_machine(() => {
    write_site("acme", "", proposed_text, "/\n/early\n/a\n/d\n")
    expect run_command("acme") == CommandResult {
      exit_code: 1,
      stdout: """
        acme (4 pages)
          no verdict changes
          warning: proposed.txt:1  Disallow: /early
            no User-agent line comes before this rule, so no crawler follows it
          warning: proposed.txt:5  User-agent: Googlebot, Bingbot
            only Googlebot is read as the crawler's name
          warning: proposed.txt:5  User-agent: Googlebot, Bingbot
            joined groups: no Allow or Disallow since line 2, so both crawlers share one group
          warning: proposed.txt:6  Disallow /a
            no colon after Disallow, so the line is ignored
          warning: proposed.txt:7  Noindex: /b
            unknown field, so the line is ignored
          warning: proposed.txt:9  User-agent:
            the line names no crawler

        1 site audited: 0 verdicts changed (0 closed, 0 opened), 6 warnings in proposed files.

        """,
    }
  })
}

test "a blank in a rule's path gets a warning, and closes no more pages" with scenarios {
  proposed_text = """
    User-agent: *
    Disallow: /cart /admin
    Disallow: /tmp\u{a0}# pasted
    Disallow:  /my%20page \t# a sound rule
    Allow: /a\t/b

    """
  on_machine(() => {
    write_site("s", "", proposed_text, "/\n/cart\n/admin\n/tmp\n")
    expect run_command("s") == CommandResult {
      exit_code: 1,
      stdout: """
        s (4 pages)
          no verdict changes
          warning: proposed.txt:2  Disallow: /cart /admin
            the path has a blank, which is read as part of it
          warning: proposed.txt:3  Disallow: /tmp\u{a0}# pasted
            the path has a blank, which is read as part of it
          warning: proposed.txt:5  Allow: /a /b
            the path has a blank, which is read as part of it

        1 site audited: 0 verdicts changed (0 closed, 0 opened), 3 warnings in proposed files.

        """,
    }
  })
}

test "a rule with a . or .. folder gets a warning, unless a query could hold it" with scenarios {
  proposed_text = """
    User-agent: *
    Disallow: /./admin/
    Allow: /a/%2E%2e/my page
    Disallow: /b/..$
    Disallow: ./c/../d
    Disallow: /.well-known/
    Disallow: /e/..
    Disallow: /f/.../
    Disallow: /*/../q
    Disallow: /s?p=/./

    """
  page_list = "/\n/admin/x\n/./admin/y\n/go?to=/../q\n"
  on_machine(() => {
    write_site("s", "", proposed_text, page_list)
    expect run_command("s") == CommandResult {
      exit_code: 1,
      stdout: """
        s (4 pages)
          * (every crawler that neither file names)
            CLOSES 1 page because proposed.txt:9 now applies
              was: no rule matches
              now: proposed.txt:9  Disallow: /*/../q  (under User-agent: *, line 1)
                /go?to=/../q
          warning: proposed.txt:2  Disallow: /./admin/
            the path has a . or .. folder, so it matches no page
          warning: proposed.txt:3  Allow: /a/%2E%2e/my page
            the path has a . or .. folder, so it matches no page
          warning: proposed.txt:4  Disallow: /b/..$
            the path has a . or .. folder, so it matches no page
          warning: proposed.txt:5  Disallow: ./c/../d
            the path doesn't start with / or *, so it matches no page

        1 site audited: 1 verdict changed (1 closed, 0 opened), 4 warnings in proposed files.

        """,
    }
  })
}

test "a rule gets only the first warning that applies to its path" with scenarios {
  proposed_text = "User-agent: *\nDisallow: /a% Disallow: /b\nDisallow: a% b\nDisallow: /20% off\n"
  on_machine(() => {
    write_site("s", "", proposed_text, "/\n/20%25%20off\n")
    expect run_command("s") == CommandResult {
      exit_code: 1,
      stdout: """
        s (2 pages)
          * (every crawler that neither file names)
            CLOSES 1 page because proposed.txt:4 now applies
              was: no rule matches
              now: proposed.txt:4  Disallow: /20% off  (under User-agent: *, line 1)
                /20%25%20off
          warning: proposed.txt:2  Disallow: /a% Disallow: /b
            two fields on one line, so the second is read as part of the first
          warning: proposed.txt:3  Disallow: a% b
            the path doesn't start with / or *, so it matches no page
          warning: proposed.txt:4  Disallow: /20% off
            the path has a blank, which is read as part of it

        1 site audited: 1 verdict changed (1 closed, 0 opened), 3 warnings in proposed files.

        """,
    }
  })
}

test "a User-agent line that's run into a comment fails the audit" with scenarios {
  run_in = "# END YOAST BLOCKUser-agent: Sogou web spider"
  robots = "User-agent: *\nDisallow: /admin/\n{run_in}\nDisallow: /shop/\n"
  on_machine(() => {
    write_site("s", robots, robots, "/\n/shop/hats\n")
    expect run_command("s") == CommandResult {
      exit_code: 1,
      stdout: """
        s (2 pages)
          no verdict changes
          warning: old.txt:3  {run_in}
            joined groups: this starts no group, so the rules below go to the group of line 1
          warning: proposed.txt:3  {run_in}
            joined groups: this starts no group, so the rules below go to the group of line 1

        1 site audited: 0 verdicts changed (0 closed, 0 opened), 1 warning in proposed files.

        """,
    }
  })
}

test "a run-in User-agent line is reported on any kind of line, and prose isn't" with scenarios {
  proposed_text = """
    User-agent: Googlebot # allow allUser-agent: Bad
    Disallow: /a

    User-agent: *
    Disallow: /b
    # END YOAST BLOCKuser-agent : GPTBot
    Disallow: /c
    # The User-agent: line says who is meant
    Disallow: /d
    # The "User-agent:" line says who is meant
    Disallow: /e
    Disallow: /f # old.User-agent: Sogou web spider
    Disallow: /g
    # ENDUser-agent: Sogou web spider
    User-agent: CCBot
    Disallow: /h

    """
  on_machine(() => {
    write_site("s", "", proposed_text, "/\n")
    expect run_command("s") == CommandResult {
      exit_code: 1,
      stdout: """
        s (1 page)
          no verdict changes
          warning: proposed.txt:1  User-agent: Googlebot # allow allUser-agent: Bad
            joined groups: this starts no group, so the rules below go to the group of line 1
          warning: proposed.txt:6  # END YOAST BLOCKuser-agent : GPTBot
            joined groups: this starts no group, so the rules below go to the group of line 4
          warning: proposed.txt:12  Disallow: /f # old.User-agent: Sogou web spider
            joined groups: this starts no group, so the rules below go to the group of line 4

        1 site audited: 0 verdicts changed (0 closed, 0 opened), 3 warnings in proposed files.

        """,
    }
  })
}

test "a lost User-agent line gives way to the next, unless it's run in" with scenarios {
  proposed_text = """
    User-agent: *
    #User-agent: CCBot
    Disallow: /a
    # User-agent: One
    # User-agent: Two
    Disallow: /b
    # ENDUser-agent: Three
    # ENDUser-agent: Four
    User-agnet: Five
    Disallow: /c
    # User-agent: *
    Disallow: /d

    """
  on_machine(() => {
    write_site("acme", "", proposed_text, "/\n")
    expect run_command("acme") == CommandResult {
      exit_code: 1,
      stdout: """
        acme (1 page)
          no verdict changes
          warning: proposed.txt:5  # User-agent: Two
            joined groups: this starts no group, so the rules below go to the group of line 1
          warning: proposed.txt:7  # ENDUser-agent: Three
            joined groups: this starts no group, so the rules below go to the group of line 1
          warning: proposed.txt:8  # ENDUser-agent: Four
            joined groups: this starts no group, so the rules below go to the group of line 1
          warning: proposed.txt:9  User-agnet: Five
            misspelled field, so the line is ignored. Did you mean User-agent?
          warning: proposed.txt:9  User-agnet: Five
            joined groups: this starts no group, so the rules below go to the group of line 1

        1 site audited: 0 verdicts changed (0 closed, 0 opened), 5 warnings in proposed files.

        """,
    }
  })
}

test "moving a rule past a file's first 500 KiB doesn't get the all-clear" with scenarios {
  top = "User-agent: *\nDisallow: /shop\n"
  moved = "Allow: /shop/hats\n"
  padding = ("#".repeat(79) + "\n").repeat(7000)
  on_machine(() => {
    write_site("s", top + moved + padding, top + padding + moved, "/\n/shop/hats\n")
    expect run_command("s") == CommandResult {
      exit_code: 1,
      stdout: """
        s (2 pages)
          no verdict changes
          warning: old.txt:6403  {"#".repeat(79)}
            the file is over 500 KiB, and some crawlers stop reading here
          warning: proposed.txt:6402  {"#".repeat(79)}
            the file is over 500 KiB, and some crawlers stop reading here

        1 site audited: 0 verdicts changed (0 closed, 0 opened), 1 warning in proposed files.

        """,
    }
  })
}

test "a leftover line that hides the site fails the audit, though nothing changes" with scenarios {
  staging = "User-agent: *\nDisallow: /"
  on_machine(() => {
    write_site("sites/a", staging, staging, some_pages)
    result = run_command("sites")
    expect result.exit_code == 1
    expect result.stdout.contains(
      "proposed.txt:2  Disallow: /\n    every listed page is closed to *"
    )
  })
}

test "only the proposal is warned of hiding the site, whatever --crawler says" with scenarios {
  hidden = "User-agent: Googlebot\nDisallow: /"
  (old_text, proposed_text, exit_code) = each(("", hidden, 1), (hidden, "", 0))
  on_machine(() => {
    write_site("sites/a", old_text, proposed_text, some_pages)
    result = run_command("sites --crawler Bingbot")
    expect result.exit_code == exit_code
    expect result.stdout.contains("every listed page is closed to Googlebot") == (exit_code == 1)
  })
}

test "a hidden site's warning is for search engines, and names the widest rule" with scenarios {
  robots = """
    User-agent: Googlebot
    Disallow: /shop/
    Disallow: /

    User-agent: GPTBot
    Disallow: /

    """
  on_machine(() => {
    write_site("acme", robots, robots, "/shop/hats\n/\n")
    expect run_command("acme -c Bingbot") == CommandResult {
      exit_code: 1,
      stdout: """
        acme (2 pages)
          no verdict changes
          warning: proposed.txt:3  Disallow: /
            every listed page is closed to Googlebot

        1 site audited: 0 verdicts changed (0 closed, 0 opened), 1 warning in proposed files.

        """,
    }
  })
}
