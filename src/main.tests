import server/scenarios { CommandResult, run_command, write_file }
import ./helpers { on_machine, write_site }

const general_only = "User-agent: *\nDisallow: /admin\n"

const with_googlebot =
  "User-agent: *\nDisallow: /admin\n\nUser-agent: Googlebot\nDisallow: /*.pdf$ # big\n"

const some_pages = "/\n/admin\n/menu.pdf\nhttps://a.example/admin/users\n"

test "an edit that changes nothing exits with 0" with scenarios {
  on_machine(() => {
    write_site("sites/a", general_only, "# tidied\n{general_only}", some_pages)
    expect run_command(each("sites", "sites/a")) == CommandResult {
      stdout: """
        sites/a (4 pages)
          no verdict changes

        1 site audited: 0 verdicts changed (0 closed, 0 opened), 0 warnings in proposed files.

        """,
    }
  })
}

test "a crawler that gets its own group loses the general rules" with scenarios {
  on_machine(() => {
    write_site("sites/a", general_only, with_googlebot, some_pages)
    expect run_command("sites") == CommandResult {
      exit_code: 1,
      stdout: """
        sites/a (4 pages)
          Googlebot (now named, so it follows only the groups that name it)
            OPENS 2 pages because old.txt:2 no longer applies
              was: old.txt:2  Disallow: /admin  (under User-agent: *, line 1)
              now: no rule matches
                /admin
                https://a.example/admin/users
            CLOSES 1 page because proposed.txt:5 now applies
              was: no rule matches
              now: proposed.txt:5  Disallow: /*.pdf$  (under User-agent: Googlebot, line 4)
                /menu.pdf

        1 site audited: 3 verdicts changed (1 closed, 2 opened), 0 warnings in proposed files.

        """,
    }
  })
}

test "a crawler that loses its group follows the general rules" with scenarios {
  on_machine(() => {
    write_site("sites/a", with_googlebot, general_only, some_pages)
    output = run_command("sites").stdout
    expect output.contains("Googlebot (no longer named, so it follows the * groups)")
    expect output.contains("CLOSES 2 pages because proposed.txt:2 now applies")
  })
}

test "pages that the same two lines decide may each blame a different one" with scenarios {
  kept = "User-agent: *\nDisallow: /*z\n"
  on_machine(() => {
    write_site("sites/a", "{kept}Allow: /shop/", "{kept}Disallow: /shop", "/\n/shop/a\n/shop/z")
    output = run_command("sites").stdout
    expect output.contains("CLOSES 1 page because proposed.txt:3 now applies")
    expect output.contains("CLOSES 1 page because old.txt:3 no longer applies")
  })
}

test "both files' mistakes are shown, and only the proposal's fail the audit" with scenarios {
  misspelled = "{general_only}Disalow: /menu\n"
  on_machine(() => {
    write_site("sites/a", general_only, misspelled, some_pages)
    expect run_command("sites") == CommandResult {
      exit_code: 1,
      stdout: """
        sites/a (4 pages)
          no verdict changes
          warning: proposed.txt:3  Disalow: /menu
            misspelled field, so the line is ignored. Did you mean Disallow?

        1 site audited: 0 verdicts changed (0 closed, 0 opened), 1 warning in proposed files.

        """,
    }

    write_file("sites/a/old.txt", misspelled)
    write_file("sites/a/proposed.txt", general_only)
    mended = run_command("sites")
    expect mended.exit_code == 0
    expect mended.stdout.contains("warning: old.txt:3  Disalow: /menu")
  })
}

test "a leftover line that hides the site fails the audit, though nothing changes" with scenarios {
  staging = "User-agent: *\nDisallow: /"
  on_machine(() => {
    write_site("sites/a", staging, staging, some_pages)
    result = run_command("sites")
    expect result.exit_code == 1
    expect result.stdout.contains(
      "proposed.txt:2  Disallow: /\n    every listed page is closed to *"
    )
  })
}

test "only the proposal is warned of hiding the site, whatever --crawler says" with scenarios {
  hidden = "User-agent: Googlebot\nDisallow: /"
  (old_text, proposed_text, exit_code) = each(("", hidden, 1), (hidden, "", 0))
  on_machine(() => {
    write_site("sites/a", old_text, proposed_text, some_pages)
    result = run_command("sites --crawler Bingbot")
    expect result.exit_code == exit_code
    expect result.stdout.contains("every listed page is closed to Googlebot") == (exit_code == 1)
  })
}

test "--crawler chooses crawlers, whether or not the files name them" with scenarios {
  on_machine(() => {
    write_site("sites/a", "", with_googlebot, some_pages)
    output = run_command("sites --crawler Bingbot -c bingbot").stdout
    expect output.contains("  Bingbot\n    CLOSES 2 pages") and not output.contains("Googlebot")
    expect output.contains("2 verdicts changed")
    expect run_command("sites -c GOOGLEBOT -c '*'").stdout.contains("3 verdicts changed")

    refused = run_command("sites -c Googlebot,Bingbot")
    expect refused.exit_code == 2 and refused.stderr.contains("must be one crawler's name")
  })
}

test "what can't be read is reported, and the rest is still audited" with scenarios {
  on_machine(() => {
    write_site("sites/a", "", general_only, some_pages)
    write_file("sites/0/old.txt", "")
    result = run_command("nowhere sites")
    expect result.exit_code == 2
    expect result.stderr.lines() == [
      "robots-audit: nowhere: no such file or folder",
      "robots-audit: sites/0/proposed.txt: no such file or folder",
    ]

    expect result.stdout.contains("1 site audited: 2 verdicts changed (2 closed, 0 opened)")
    expect result.stdout.ends_with(" 2 couldn't be read.\n")
  })
}

test "a stray file in a folder of sites doesn't stop them from being audited" with scenarios {
  on_machine(() => {
    write_site("sites/a", "", general_only, some_pages)
    write_file("sites/pages.txt", "/")
    result = run_command("sites")
    expect result.exit_code == 2
    expect result.stderr == "robots-audit: sites/old.txt: no such file or folder\n"
    expect result.stdout.contains("1 site audited: 2 verdicts changed")
  })
}

fn write_shop(folder: Str) {
  write_site(folder, "", "User-agent: *\nDisallow: /cart\n", "/\n/cart\n")
}

const shop_changes = """
  (2 pages)
    * (every crawler that neither file names)
      CLOSES 1 page because proposed.txt:2 now applies
        was: no rule matches
        now: proposed.txt:2  Disallow: /cart  (under User-agent: *, line 1)
          /cart
  """

test "a site inside a site is reported straight after it, and a backup isn't" with scenarios {
  on_machine(() => {
    write_site("clients/acme")
    write_shop("clients/acme/shop")
    write_shop("clients/acme/.backup")
    write_file("clients/acme/notes/todo.md", "renew the domain\n")
    write_site("clients/acme-tools")
    expect run_command("clients") == CommandResult {
      exit_code: 1,
      stdout: """
        clients/acme (1 page)
          no verdict changes

        clients/acme/shop {shop_changes}

        clients/acme-tools (1 page)
          no verdict changes

        3 sites audited: 1 verdict changed (1 closed, 0 opened), 0 warnings in proposed files.

        """,
    }

    expect run_command("clients/acme").stdout.contains("clients/acme/shop {shop_changes}")
  })
}

test "neither three stray files nor an unreadable site hides the sites below" with scenarios {
  on_machine(() => {
    for folder in ["clients", "clients/bakery", "clients/florist"] { write_site(folder) }
    scenarios.remove_file("clients/bakery/proposed.txt")
    write_shop("clients/bakery/shop")
    expect run_command("clients") == CommandResult {
      exit_code: 2,
      stderr: "robots-audit: clients/bakery/proposed.txt: no such file or folder\n",
      stdout: """
        clients (1 page)
          no verdict changes

        clients/bakery/shop {shop_changes}

        clients/florist (1 page)
          no verdict changes

        3 sites audited: 1 verdict changed (1 closed, 0 opened), 0 warnings in proposed files. 1 couldn't be read.

        """,
    }
  })
}

// How a site differs from one with no edit, and the exit code that it calls for.
table Condition | file: Str      | text: Str     | exit_code: Int {
  unchanged     | "notes.txt"    | ""            | 0
  only_opens    | "proposed.txt" | ""            | 1
  only_closes   | "old.txt"      | ""            | 1
  binary_old    | "old.txt"      | "U\u{0}"      | 2
  binary_edit   | "proposed.txt" | "U\u{0}"      | 2
  no_pages      | "pages.txt"    | "/robots.txt" | 2
  bad_page      | "pages.txt"    | "/\nabout"    | 2
  denied        | "old.txt"      | ""            | 2
}

test "each site is audited whatever the others are like, and the worst sets the code"
    with scenarios {
  conditions = [each(Condition.all), each(Condition.all)]
  on_machine(() => {
    for index, condition in conditions {
      write_site("sites/{index}", general_only, general_only, some_pages)
      path = "sites/{index}/{condition.file}"
      write_file(path, condition.text)
      if condition is :denied {
        scenarios.main_host().edit_disk(disk => disk.denied.push(path))
      }
    }

    for command in ["sites", "sites/0 sites/1"] {
      result = run_command(command)
      expect result.exit_code == max(conditions[0].exit_code, conditions[1].exit_code)
      for index, condition in conditions {
        expect result.stdout.contains("sites/{index} (4 pages)") == (condition.exit_code != 2)
        expect result.stderr.contains("sites/{index}/{condition.file}")
          == (condition.exit_code == 2)
      }
    }
  })
}

test "a blank in a rule's path gets a warning, and closes no more pages" with scenarios {
  proposed_text = """
    User-agent: *
    Disallow: /cart /admin
    Disallow: /tmp\u{a0}# pasted
    Disallow:  /my%20page \t# a sound rule
    Allow: /a\t/b

    """
  on_machine(() => {
    write_site("s", "", proposed_text, "/\n/cart\n/admin\n/tmp\n")
    expect run_command("s") == CommandResult {
      exit_code: 1,
      stdout: """
        s (4 pages)
          no verdict changes
          warning: proposed.txt:2  Disallow: /cart /admin
            the path has a blank, which is read as part of it
          warning: proposed.txt:3  Disallow: /tmp\u{a0}# pasted
            the path has a blank, which is read as part of it
          warning: proposed.txt:5  Allow: /a /b
            the path has a blank, which is read as part of it

        1 site audited: 0 verdicts changed (0 closed, 0 opened), 3 warnings in proposed files.

        """,
    }
  })
}

test "a plain % and %25 match each other, and are one page" with scenarios {
  proposed_text = "User-agent: *\nDisallow: /100%25-wool\nDisallow: /50%-off\n"
  on_machine(() => {
    write_site("s", "", proposed_text, "/\n/100%-wool\n/100%25-wool\n/50%25-off\n/%%32F\n/%2F\n")
    expect run_command("s") == CommandResult {
      exit_code: 1,
      stdout: """
        s (5 pages)
          * (every crawler that neither file names)
            CLOSES 1 page because proposed.txt:2 now applies
              was: no rule matches
              now: proposed.txt:2  Disallow: /100%25-wool  (under User-agent: *, line 1)
                /100%-wool
            CLOSES 1 page because proposed.txt:3 now applies
              was: no rule matches
              now: proposed.txt:3  Disallow: /50%-off  (under User-agent: *, line 1)
                /50%25-off
          warning: proposed.txt:3  Disallow: /50%-off
            a % begins no escape, so it's read as %25

        1 site audited: 2 verdicts changed (2 closed, 0 opened), 1 warning in proposed files.

        """,
    }
  })
}

test "a plain % ranks as %25 does, and its warning in old.txt doesn't count" with scenarios {
  old_text = "User-agent: *\nDisallow: /*off\nAllow: /5%\n"
  proposed_text = "User-agent: *\nDisallow: /*off\nAllow: /5%25\n"
  on_machine(() => {
    write_site("s", old_text, proposed_text, "/\n/5%-off\n")
    expect run_command("s") == CommandResult {
      stdout: """
        s (2 pages)
          no verdict changes
          warning: old.txt:3  Allow: /5%
            a % begins no escape, so it's read as %25

        1 site audited: 0 verdicts changed (0 closed, 0 opened), 0 warnings in proposed files.

        """,
    }
  })
}

test "a rule gets only the first warning that applies to its path" with scenarios {
  proposed_text = "User-agent: *\nDisallow: /a% Disallow: /b\nDisallow: a% b\nDisallow: /20% off\n"
  on_machine(() => {
    write_site("s", "", proposed_text, "/\n/20%25%20off\n")
    expect run_command("s") == CommandResult {
      exit_code: 1,
      stdout: """
        s (2 pages)
          * (every crawler that neither file names)
            CLOSES 1 page because proposed.txt:4 now applies
              was: no rule matches
              now: proposed.txt:4  Disallow: /20% off  (under User-agent: *, line 1)
                /20%25%20off
          warning: proposed.txt:2  Disallow: /a% Disallow: /b
            two fields on one line, so the second is read as part of the first
          warning: proposed.txt:3  Disallow: a% b
            the path doesn't start with / or *, so it matches no page
          warning: proposed.txt:4  Disallow: /20% off
            the path has a blank, which is read as part of it

        1 site audited: 1 verdict changed (1 closed, 0 opened), 3 warnings in proposed files.

        """,
    }
  })
}

test "moving a rule past a file's first 500 KiB doesn't get the all-clear" with scenarios {
  top = "User-agent: *\nDisallow: /shop\n"
  moved = "Allow: /shop/hats\n"
  padding = ("#".repeat(79) + "\n").repeat(7000)
  on_machine(() => {
    write_site("s", top + moved + padding, top + padding + moved, "/\n/shop/hats\n")
    expect run_command("s") == CommandResult {
      exit_code: 1,
      stdout: """
        s (2 pages)
          no verdict changes
          warning: old.txt:6403  {"#".repeat(79)}
            the file is over 500 KiB, and some crawlers stop reading here
          warning: proposed.txt:6402  {"#".repeat(79)}
            the file is over 500 KiB, and some crawlers stop reading here

        1 site audited: 0 verdicts changed (0 closed, 0 opened), 1 warning in proposed files.

        """,
    }
  })
}

const scraps: List<Text> = [
  "\nUser-agent: ",
  "\nAllow: /",
  "\nDisallow: /",
  "\nDisalow",
  "Googlebot",
  "\n",
  "\r",
  " ",
  "\t",
  ":",
  "#",
  "/",
  "..",
  "?",
  "*",
  "$",
  "%",
  "%2",
  "e",
  "é",
  "\u{feff}",
]

fn garbled(picks: [u8]) -> Text {
  "User-agent: *\n" + picks.map(pick => scraps[pick % scraps.size]).join("")
}

// A panic on one site would stop the rest from being audited.
test "a garbled robots.txt is still audited" (old_picks: List<u8>, proposed_picks: List<u8>)
    with scenarios {
  on_machine(() => {
    write_site("sites/a", garbled(old_picks), garbled(proposed_picks), "/\n/e\n/é\n/%\n/*$\n/?")
    result = run_command("sites")
    expect result.stderr == "" and result.stdout.contains("1 site audited")
  })
}

const shop_robots = """
  \u{feff}# we use a hosted shop
  User-agent: *
  Crawl-delay: 10

  User-agent: *
  Disallow: /wp-admin/
  Allow: /wp-admin/admin-ajax.php
  Disallow: /collections/*%2b*
  Disallow: /*?*sort_by=
  Disallow: /wiki/Special:Search

  User-agent: MJ12bot/v1.4.8
  # User-agent: AhrefsBot
  User-agent: archive.org_bot
  Disallow: /*.pdf$  # too big

  Host: shop.example
  Sitemap: https://shop.example:8443/sitemap.xml
  """

const shop_pages = """
  # exported on Monday
  https://shop.example
  https://shop.example:8443/wp-admin/admin-ajax.php
  https://shop.example/collections/red%2Bwool\t# a filter
  /collections/./all?page=2&sort_by=price#top
  /café/menu.pdf
  """

// `stet test --thorough` also damages these files, and checks that nothing panics.
test "a real shop's files are audited with no false warning" with scenarios {
  on_machine(() => {
    write_site("sites/a", shop_robots, shop_robots.replace("/*%2b*", "/*+*"), shop_pages)
    expect run_command("sites") == CommandResult {
      exit_code: 1,
      stdout: """
        sites/a (5 pages)
          * (every crawler that neither file names)
            OPENS 1 page because old.txt:8 no longer applies
              was: old.txt:8  Disallow: /collections/*%2b*  (under User-agent: *, line 2)
              now: no rule matches
                https://shop.example/collections/red%2Bwool # a filter

        1 site audited: 1 verdict changed (0 closed, 1 opened), 0 warnings in proposed files.

        """,
    }
  })
}

test "a file can't send control codes to the terminal" with scenarios {
  on_machine(() => {
    write_site("sites/a", "", "User-agent: *\nDisallow:\t/\u{1b}c", "/%1Bc")
    expect run_command("sites").stdout.contains("Disallow: /\u{fffd}c")
  })
}

test "a folder is required" with scenarios {
  on_machine(() => {
    write_site("sites/a", "", "", "/")
    expect run_command("").exit_code == 2
    expect run_command("--help").stdout.contains("proposed.txt")
  })
}

test "a User-agent line that's run into a comment fails the audit" with scenarios {
  run_in = "# END YOAST BLOCKUser-agent: Sogou web spider"
  robots = "User-agent: *\nDisallow: /admin/\n{run_in}\nDisallow: /shop/\n"
  on_machine(() => {
    write_site("s", robots, robots, "/\n/shop/hats\n")
    expect run_command("s") == CommandResult {
      exit_code: 1,
      stdout: """
        s (2 pages)
          no verdict changes
          warning: old.txt:3  {run_in}
            joined groups: this starts no group, so the rules below go to the group of line 1
          warning: proposed.txt:3  {run_in}
            joined groups: this starts no group, so the rules below go to the group of line 1

        1 site audited: 0 verdicts changed (0 closed, 0 opened), 1 warning in proposed files.

        """,
    }
  })
}

test "a run-in User-agent line is reported on any kind of line, and prose isn't" with scenarios {
  proposed_text = """
    User-agent: Googlebot # allow allUser-agent: Bad
    Disallow: /a

    User-agent: *
    Disallow: /b
    # END YOAST BLOCKuser-agent : GPTBot
    Disallow: /c
    # The User-agent: line says who is meant
    Disallow: /d
    # The "User-agent:" line says who is meant
    Disallow: /e
    Disallow: /f # old.User-agent: Sogou web spider
    Disallow: /g
    # ENDUser-agent: Sogou web spider
    User-agent: CCBot
    Disallow: /h

    """
  on_machine(() => {
    write_site("s", "", proposed_text, "/\n")
    expect run_command("s") == CommandResult {
      exit_code: 1,
      stdout: """
        s (1 page)
          no verdict changes
          warning: proposed.txt:1  User-agent: Googlebot # allow allUser-agent: Bad
            joined groups: this starts no group, so the rules below go to the group of line 1
          warning: proposed.txt:6  # END YOAST BLOCKuser-agent : GPTBot
            joined groups: this starts no group, so the rules below go to the group of line 4
          warning: proposed.txt:12  Disallow: /f # old.User-agent: Sogou web spider
            joined groups: this starts no group, so the rules below go to the group of line 4

        1 site audited: 0 verdicts changed (0 closed, 0 opened), 3 warnings in proposed files.

        """,
    }
  })
}

test "a rule with a . or .. folder gets a warning, unless a query could hold it" with scenarios {
  proposed_text = """
    User-agent: *
    Disallow: /./admin/
    Allow: /a/%2E%2e/my page
    Disallow: /b/..$
    Disallow: ./c/../d
    Disallow: /.well-known/
    Disallow: /e/..
    Disallow: /f/.../
    Disallow: /*/../q
    Disallow: /s?p=/./

    """
  page_list = "/\n/admin/x\n/./admin/y\n/go?to=/../q\n"
  on_machine(() => {
    write_site("s", "", proposed_text, page_list)
    expect run_command("s") == CommandResult {
      exit_code: 1,
      stdout: """
        s (4 pages)
          * (every crawler that neither file names)
            CLOSES 1 page because proposed.txt:9 now applies
              was: no rule matches
              now: proposed.txt:9  Disallow: /*/../q  (under User-agent: *, line 1)
                /go?to=/../q
          warning: proposed.txt:2  Disallow: /./admin/
            the path has a . or .. folder, so it matches no page
          warning: proposed.txt:3  Allow: /a/%2E%2e/my page
            the path has a . or .. folder, so it matches no page
          warning: proposed.txt:4  Disallow: /b/..$
            the path has a . or .. folder, so it matches no page
          warning: proposed.txt:5  Disallow: ./c/../d
            the path doesn't start with / or *, so it matches no page

        1 site audited: 1 verdict changed (1 closed, 0 opened), 4 warnings in proposed files.

        """,
    }
  })
}

test "a Latin-1 comment after a page doesn't stop the audit" with scenarios {
  on_machine(() => {
    write_site("sites/a", "", "User-agent: *\nDisallow: /a\n", "")
    write_file("sites/a/pages.txt", concat(["/\n/a # caf", [0xe9], "\n"]))
    result = run_command("sites")
    expect result.exit_code == 1 and result.stderr == ""
    expect result.stdout.contains("CLOSES 1 page")
    expect result.stdout.contains("\n        /a # caf\u{fffd}\n")
  })
}
