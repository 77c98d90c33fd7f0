// Runs the whole command with --brief.

import server/scenarios { CommandResult, run_command, write_file }
import ../helpers { on_machine, write_site }

test "a folder is shown as one line, but only with --brief" with scenarios {
  on_machine(() => {
    write_site(
      "acme",
      "User-agent: *\nDisallow: /admin/\n",
      "User-agent: *\nDisallow: /admin/\nDisallow: /blog\n",
      "/\n/blog\n/blog/\n/about\n/blog.html\n/blog/?page=2\n/blog/2026/may\n",
    )
    expect run_command("acme --brief") == CommandResult {
      exit_code: 1,
      stdout: """
        acme (7 pages)
          * (every crawler that neither file names)
            CLOSES 5 pages because proposed.txt:3 now applies
              was: no rule matches
              now: proposed.txt:3  Disallow: /blog  (under User-agent: *, line 1)
                /blog
                everything under /blog/ (3 pages)
                /blog.html

        1 site audited: 5 verdicts changed (5 closed, 0 opened), 0 warnings in proposed files.

        """,
    }

    expect run_command("acme") == CommandResult {
      exit_code: 1,
      stdout: """
        acme (7 pages)
          * (every crawler that neither file names)
            CLOSES 5 pages because proposed.txt:3 now applies
              was: no rule matches
              now: proposed.txt:3  Disallow: /blog  (under User-agent: *, line 1)
                /blog
                /blog/
                /blog.html
                /blog/?page=2
                /blog/2026/may

        1 site audited: 5 verdicts changed (5 closed, 0 opened), 0 warnings in proposed files.

        """,
    }
  })
}

test "a folder of two pages gets no line, even if one is listed twice" with scenarios {
  on_machine(() => {
    write_site(
      "acme",
      "User-agent: *\nDisallow: /s\n",
      "User-agent: *\nDisallow:\n",
      """
        /
        /sale/a
        /shop/hats
        /staff/ann
        /sale/b
        /staff/bo
        /shop/caps
        /staff/cy
        /shop/bags
        https://acme.example/sale/a

        """,
    )
    expect run_command("--brief acme") == CommandResult {
      exit_code: 1,
      stdout: """
        acme (9 pages)
          * (every crawler that neither file names)
            OPENS 8 pages because old.txt:2 no longer applies
              was: old.txt:2  Disallow: /s  (under User-agent: *, line 1)
              now: no rule matches
                /sale/a
                everything under /shop/ (3 pages)
                everything under /staff/ (3 pages)
                /sale/b

        1 site audited: 8 verdicts changed (0 closed, 8 opened), 0 warnings in proposed files.

        """,
    }
  })
}

test "of two folders, the one with more pages is shown, or else the inner one" with scenarios {
  on_machine(() => {
    write_site(
      "acme",
      "",
      "User-agent: *\nDisallow: /d\n",
      """
        /
        /docs/v1/a
        /docs/v1/b
        /docs/v1/api/c
        /deals/may/a
        /deals/may/b
        /deals/may/c
        /deals/today

        """,
    )
    expect run_command("acme --brief") == CommandResult {
      exit_code: 1,
      stdout: """
        acme (8 pages)
          * (every crawler that neither file names)
            CLOSES 7 pages because proposed.txt:2 now applies
              was: no rule matches
              now: proposed.txt:2  Disallow: /d  (under User-agent: *, line 1)
                everything under /docs/v1/ (3 pages)
                everything under /deals/ (4 pages)

        1 site audited: 7 verdicts changed (7 closed, 0 opened), 0 warnings in proposed files.

        """,
    }
  })
}

test "folders are compared and shown as pages are judged" with scenarios {
  on_machine(() => {
    write_site(
      "acme",
      "",
      "User-agent: *\nDisallow: /c\n",
      """
        /
        https://acme.example/café/menu
        /caf%c3%a9/hours  # new
        /x/../%63afé/map
        /c?to=/a/1
        /c?to=/a/2
        /c?to=/a/3
        /c%2F1
        /c%2F2
        /c%2F3

        """,
    )
    expect run_command("acme --brief") == CommandResult {
      exit_code: 1,
      stdout: """
        acme (10 pages)
          * (every crawler that neither file names)
            CLOSES 9 pages because proposed.txt:2 now applies
              was: no rule matches
              now: proposed.txt:2  Disallow: /c  (under User-agent: *, line 1)
                everything under /caf%C3%A9/ (3 pages)
                /c?to=/a/1
                /c?to=/a/2
                /c?to=/a/3
                /c%2F1
                /c%2F2
                /c%2F3

        1 site audited: 9 verdicts changed (9 closed, 0 opened), 0 warnings in proposed files.

        """,
    }
  })
}

test "a block with all of a site's pages, three or more, is one line" with scenarios {
  on_machine(() => {
    write_site(
      "clients/acme",
      "",
      "User-agent: GPTBot\nDisallow: /\n",
      "/shop/a\n/shop/b\n/shop/c\n",
    )
    write_site("clients/bakery", "", "User-agent: GPTBot\nDisallow: /\n", "/\n/menu\n")
    expect run_command("clients --brief") == CommandResult {
      exit_code: 1,
      stdout: """
        clients/acme (3 pages)
          GPTBot (now named, so it follows only the groups that name it)
            CLOSES 3 pages because proposed.txt:2 now applies
              was: no rule matches
              now: proposed.txt:2  Disallow: /  (under User-agent: GPTBot, line 1)
                every listed page

        clients/bakery (2 pages)
          GPTBot (now named, so it follows only the groups that name it)
            CLOSES 2 pages because proposed.txt:2 now applies
              was: no rule matches
              now: proposed.txt:2  Disallow: /  (under User-agent: GPTBot, line 1)
                /
                /menu

        2 sites audited: 5 verdicts changed (5 closed, 0 opened), 0 warnings in proposed files.

        """,
    }
  })
}

test "--brief works with --expect and --crawler" with scenarios {
  on_machine(() => {
    write_site(
      "acme",
      "User-agent: *\nDisallow: /shop\n",
      "User-agent: *\nDisallow: /shop\nDisallow: /tmp/\nDisallow: /news/\n",
      """
        /
        /shop/hats
        /shop/caps
        /shopping
        /shop/bags
        /tmp/a
        /tmp/b
        /tmp/c
        /news/1
        /news/2
        /news/3

        """,
    )
    write_file("policy.txt", "open Googlebot /shop\nclosed * /tmp/\n")
    expect run_command("acme --brief --expect policy.txt --crawler Googlebot") == CommandResult {
      exit_code: 1,
      stdout: """
        acme (11 pages)
          Googlebot
            CLOSES 3 pages because proposed.txt:4 now applies
              was: no rule matches
              now: proposed.txt:4  Disallow: /news/  (under User-agent: *, line 1)
                everything under /news/ (3 pages)
            UNMET: 4 pages should be open, by policy.txt:1
              now: proposed.txt:2  Disallow: /shop  (under User-agent: *, line 1)
                everything under /shop/ (3 pages)
                /shopping
          3 verdicts changed as expected

        1 site audited: 6 verdicts changed (6 closed, 0 opened), 0 warnings in proposed files.
        Expected changes: 3. Other changes: 3. Unmet expectations: 4.

        """,
    }
  })
}

// The ways for /blog/news to be left out of the block that has the rest of its folder.
table Exception | old_rule: Str       | proposed_rule: Str  | expectation: Str {
  stays_open    | ""                  | "Allow: /blog/n"    | ""
  was_closed    | "Disallow: /blog/n" | ""                  | ""
  has_own_block | ""                  | "Disallow: /blog/n" | ""
  is_expected   | ""                  | ""                  | "closed * /blog/n"
}

test "a block with only some of a folder's pages doesn't say everything" with scenarios {
  exception = each(Exception.all)
  on_machine(() => {
    write_site(
      "s",
      "User-agent: *\n{exception.old_rule}",
      "User-agent: *\nDisallow: /blog/\n{exception.proposed_rule}",
      "/\n/blog/a\n/blog/b\n/blog/c\n/blog/news\n",
    )
    write_file("policy.txt", exception.expectation)
    result = run_command("s --expect policy.txt --brief")
    expect result.stdout.contains("        /blog/a\n        /blog/b\n        /blog/c\n")
    expect result == run_command("s --expect policy.txt")
  })
}

test "a folder inside one that's only partly in the block gets its line" with scenarios {
  proposed_text = "User-agent: *\nDisallow: /blog/\nAllow: /blog/news\n"
  page_list = """
    /
    /blog/a
    /blog/2026/x
    /blog/b
    /blog/news
    /blog/2026/y
    /blog/c
    /blog/2026/z

    """
  on_machine(() => {
    write_site("acme", "", proposed_text, page_list)
    expect run_command("acme --brief") == CommandResult {
      exit_code: 1,
      stdout: """
        acme (8 pages)
          * (every crawler that neither file names)
            CLOSES 6 pages because proposed.txt:2 now applies
              was: no rule matches
              now: proposed.txt:2  Disallow: /blog/  (under User-agent: *, line 1)
                /blog/a
                everything under /blog/2026/ (3 pages)
                /blog/b
                /blog/c

        1 site audited: 6 verdicts changed (6 closed, 0 opened), 0 warnings in proposed files.

        """,
    }
  })
}

test "--help describes --brief" with scenarios {
  on_machine(() => {
    help = run_command("--help").stdout
    expect help.lines()
      .any(line => line.contains("--brief") and line.contains("folder as one line"))
  })
}
