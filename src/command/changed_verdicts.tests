// Runs the whole command, and checks the changes that it reports.

import server/scenarios { CommandResult, run_command, write_file }
import ../helpers { general_only, on_machine, some_pages, write_site }

const with_googlebot =
  "User-agent: *\nDisallow: /admin\n\nUser-agent: Googlebot\nDisallow: /*.pdf$ # big\n"

test "a crawler that gets its own group loses the general rules" with scenarios {
  on_machine(() => {
    write_site("sites/a", general_only, with_googlebot, some_pages)
    expect run_command("sites") == CommandResult {
      exit_code: 1,
      stdout: """
        sites/a (4 pages)
          Googlebot (now named, so it follows only the groups that name it)
            OPENS 2 pages because old.txt:2 no longer applies
              was: old.txt:2  Disallow: /admin  (under User-agent: *, line 1)
              now: no rule matches
                /admin
                https://a.example/admin/users
            CLOSES 1 page because proposed.txt:5 now applies
              was: no rule matches
              now: proposed.txt:5  Disallow: /*.pdf$  (under User-agent: Googlebot, line 4)
                /menu.pdf

        1 site audited: 3 verdicts changed (1 closed, 2 opened), 0 warnings in proposed files.

        """,
    }
  })
}

test "a crawler that loses its group follows the general rules" with scenarios {
  on_machine(() => {
    write_site("sites/a", with_googlebot, general_only, some_pages)
    output = run_command("sites").stdout
    expect output.contains("Googlebot (no longer named, so it follows the * groups)")
    expect output.contains("CLOSES 2 pages because proposed.txt:2 now applies")
  })
}

test "a crawler's groups are combined, wherever they are and however it's spelled" with scenarios {
  old_text = """
    User-agent: *
    Disallow: /tmp/

    User-agent: Bingbot
    Disallow: /shop

    User-agent: Googlebot
    Disallow: /shop

    """
  proposed_text = """
    User-agent: Googlebot
    Allow: /shop/hats

    User-agent: *
    Disallow: /tmp/

    User-agent: googlebot/2.1
    Disallow: /shop/h%61ts
    Disallow: /shop
    Disallow: /shop/hats/*.pdf$

    """
  page_list = "/\n/tmp/a\n/shop/hats\n/shop/hats/list.pdf\n"
  on_machine(() => {
    write_site("acme", old_text, proposed_text, page_list)
    expect run_command("acme") == CommandResult {
      exit_code: 1,
      stdout: """
        acme (4 pages)
          Bingbot (no longer named, so it follows the * groups)
            CLOSES 1 page because proposed.txt:5 now applies
              was: no rule matches
              now: proposed.txt:5  Disallow: /tmp/  (under User-agent: *, line 4)
                /tmp/a
            OPENS 2 pages because old.txt:5 no longer applies
              was: old.txt:5  Disallow: /shop  (under User-agent: Bingbot, line 4)
              now: no rule matches
                /shop/hats
                /shop/hats/list.pdf
          Googlebot
            OPENS 1 page because proposed.txt:2 now applies
              was: old.txt:8  Disallow: /shop  (under User-agent: Googlebot, line 7)
              now: proposed.txt:2  Allow: /shop/hats  (under User-agent: Googlebot, line 1)
                /shop/hats

        1 site audited: 4 verdicts changed (1 closed, 3 opened), 0 warnings in proposed files.

        """,
    }
  })
}

test "pages that the same two lines decide may each blame a different one" with scenarios {
  kept = "User-agent: *\nDisallow: /*z\n"
  on_machine(() => {
    write_site("sites/a", "{kept}Allow: /shop/", "{kept}Disallow: /shop", "/\n/shop/a\n/shop/z")
    output = run_command("sites").stdout
    expect output.contains("CLOSES 1 page because proposed.txt:3 now applies")
    expect output.contains("CLOSES 1 page because old.txt:3 no longer applies")
  })
}

test "a removed rule is blamed only where the new one wouldn't be needed" with scenarios {
  old_text = "User-agent: *\nDisallow: /*.zip\nAllow: /files/public/\n"
  proposed_text = "User-agent: *\nDisallow: /*.zip\nDisallow: /files/\n"
  page_list = "/\n/files/public/a.pdf\n/files/public/b.zip\n"
  on_machine(() => {
    write_site("acme", old_text, proposed_text, page_list)
    expect run_command("acme") == CommandResult {
      exit_code: 1,
      stdout: """
        acme (3 pages)
          * (every crawler that neither file names)
            CLOSES 1 page because proposed.txt:3 now applies
              was: old.txt:3  Allow: /files/public/  (under User-agent: *, line 1)
              now: proposed.txt:3  Disallow: /files/  (under User-agent: *, line 1)
                /files/public/a.pdf
            CLOSES 1 page because old.txt:3 no longer applies
              was: old.txt:3  Allow: /files/public/  (under User-agent: *, line 1)
              now: proposed.txt:3  Disallow: /files/  (under User-agent: *, line 1)
                /files/public/b.zip

        1 site audited: 2 verdicts changed (2 closed, 0 opened), 0 warnings in proposed files.

        """,
    }
  })
}

test "--crawler chooses crawlers, whether or not the files name them" with scenarios {
  on_machine(() => {
    write_site("sites/a", "", with_googlebot, some_pages)
    output = run_command("sites --crawler Bingbot -c bingbot").stdout
    expect output.contains("  Bingbot\n    CLOSES 2 pages") and not output.contains("Googlebot")
    expect output.contains("2 verdicts changed")
    expect run_command("sites -c GOOGLEBOT -c '*'").stdout.contains("3 verdicts changed")

    refused = run_command("sites -c Googlebot,Bingbot")
    expect refused.exit_code == 2 and refused.stderr.contains("must be one crawler's name")
  })
}

test "a plain % and %25 match each other, and are one page" with scenarios {
  proposed_text = "User-agent: *\nDisallow: /100%25-wool\nDisallow: /50%-off\n"
  on_machine(() => {
    write_site("s", "", proposed_text, "/\n/100%-wool\n/100%25-wool\n/50%25-off\n/%%32F\n/%2F\n")
    expect run_command("s") == CommandResult {
      exit_code: 1,
      stdout: """
        s (5 pages)
          * (every crawler that neither file names)
            CLOSES 1 page because proposed.txt:2 now applies
              was: no rule matches
              now: proposed.txt:2  Disallow: /100%25-wool  (under User-agent: *, line 1)
                /100%-wool
            CLOSES 1 page because proposed.txt:3 now applies
              was: no rule matches
              now: proposed.txt:3  Disallow: /50%-off  (under User-agent: *, line 1)
                /50%25-off
          warning: proposed.txt:3  Disallow: /50%-off
            a % begins no escape, so it's read as %25

        1 site audited: 2 verdicts changed (2 closed, 0 opened), 1 warning in proposed files.

        """,
    }
  })
}

const shop_robots = """
  \u{feff}# we use a hosted shop
  User-agent: *
  Crawl-delay: 10

  User-agent: *
  Disallow: /wp-admin/
  Allow: /wp-admin/admin-ajax.php
  Disallow: /collections/*%2b*
  Disallow: /*?*sort_by=
  Disallow: /wiki/Special:Search

  User-agent: MJ12bot/v1.4.8
  # User-agent: AhrefsBot
  User-agent: archive.org_bot
  Disallow: /*.pdf$  # too big

  Host: shop.example
  Sitemap: https://shop.example:8443/sitemap.xml
  """

const shop_pages = """
  # exported on Monday
  https://shop.example
  https://shop.example:8443/wp-admin/admin-ajax.php
  https://shop.example/collections/red%2Bwool\t# a filter
  /collections/./all?page=2&sort_by=price#top
  /café/menu.pdf
  """

// `stet test --thorough` also damages these files, and checks that nothing panics.
test "a real shop's files are audited with no false warning" with scenarios {
  on_machine(() => {
    write_site("sites/a", shop_robots, shop_robots.replace("/*%2b*", "/*+*"), shop_pages)
    expect run_command("sites") == CommandResult {
      exit_code: 1,
      stdout: """
        sites/a (5 pages)
          * (every crawler that neither file names)
            OPENS 1 page because old.txt:8 no longer applies
              was: old.txt:8  Disallow: /collections/*%2b*  (under User-agent: *, line 2)
              now: no rule matches
                https://shop.example/collections/red%2Bwool # a filter

        1 site audited: 1 verdict changed (0 closed, 1 opened), 0 warnings in proposed files.

        """,
    }
  })
}

test "a Latin-1 comment after a page doesn't stop the audit" with scenarios {
  on_machine(() => {
    write_site("sites/a", "", "User-agent: *\nDisallow: /a\n", "")
    write_file("sites/a/pages.txt", concat(["/\n/a # caf", [0xe9], "\n"]))
    result = run_command("sites")
    expect result.exit_code == 1 and result.stderr == ""
    expect result.stdout.contains("CLOSES 1 page")
    expect result.stdout.contains("\n        /a # caf\u{fffd}\n")
  })
}

test "a file can't send control codes to the terminal" with scenarios {
  on_machine(() => {
    write_site("sites/a", "", "User-agent: *\nDisallow:\t/\u{1b}c", "/%1Bc")
    expect run_command("sites").stdout.contains("Disallow: /\u{fffd}c")
  })
}
