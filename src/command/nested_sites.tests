// Runs the whole command on folders and sites that have sites inside them.

import server/scenarios { CommandResult, run_command, write_file }
import ../helpers { general_only, on_machine, some_pages, write_site }

fn write_shop(folder: Str) {
  write_site(folder, "", "User-agent: *\nDisallow: /cart\n", "/\n/cart\n")
}

const shop_changes = """
  (2 pages)
    * (every crawler that neither file names)
      CLOSES 1 page because proposed.txt:2 now applies
        was: no rule matches
        now: proposed.txt:2  Disallow: /cart  (under User-agent: *, line 1)
          /cart
  """

test "a site inside a site is reported straight after it, and a backup isn't" with scenarios {
  on_machine(() => {
    write_site("clients/acme")
    write_shop("clients/acme/shop")
    write_shop("clients/acme/.backup")
    write_file("clients/acme/notes/todo.md", "renew the domain\n")
    write_site("clients/acme-tools")
    expect run_command("clients") == CommandResult {
      exit_code: 1,
      stdout: """
        clients/acme (1 page)
          no verdict changes

        clients/acme/shop {shop_changes}

        clients/acme-tools (1 page)
          no verdict changes

        3 sites audited: 1 verdict changed (1 closed, 0 opened), 0 warnings in proposed files.

        """,
    }

    expect run_command("clients/acme").stdout.contains("clients/acme/shop {shop_changes}")
  })
}

test "a stray file in a folder of sites doesn't stop them from being audited" with scenarios {
  on_machine(() => {
    write_site("sites/a", "", general_only, some_pages)
    write_file("sites/pages.txt", "/")
    result = run_command("sites")
    expect result.exit_code == 2
    expect result.stderr == "robots-audit: sites/old.txt: no such file or folder\n"
    expect result.stdout.contains("1 site audited: 2 verdicts changed")
  })
}

test "neither three stray files nor an unreadable site hides the sites below" with scenarios {
  on_machine(() => {
    for folder in ["clients", "clients/bakery", "clients/florist"] { write_site(folder) }
    scenarios.remove_file("clients/bakery/proposed.txt")
    write_shop("clients/bakery/shop")
    expect run_command("clients") == CommandResult {
      exit_code: 2,
      stderr: "robots-audit: clients/bakery/proposed.txt: no such file or folder\n",
      stdout: """
        clients (1 page)
          no verdict changes

        clients/bakery/shop {shop_changes}

        clients/florist (1 page)
          no verdict changes

        3 sites audited: 1 verdict changed (1 closed, 0 opened), 0 warnings in proposed files. 1 couldn't be read.

        """,
    }
  })
}
