fn path_of(listed: Str) -> Text? { Page.parse(listed).map(page => page.path.utf8_lossy()) }

test "a page is judged by its path and query" {
  expect path_of(each("/a?b=c", "https://x.example/a?b=c#d", "HTTP://x.example:80/a?b=c"))
    == "/a?b=c"
  expect path_of(each("https://x.example", "https://x.example#a/b")) == "/"
  expect path_of("https://x.example?to=/a") == "/?to=/a"
  expect path_of("/a?") == "/a?"
  expect path_of("/go?to=https://y.example/b") == "/go?to=https://y.example/b"
  expect path_of("https://münchen.example/a é") == "/a%20%C3%A9"
}

test "the blanks before a comment aren't part of the page" {
  expect path_of(each("/a # the shop", "https://x.example/a  #shop")) == "/a"
}

test "a tab may come before a comment" { expect path_of("/a\t# the shop") == "/a" }

test "no comment changes how a line is read" (comment: Text) {
  line = each("/a", "https://x.example", "/a?b", "about", "/a\t200")
  expect path_of(line + each("", " ", "\t") + "#{comment}") == path_of(line)
}

fn paths_in(file: [u8]) -> List<List<u8>>? {
  parse_list(file).map(page => page.path) catch _ { none }
}

test "no bytes after a # change which pages a list has, or whether it's refused" (drawn: List<u8>) {
  comment = drawn.filter(byte => byte is not '\n' | '\r')
  for start in ["", "/a", "/é ", "https://x.example", "/a?b\t", "about"] {
    expect paths_in(concat(["/b\n{start}#", comment])) == paths_in("/b\n{start}")
    expect paths_in(concat(["/b\n{start}", [0xe9, '#'], comment])) is none
  }
}

test "dot segments are resolved in the path alone" {
  expect path_of("/a/../b/./c?d=/../e") == "/b/c?d=/../e"
}

test "a page is listed once for each different run of characters, however its % is spelled" {
  var listed = List<Text>()
  for start in ["/", "/?", "https://x.example/./"] {
    for path in ["%%32F", "%2%46", "%252F", "%2F", "%25252F", "%%252F", "%2", "%252"] {
      listed.push(start + path)
    }
  }

  expect parse_list(listed.join("\n")).map(page => page.listed).join(" ")
    == "/%%32F /%2F /%25252F /%%252F /%2 /?%%32F /?%2F /?%25252F /?%%252F /?%2"
}

test "a list may have blank lines, comments and repeats" {
  expect parse_list("\u{feff}# pages\r\n/é\n\n /b \n/%c3%a9\n/robots.txt").map(page => page.listed)
    == ["/é", "/b"]
}

test "a line that isn't a page is refused" {
  line = each("about", "x.example/a", "ftp://x.example/a", "https:///a", "/a\t200", "<urlset>")
  expect parse_list("/\n{line}") fails :not_a_page(2)
  expect parse_list(['/', 0xe9]) fails :not_a_page(1)
}

test "an export's other columns aren't taken for the home page's path" {
  expect parse_list(
    "https://x.example" + each(",200,text/html", " 200 text/html")
  ) fails :not_a_page(1)
}

test "only what a host and port can hold is skipped as the host" {
  byte = u8(each(0..128))
  is_in_host = byte.is_letter() or byte.is_digit() or "-._%:[]@".has(byte)
  expect (path_of("https://x.example{Char(byte)}1/page") == "/page") == is_in_host
}

test "a host may have a password, or be an address" {
  expect path_of("http://" + each("me:pa$$!@x.example", "[::1]:80", "192.0.2.1") + "/a") == "/a"
}

test "an empty list is refused, since it would hide every change" {
  expect parse_list(each("", "# to do\n")) fails :no_pages
}
