// The lines for a block, on a site that also has the other pages.
fn shortened(block: Str, others: Str = "/other") -> Text {
  listed = pages.parse_list("{block} {others}".replace(" ", "\n"))
  in_block: List<read Page> = listed[..block.words().count()].map(page => page)
  shorten(in_block, Outline(listed)).map(entry => entry.text()).join(", ")
}

test "a folder holds itself, its queries and pages at any depth, but not its bare name" {
  expect shortened("/a /a/ /a.html /a/?p=2 /a/b/c/d")
    == "/a, everything under /a/ (3 pages), /a.html"
}

test "a folder's line goes where its first page would have gone" {
  expect shortened("/b/1 /x /a/1 /a/2 /a/3 /b/2 /y /b/3")
    == "everything under /b/ (3 pages), /x, everything under /a/ (3 pages), /y"
}

test "two pages get no line, and nor does /, or a / that's escaped or in a query" {
  block =
    each("/a/1 /a/2", "/ /1 /2", "/a%2F1 /a%2f2 /a%2F3", "/a?/1 /a?/2 /a?/3", "/a/1 /a/2 /A/3")
  expect shortened(block) == block.replace(" ", ", ")
}

test "an escaped ? begins no query, and a folder's name may be empty" {
  folder = each("/a%3F/", "//", "/a//")
  expect shortened("{folder}1 {folder}2 {folder}3") == "everything under {folder} (3 pages)"
}

test "a folder with a page outside the block gets no line, but one inside it may" {
  expect shortened("/a/1 /a/2 /a/3 /a/b/1 /a/b/2 /a/b/3", each("/a/", "/a/?p", "/%61/c/d"))
    == "/a/1, /a/2, /a/3, everything under /a/b/ (3 pages)"
}

test "the folder with more pages is shown, or the inner one in a tie" {
  inner = "/a/b/c/1 /a/b/c/2 /a/b/c/d/3"
  expect shortened(inner) == "everything under /a/b/c/ (3 pages)"
  expect shortened("{inner} /a/b/4") == "everything under /a/b/ (4 pages)"
  expect shortened("{inner} /a/") == "everything under /a/ (4 pages)"
}

test "all of a site's pages get one line, if there are three" {
  expect shortened(each("/ /a /b", "/a/1 /a/2 /a/3"), others: "") == "every listed page"
  expect shortened("/ /a", others: "") == "/, /a"
}

test "a folder's count has commas" {
  expect shortened(List.filled_by(1200, n => "/a/{n}").join(" "))
    == "everything under /a/ (1,200 pages)"
}

test "folders of the same name in different places are kept apart" {
  expect shortened("/a/x/1 /b/x/2 /x/3") == "/a/x/1, /b/x/2, /x/3"
  expect shortened("/a/x/1 /a/x/2 /a/x/3", others: "/x/1 /b/x/1")
    == "everything under /a/x/ (3 pages)"
}
