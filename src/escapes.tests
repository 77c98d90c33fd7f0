fn normal(path: [u8]) -> Text { normalize(path).utf8_lossy() }

test "needless escapes are decoded" {
  expect normal("/%62%61%7a/%7Eann") == "/baz/~ann"
  expect normal("/%2a%24") == "/*$"
}

test "what can't be in a URL is escaped, in capitals" {
  expect normal(each("/café", "/caf%c3%a9", "/caf%C3%A9")) == "/caf%C3%A9"
  expect normal("/a b|c") == "/a%20b%7Cc"
  expect normal(['/', 0xe9, 0]) == "/%E9%00"
}

test "a reserved character differs from its escape" {
  expect normal("/a%2fb/c%3Fd?e%3df=g") == "/a%2Fb/c%3Fd?e%3Df=g"
}

test "an escape is decoded only once" { expect normal("/%2541") == "/%2541" }

test "a % that begins no escape becomes %25" {
  path = each("/100%", "/%4", "/%zz", "/%+1", "/%-1")
  expect normal(path) == path.replace("%", "%25")
}

test "escaping a character that isn't reserved changes nothing" (bytes: List<(u8, Bool)>) {
  var plain = List<u8>(), mixed = List<u8>()
  for (byte, is_escaped) in bytes {
    if ":/?#[]@!&'()+,;=%".bytes.has(byte) { continue }
    plain.push(byte)
    if is_escaped { mixed.extend("%{Int(byte).hex(2)}") } else { mixed.push(byte) }
  }

  expect normalize(mixed) == normalize(plain)
  expect normalize(mixed).percent_decode() == plain
}
