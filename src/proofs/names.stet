// Lemmas that a scan's first path can be read back from its tag.
part of names

spec fn unflattened(flat: [u8]) -> [u8] {
  first = flat.first() else return []
  if first == '%' and flat.size >= 3 {
    return [if flat[1] == '2' { '%' } else { '~' }] + unflattened(flat[3..])
  }

  [if first == '~' { '/' } else { first }] + unflattened(flat[1..])
}

proof fn replaces_first(first: u8, rest: [u8], c: u8, by: [u8]) {
  claim ([first] + rest).replace([c], by)
    == (if first == c { by } else { [first] }) + rest.replace([c], by)

  whole = [first] + rest
  prove whole[1..] == rest
}

proof fn replaces_each(a: [u8], b: [u8], c: u8, by: [u8]) {
  claim (a + b).replace([c], by) == a.replace([c], by) + b.replace([c], by)

  if a.size > 0 {
    replaces_each(a[1..], b, c, by)
    replaces_first(a[0], a[1..], c, by)
    replaces_first(a[0], a[1..] + b, c, by)
  }
}

proof fn flattens_each(a: [u8], b: [u8]) {
  claim flattened(a + b) == flattened(a) + flattened(b)

  replaces_each(a.replace("%", "%25"), b.replace("%", "%25"), '~', "%7E")
}

spec fn code_for(b: u8) -> [u8] {
  match b {
    '%' => "%25"
    '~' => "%7E"
    '/' => "~"
    else => [b]
  }
}

proof fn flattens_one(b: u8) { claim flattened([b]) == code_for(b) }

proof fn flattening_is_undone(file: [u8]) {
  claim unflattened(flattened(file)) == file

  if file.size > 0 {
    flattens_each([file[0]], file[1..])
    flattens_one(file[0])
    flattening_is_undone(file[1..])
  }
}

proof fn joined_lacks(words: [Text], separator: [u8], c: u8) {
  require not separator.has(c), every word in words { not word.bytes.has(c) }
  claim not words.join(separator).has(c)

  if words.size > 1 { joined_lacks(words[..words.size - 1], separator, c) }
}
