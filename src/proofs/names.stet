// Lemmas that a scan's first path can be read back from its tag.
part of names

spec fn untagged(tag: [u8]) -> [u8] {
  end = tag.find_last(']') else return []
  if end == 0 { [] } else { tag[1..end] + tag[end + 1..] }
}

proof fn tag_reads_back(file: [u8]) {
  claim untagged(tag_for(file)) == flattened(file)

  flat = flattened(file)
  if flat.find_last('.') is some(dot)
      and every b in flat[dot + 1..] { b.is_letter() or b.is_digit() } {
    prove tag_for(file) == ['['] + flat[..dot] + [']'] + flat[dot..]
    prove tag_for(file).find_last(']') == dot + 1
  } else {
    prove tag_for(file) == ['['] + flat + [']']
    prove tag_for(file).find_last(']') == flat.size + 1
  }
}

spec fn unflattened(flat: [u8]) -> [u8] {
  first = flat.first() else return []
  if first == '%' and flat.size >= 3 {
    return [if flat[1] == '2' { '%' } else { '~' }] + unflattened(flat[3..])
  }

  [if first == '~' { '/' } else { first }] + unflattened(flat[1..])
}

proof fn replaces_first(first: u8, rest: [u8], c: u8, by: [u8]) {
  claim ([first] + rest).replace([c], by)
    == (if first == c { by } else { [first] }) + rest.replace([c], by)

  whole = [first] + rest
  prove whole[1..] == rest
  if first == c {
    prove whole.find_bytes([c]) == 0
  } else if rest.find_bytes([c]) is some(at) {
    prove whole.find_bytes([c]) == at + 1
    prove whole[at + 2..] == rest[at + 1..]
  } else {
    prove whole.find_bytes([c]) is none
  }
}

proof fn replaces_each(a: [u8], b: [u8], c: u8, by: [u8]) {
  claim (a + b).replace([c], by) == a.replace([c], by) + b.replace([c], by)

  if a.size > 0 {
    prove a == [a[0]] + a[1..] and a + b == [a[0]] + (a[1..] + b)
    replaces_each(a[1..], b, c, by)
    replaces_first(a[0], a[1..], c, by)
    replaces_first(a[0], a[1..] + b, c, by)
  }
}

proof fn flattens_each(a: [u8], b: [u8]) {
  claim flattened(a + b) == flattened(a) + flattened(b)

  replaces_each(a, b, '%', "%25")
  replaces_each(a.replace("%", "%25"), b.replace("%", "%25"), '~', "%7E")
  replaces_each(
    a.replace("%", "%25").replace("~", "%7E"),
    b.replace("%", "%25").replace("~", "%7E"),
    '/',
    "~",
  )
}

spec fn code_for(b: u8) -> [u8] {
  match b {
    '%' => "%25"
    '~' => "%7E"
    '/' => "~"
    else => [b]
  }
}

proof fn flattens_one(b: u8) {
  claim flattened([b]) == code_for(b)

  replaces_first(b, [], '%', "%25")
  replaces_first(b, [], '~', "%7E")
  replaces_first(b, [], '/', "~")
}

proof fn flattening_is_undone(file: [u8]) {
  claim unflattened(flattened(file)) == file

  if file.size > 0 {
    prove file == [file[0]] + file[1..]
    flattens_each([file[0]], file[1..])
    flattens_one(file[0])
    flattening_is_undone(file[1..])
    prove (code_for(file[0]) + flattened(file[1..]))[code_for(file[0]).size..]
      == flattened(file[1..])
  }
}

proof fn joined_lacks(words: [Text], separator: [u8], c: u8) {
  require not separator.has(c), every word in words { not word.bytes.has(c) }
  claim not words.join(separator).has(c)

  if words.size > 1 { joined_lacks(words[..words.size - 1], separator, c) }
}
