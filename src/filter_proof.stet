// Why a list that's printed reads back as the same values.
part of filter

pub proof fn printed_values_read_back(listed: [Text], after_operator: Str) {
  require listed.size > 0, every value in listed { value == value.trim() }
  require after_operator.bytes == [' '] + describe_values(listed).bytes

  claim bytes_of(parse_values(after_operator)) == bytes_of(listed)

  reads_list(bytes_of(listed))
}

spec fn bytes_of(texts: [Text]) -> [[u8]] { texts.map(text => text.bytes) }

spec fn escaped(value: [u8]) -> [u8] { value.replace("|", `\|`) }

// The values in `rest`, where `start` is what's already been read of the first.
spec fn values_after(start: [u8], rest: [u8]) -> [[u8]] {
  decreases rest.size

  bar = rest.find('|') else return [(start + rest).trim()]
  if bar > 0 and rest[bar - 1] == '\\' {
    values_after(start + rest[..bar - 1] + ['|'], rest[bar + 1..])
  } else {
    [(start + rest[..bar]).trim()] + values_after([], rest[bar + 1..])
  }
}

proof fn reads_list(listed: [[u8]]) {
  require listed.size > 0, every value in listed { value == value.trim() }
  decreases listed.size
  claim values_after([], [' '] + listed.map(value => escaped(value)).join(" | ".bytes)) == listed

  first = listed[0]
  others = [' '] + listed[1..].map(value => escaped(value)).join(" | ".bytes)
  rest = if listed.size == 1 { [] } else { [' ', '|'] + others }
  if listed.size > 1 {
    joins_from_the_front(listed.map(value => escaped(value)), " | ".bytes)
    prove listed.map(value => escaped(value))[1..] == listed[1..].map(value => escaped(value))
  }

  prove listed.map(value => escaped(value)).join(" | ".bytes) == escaped(first) + rest
  reads_plain([], [' '], escaped(first) + rest)
  reads_escaped([' '], first, rest)
  trims_padding(first)
  if listed.size > 1 { reads_list(listed[1..]) }
}

proof fn reads_escaped(start: [u8], value: [u8], rest: [u8]) {
  require rest.first() != '|'
  decreases value.size
  claim values_after(start, escaped(value) + rest) == values_after(start + value, rest)

  if value.find_bytes("|") is some(bar) {
    prove value[bar] == '|'
    prove every at in 0..bar { value[at] != '|' } by { prove value[at..at + 1] == [value[at]] }

    // So the first bar that's printed is that one, just after its backslash.
    prove (escaped(value) + rest).find('|') == bar + 1
    reads_escaped(start + value[..bar] + ['|'], value[bar + 1..], rest)
  } else {
    reads_plain(start, value, rest)
  }
}

proof fn reads_plain(start: [u8], plain: [u8], rest: [u8]) {
  require not plain.has('|'), rest.first() != '|'
  claim values_after(start, plain + rest) == values_after(start + plain, rest)
}

proof fn joins_from_the_front(parts: [[u8]], separator: [u8]) {
  require parts.size > 1
  decreases parts.size
  claim parts.join(separator) == parts[0] + separator + parts[1..].join(separator)

  if parts.size > 2 { joins_from_the_front(parts[..parts.size - 1], separator) }
}

proof fn trims_padding(value: [u8]) {
  require value == value.trim()
  claim ([' '] + value).trim() == value and ([' '] + value + [' ']).trim() == value
}
