import ./samples { flame, kettles_list, parcel_in, wild_3 }

const page = "https://example.org/"

test "a link gives its code, whatever its capitals, spaces and escapes" {
  expect code_in("{page}#{flame}") == flame
  expect code_in(" HTTP://example.org/?from=mail# {flame}\n") == flame
  expect code_in("{page}#%53PEM%2d3925-594J-3PA9%20") == flame
  expect read("{page}#{flame}.") == :mail(:parcel(parcel_in(flame)))
}

test "text without both http and a # is read as a code, in which an escape is a mistake" {
  expect read(flame) == :mail(:parcel(parcel_in(flame)))
  expect read("example.org/#{flame}") == :mistake(:stray(5))
  expect read(page) == :mistake(:stray(5))
  expect read("SPEM%203925-594J-3PA9") == :mistake(:stray(4))
}

expect read("{page}#") == :mistake(:blank)

test "any text with two #s is several links" (start: Text, joint: Text, end: Text) {
  expect read("{start}#{flame}{joint}#{wild_3}{end}") == :several_links
}

test "a want list is told by the last code alone" {
  starts: List<Text> = ["", "{page}#", "{page}#{wild_3} {page}#"]
  for start in starts {
    expect ends_with_a_want_list("{start}{kettles_list}")
    expect not ends_with_a_want_list("{start}{flame}")
  }

  expect not ends_with_a_want_list("{page}#{kettles_list} {page}#{flame}")
  expect not ends_with_a_want_list(kettles_list.replace("D", "E"))
}
