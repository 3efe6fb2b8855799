test "an entry ends at the first comma" {
  expect cut_first("a,b,c") == ("a", some("b,c"))
  expect cut_first(",") == ("", some(""))
  expect cut_first("a") == ("a", none)
}

test "a comma inside quotes is part of the entry" {
  entry = each(`a="b,c"`, `a="b\",c"`, `a="b,\\"`, `a=",";b=",é"`)
  expect cut_first("{entry},d") == (entry, some("d"))
}

test "a backslash escapes nothing outside quotes" { expect cut_first(`a\,b`) == (`a\`, some("b")) }

test "a quote that's never closed runs to the end" {
  expect cut_first(`a="b,c`) == (`a="b,c`, none)
}
