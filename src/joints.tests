fn joints_in(credit: Str) -> List<Text> {
  find_all(credit).map(joint => copy credit[joint.start..joint.end])
}

test "a joint is a whole joining word, with its full stop" {
  expect joints_in("A feat.B (ＦＴ C) Featuring. D") == ["feat.", "ＦＴ", "Featuring."]
  expect joints_in("A Feather, 50ft, Swift") == []
}

test "a joining word needs a name before it, and an opening The is none" {
  expect joints_in(each("Ft. Worth", "(feat. B)", "The Ft. Worth")) == []
  expect joints_in("A feat. The Ft. Worth") == ["feat."]
  expect joints_in("Little Feat ft. B") == ["Feat", "ft."]
}
