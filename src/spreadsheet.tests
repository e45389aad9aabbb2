import ./plain

test "only a formula gets a ', at the start of a name or inside it" {
  (name, written) = each(
    ("'Seedling 14'", `"'Seedling 14'"`),
    ("''t Zand 2", `"''t Zand 2"`),
    ("'=1", `"'=1"`),
    ("=1", `"'=1"`),
    ("'Gold',@1", `"'Gold','@1"`),
    ("Gold;'@1", `"Gold;'@1"`),
    (`"'=1`, `"""'=1"`),
    (`'",=1`, `"'"",'=1"`),
  )

  expect row(["1", name, name]) == "1,{written},{written}\n"
}

test "every short name reads back as the plain version has it" {
  var names: List<Text> = [""]
  for _ in 0..4 {
    names = names.flat_map(name => ["'", `"`, ",", "=", "-", "1"].map(last => name + last))
    for name in names {
      expect csv.rows(row([name, name]), ',') == [[plain.guarded(name), plain.guarded(name)]]
    }
  }
}
