import ./halls { box, rows_of }

// The path by the roof and then the rear wall is within 50 ms from row 8 on.
test "a surface is credited with help that it gives on the second bounce" {
  limits = Limits { helpful_within: 50, helpful_from: -10 }
  var rows = rows_of(box(), limits)
  for edit row in rows { row.heard.retain(path => path.second is not none) }
  expect rows_ever_served_by(:rear_wall, :help, [Survey { position: 1, rows }], limits)
    == [8, 9, 10]
}
