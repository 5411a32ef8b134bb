import ./legible { row_groups }

test "in three lanes, just the deepest trunk is cut, and its label is at its later replies" {
  drawing = picture(3).text()
  expect drawing.count("<circle") == posts.size
  expect drawing.count("text-anchor") == 3 and drawing.count(">1<") == 3

  groups = row_groups(drawing)
  expect [3, 4, 5].all(row => groups[row].contains(">1<"))
}

test "in four lanes, nothing is cut" { expect not picture(4).text().contains("text-anchor") }
