test "the picture has a dot for each revision, and stubs only when it's narrow" {
  max_lanes = each(1, 3, 9)
  drawing = picture(max_lanes).text()
  expect drawing.count("<circle") == history.size
  expect drawing.contains("text-anchor") == (max_lanes < 9)
}
