const history_svg: [u8] = embed "history.svg"
const thread_svg: [u8] = embed "thread.svg"

test "the picture has a dot for each revision, and stubs only when it's narrow" {
  max_lanes = each(1, 3, 9)
  drawing = picture(max_lanes).text()
  expect drawing.count("<circle") == history.size
  expect drawing.contains("text-anchor") == (max_lanes < 9)
}

test "README.md's pictures are current" {
  expect history_svg.trim() == picture(3).text().trim().bytes
  expect thread_svg.trim() == thread.picture(3).text().trim().bytes
}
