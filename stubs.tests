import json

fn two_cut_trunks() -> Stubs<Text> {
  var stubs = Stubs<Text>.new()
  expect stubs.open_trunk(["a", "b"]) == 1
  expect stubs.open("b") == 2
  expect stubs.open_trunk(["b", "c"]) == 3
  stubs
}

test "each of a trunk's targets is owed its label once, even after saving" {
  var stubs = two_cut_trunks()
  if each(false, true) { stubs = json.decode<Stubs<Text>>(json.encode(stubs)) }
  expect stubs.mark_trunks_arrived("b") == [1, 3] and stubs.mark_arrived("b") == 2
  expect stubs.mark_trunks_arrived("b").is_empty()
  expect stubs.mark_trunks_arrived("c") == [3] and stubs.mark_trunks_arrived("a") == [1]
}

test "saved labels of trunks are refused if they break a rule" {
  text = json.encode(two_cut_trunks())
  expect text == `{"labels":[["b",2]],"trunk_labels":{"a":[1],"b":[1,3],"c":[3]},"last_label":3}`

  (good, bad) = each(
    (`"a":[1]`, `"a":[]`),
    (`"a":[1]`, `"a":[0]`),
    (`"a":[1]`, `"a":[2]`),
    (`"a":[1]`, `"a":[4]`),
    (`"a":[1]`, `"c":[1]`),
    (`[1,3]`, `[1,1]`),
    (`[1,3]`, `[3,1]`),
  )

  expect json.decode<Stubs<Text>>(text.replace(good, bad)) fails json.Error { .. }
}
