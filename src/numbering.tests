test "elements are numbered from 1, and the rows between them are left out" {
  numbering = Numbering(["pose", "leap", "pose", "pose", "turn", "leap"], row => row != "pose")
  elements = [0, 1, 2, 3, 4, 5].filter(position => numbering.is_element(position))
  expect elements == [1, 4, 5]
  expect elements.map(position => numbering.number(position)) == [1, 2, 3]
}
