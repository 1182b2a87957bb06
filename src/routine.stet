// A routine is a list of elements, in the order that they were performed.

pub data Element {
  skill: Text,
  is_recognized: Bool = true,
  // False if the athlete paused after this element.
  flows_into_next: Bool = false,
}
