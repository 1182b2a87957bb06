// A routine is a list of elements, in the order that they were performed. Choreography is in the
// list too, and only the rulebook tells it apart. A position is an index into the whole list. A
// number is what the coach sees, which counts from 1 and leaves choreography out.

pub data Element {
  skill: Text,
  is_recognized: Bool = true,
  // False if the athlete paused after this element.
  flows_into_next: Bool = false,
}
