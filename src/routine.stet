// A routine is a list of rows, in the order that they were performed. A row is an element or
// choreography, and only the rulebook tells which. A position is an index into the whole list. A
// number is what the coach sees, which counts from 1 and leaves choreography out. A stretch is a
// run of consecutively numbered elements, whatever choreography is between them.

// One row, which despite the type's name may be choreography.
pub data Element {
  skill: Text,
  is_recognized: Bool = true,
  // False if the athlete paused after this element.
  flows_into_next: Bool = false,
}
