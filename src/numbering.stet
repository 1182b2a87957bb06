// Numbers a routine's elements as the coach does: from 1, with the choreography left out.

pub type Numbering {
  // For each position, and for the end, how many elements come before it.
  pub readonly counts: List<Size>,
}

pub fn Numbering.new<Row>(rows: [Row], is_element: fn(Row) -> Bool) -> Numbering {
  claim result.counts.size == rows.size + 1
  claim every end, count in result.counts { count == rows[..end].count(is_element) }

  var counts: List<Size> = [0], so_far = 0
  counts.reserve(rows.size)
  for row in rows {
    if is_element(row) { so_far += 1 }
    counts.push(so_far)
  }

  Numbering { counts }
}

pub fn Numbering.is_element(self, position: Size) -> Bool {
  proved require position + 1 < @counts.size

  @counts[position] < @counts[position + 1]
}

// The number of the element at this position.
pub fn Numbering.number(self, position: Size) -> Size { @counts[position + 1] }
