// Reads a routine from CSV, with a row for each element, as in examples/routine.csv.
import csv
import ./routine { Element }

// Unlike an Element, this has no defaults: a file has to give both marks for each element.
data Row { skill: Text, recognized: Bool, flows_into_next: Bool }

Row is csv.Csv

pub fn parse(source: Str) -> List<Element> {
  rows = csv.decode<Row>(source, ',', csv.RecordOptions { trim_cells: true })
  rows.map(row => Element {
    skill: row.skill,
    is_recognized: row.recognized,
    flows_into_next: row.flows_into_next,
  })
}
