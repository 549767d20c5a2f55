// Checks each segment against the layout that the broker's table gives it. This only reads the
// rows, so the segments' groups are already settled.
import ./grammar { Grammar }
import ./layout { Layouts }
import ./outline { Row }
import ./problem { Problem }
import ./segment { Segment }

pub fn check_contents(
  table: Grammar,
  layouts: Layouts,
  segments: [Segment],
  rows: [Row],
) -> List<Problem> {
  require rows.size == segments.size

  var problems = List<Problem>()
  for at, each in segments {
    group = rows[at].group else continue
    problems.append(check_in_group(table, layouts, each, group))
  }

  problems
}

fn check_in_group(table: Grammar, layouts: Layouts, each: Segment, group: Size) -> List<Problem> {
  by_group = layouts.get(each.tag) else return []
  for around in table.outward_from(group) {
    if by_group.get(around) is some(expected) { return layout.check_elements(expected, each) }
  }

  []
}
