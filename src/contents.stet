// Checks each segment against the layout that the broker's table gives it. This only reads the
// rows, so the segments' groups are already settled.
import ./grammar { Grammar }
import ./layout { Layouts }
import ./outline { Row }
import ./problem { Problem }
import ./segment { Segment, elements_of }

pub spec fn all_keep_layouts(
  table: Grammar,
  layouts: Layouts,
  segments: [Segment],
  rows: [Row],
) -> Bool {
  segments.size == rows.size and every at, each in segments {
    if rows[at].group is some(group) { keeps_layout_in(table, layouts, each, group) }
  }
}

// The segment keeps this group's layout for its tag. If there's none, the next group out decides.
pub spec fn keeps_layout_in(table: Grammar, layouts: Layouts, each: Segment, group: Size) -> Bool {
  decreases group
  claim result or layouts.has(each.tag)

  if layouts.get(each.tag)?.get(group) is some(expected) {
    return layout.keeps_layout(expected, elements_of(each), each.dialect)
  }

  if group < table.groups.size and table.groups[group].parent is some(outer) {
    keeps_layout_in(table, layouts, each, outer)
  } else {
    true
  }
}

pub fn check_contents(
  table: Grammar,
  layouts: Layouts,
  segments: [Segment],
  rows: [Row],
) -> List<Problem> {
  require rows.size == segments.size
  claim result.is_empty() == all_keep_layouts(table, layouts, segments, rows)

  // Whatever else is wrong with the file, only a segment that breaks its layout is blamed for it.
  claim every problem in result {
    any at in 0..segments.size {
      problem.offset == segments[at].offset
        and rows[at].group is some(group)
        and not keeps_layout_in(table, layouts, segments[at], group)
    }
  }

  var problems = List<Problem>()
  for at, each in segments {
    group = rows[at].group else continue
    problems.append(check_in_group(table, layouts, each, group))
  }

  problems
}

fn check_in_group(table: Grammar, layouts: Layouts, each: Segment, group: Size) -> List<Problem> {
  claim result.is_empty() == keeps_layout_in(table, layouts, each, group)
  claim every problem in result { problem.offset == each.offset }

  by_group = layouts.get(each.tag) else return []
  groups = table.outward_from(group)
  for at, around in groups {
    invariant keeps_layout_in(table, layouts, each, group)
      == (at == groups.size or keeps_layout_in(table, layouts, each, groups[at]))

    if by_group.get(around) is some(expected) { return layout.check_elements(expected, each) }
  }

  []
}
