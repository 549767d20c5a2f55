// How a Builder's stack of open envelopes corresponds to the stages in nesting.stet.
part of outline

// What's true after `count` segments. There's an error just if they've broken the nesting.
spec fn Builder.mirrors(self, count: Int) -> Bool {
  stage = stage_after(@segments, count)
  if not @outline.problems.is_empty() { return stage is :broken }
  is_stack_for(@open, stage, siblings(@segments, count, :ung), siblings(@segments, count, :unh))
    and lists_messages(@segments, count, @outline.messages)
    and if nesting.is_inside(stage, :unh) {
      is_open_message(@segments, count, @open[@open.size - 1].start, @outline.messages)
    }
}

spec fn is_stack_for(open: [Open], stage: Stage, groups: [[u8]], messages: [[u8]]) -> Bool {
  match stage {
    :outside => open.size == 0
    :after_unb =>
      open.size == 1 and open[0].is_new(:interchange) and groups.size == 0 and messages.size == 0
    :in_message =>
      open.size == 2 and open[0].has(:interchange, :message, messages) and open[1].kind is :message
    :after_message => open.size == 1 and open[0].has(:interchange, :message, messages)
    :after_ung => open.size == 2
      and open[0].has(:interchange, :functional_group, groups)
      and open[1].is_new(:functional_group)
      and messages.size == 0
    :in_grouped_message => open.size == 3
      and open[0].has(:interchange, :functional_group, groups)
      and open[1].has(:functional_group, :message, messages)
      and open[2].kind is :message
    :after_grouped_message => open.size == 2
      and open[0].has(:interchange, :functional_group, groups)
      and open[1].has(:functional_group, :message, messages)
    :after_group => open.size == 1 and open[0].has(:interchange, :functional_group, groups)
    :broken => false
  }
}

spec fn Open.is_new(self, kind: Envelope) -> Bool {
  @kind == kind and @holds is none and @references.keys().size == 0
}

spec fn Open.has(self, kind: Envelope, holds: Envelope, references: [[u8]]) -> Bool {
  @kind == kind and @holds == holds and @references.keys() == references
}

spec fn is_open_message(segments: [Segment], count: Int, start: Int, earlier: [Message]) -> Bool {
  0 <= start < count <= segments.size
    and segments[start].tag == "UNH".bytes
    and every i in start + 1..count { role_of(segments[i].tag) is :content }
    and every each in earlier { each.end <= start }
}
