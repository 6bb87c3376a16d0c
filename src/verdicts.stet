// Which records a search selected as it counted back for `--last`. It then reads them again, and to
// match each one twice could take it over twice as long as a plain read.

// The records from number `after + 1` to number `last`, which are all readable.
pub data Span { after: Size, last: Size, is_selected: Bool }

// `spans` is newest first.
pub type Verdicts { max_spans: Size, spans: List<Span> }

pub fn Verdicts.new(max_spans: Size) -> Verdicts { Verdicts { max_spans, spans: [] } }

// Remembers a span that's older than all the others, if there's room.
pub fn Verdicts.add(edit self, span: Span) {
  if @spans.last() is some(oldest)
      and oldest.after == span.last
      and oldest.is_selected == span.is_selected {
    @spans[@spans.size - 1].after = span.after
  } else if @spans.size < @max_spans {
    @spans.push(span)
  }
}

// Returns whether a record was selected, or none if that isn't remembered.
pub fn Verdicts.get(self, number: Size) -> Bool? {
  span = try @spans.get(@spans.partition_point(each => each.after >= number))
  if span.after < number <= span.last { span.is_selected } else { none }
}
