// A set of runs of blocks.
import ./tree { Length }

// The blocks between two positions. An empty span is a cut between two blocks.
pub data Span { start: Length, end: Length } where start <= end

// Whether the span has a block between the two positions, or is a cut strictly between them.
pub fn Span.meets(self, start: Size, end: Size) -> Bool { @start < end and start < @end }

// A caller's quota. At 16 bytes each, these take under 2 MB.
pub const max_spans = 100_000

pub type SpanSet { spans: List<Span> = [] }
  // The spans are in order, and no two touch.
  claim every i in 0..@spans.size {
    every j in i + 1..@spans.size { @spans[i].end < @spans[j].start }
  }

pub fn SpanSet.new() -> SpanSet {
  claim every start: Size, end: Size { not result.meets(start, end) }
  claim result.size() == 0

  SpanSet {}
}

pub fn SpanSet.meets(self, start: Size, end: Size) -> Bool {
  claim never panics
  claim result == any span in @spans { span.meets(start, end) }

  first = @spans.partition_point(span => span.end <= start)
  first < @spans.size and @spans[first].start < end
}

pub fn SpanSet.size(self) -> Size { @spans.size }

pub fn SpanSet.is_full(self) -> Bool { @size() >= max_spans }

// Returns false, and changes nothing, if the set is at its quota and the span joins no other.
pub fn SpanSet.add(edit self, span: Span) -> Bool {
  claim result or (identical(self, old self) and @is_full())
  claim @size() <= (old self).size() + 1
  claim if result {
    every start: Size, end: Size {
      if start < end {
        @meets(start, end) == ((old self).meets(start, end) or span.meets(start, end))
      }
    }
  }

  // The spans from `first` up to `after` touch the new one.
  first = @spans.partition_point(other => other.end < span.start)
  after = @spans.partition_point(other => other.start <= span.end)
  if first == after {
    if @is_full() { return false }

    // Left to double, the list would outgrow the quota by half a MB, which an append may need.
    if @spans.size == max_spans / 2 { @spans.reserve_exact(max_spans / 2) }
    @spans.insert(first, span)
  } else {
    @spans[first] = Span {
      start: min(@spans[first].start, span.start),
      end: max(@spans[after - 1].end, span.end),
    }

    @spans.remove_range(first + 1, after)
  }

  true
}
