// Why no Sanskrit syllable is left out of the passages, or is in two.

part of ledger

// Each Sanskrit syllable is in a passage, and the passages are in order and don't overlap.
spec fn cover_sanskrit_once(passages: [Extent], segments: [Segment]) -> Bool {
  every segment in segments {
    segment.word() != :sanskrit or any passage in passages { passage.holds(segment) }
  }
    and every at, passage in passages {
      passage.source.start < passage.source.end <= end_of(segments).source
        and every earlier in 0..at { passages[earlier].source.end <= passage.source.start }
    }
}

spec fn Extent.holds(self, segment: Segment) -> Bool {
  @source.start <= segment.start.source and segment.end.source <= @source.end
}

// A syllable that lost its notes is always shown to the proofreader, and just once.
pub proof fn sanskrit_lies_in_one_passage(ledger: Ledger, page: [u8], conversion: Conversion) {
  require ledger.accounts_for(page, conversion)
  claim cover_sanskrit_once(extents_in(conversion.passages), ledger.segments)

  passages_cover_sanskrit(ledger.segments)
}

proof fn passages_cover_sanskrit(segments: [Segment]) {
  require every at, segment in segments {
    segment.start == end_of(segments[..at]) and segment.start.source < segment.end.source
  }

  claim cover_sanskrit_once(passages_of(segments), segments)

  if segments.size > 0 { passages_cover_sanskrit(segments[..segments.size - 1]) }
}
