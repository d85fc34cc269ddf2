// What a check reports of a table that can be read, but that other software may read differently.

must not panic

// Flaws that have the same offset are given in this order.
pub type FlawKind =
  // A record is lower than the one before it, by platform and then encoding. Software that searches
  // the records by halves can miss a subtable.
  | unsorted_record
  // We don't compare a record's subtable, and other software may prefer it. That's so of (0, 6),
  // (3, 0) and platform 2. In a table with neither (3, 1) nor (3, 10), it's also so of platform 3,
  // and of (0, 5) and up unless there's a (0, 4).
  | rival_encoding
  // In format 4, the array of the segment for U+FFFF lies outside the subtable.
  | last_array_outside
  // In format 4, there's no last segment that holds U+FFFF alone.
  | no_last_segment
  // In format 4, one of the three hints for searching is wrong.
  | wrong_hints
  // A record has format 4 under (0, 4) or (3, 10), or format 12 under any other Unicode encoding.
  // Software chooses a subtable by its encoding, and can then lose the characters above U+FFFF.
  | mismatched_format
  // In format 14, a default range holds a base that has no drawing, as happens when characters are
  // cut from a font.
  | base_without_drawing
  // A skipped record's subtable has a format field, a length field or a stated length that runs
  // past the table's end. Software drops that subtable, and may drop the whole table.
  | subtable_past_end
  // A record's subtable starts before the records end, as happens when their count is too high.
  | subtable_inside_records

// The offset is of the record, the subtable or the range, in bytes from the start of the table.
pub data Flaw { kind: FlawKind, offset: Int }

// A report is in this order, so it never repeats itself.
pub spec fn Flaw.comes_before(self, next: Flaw) -> Bool {
  @offset < next.offset or (@offset == next.offset and Int(@kind) < Int(next.kind))
}

// Returns a sentence for a person to read.
export fn Flaw.message(self) -> Text { "at byte {@offset}: {describe(@kind)}" }

table describe(kind: FlawKind) -> Str {
  :unsorted_record         => "this record's encoding is lower than the one before it"
  :rival_encoding          => "software may use this record's subtable in place of those that are compared"
  :last_array_outside      => "the array for U+FFFF lies outside this subtable"
  :no_last_segment         => "this subtable has no last segment for U+FFFF alone"
  :wrong_hints             => "this subtable's hints for searching are wrong"
  :mismatched_format       => "this record's encoding doesn't suit its subtable's format"
  :base_without_drawing    => "this default range holds a base that has no drawing"
  :subtable_past_end       => "this record's subtable runs past the table's end"
  :subtable_inside_records => "this record's subtable starts before the records end"
}
