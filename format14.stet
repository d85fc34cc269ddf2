// Format 14, the subtable of variation sequences. It has a record for each selector, with the
// offsets of two lists, or 0 for one that isn't there. Each list has a count, and then its entries:
//
//   default     ranges of bases that keep their own glyph: the first, and how many more follow it
//   explicit    mappings, each of which has a base and its glyph
//
// Selectors and bases take three bytes, and each record and entry begins with one.

must not panic

import ./errors { ReadError, refuse }
import ./glyph_map { Glyph, glyph_of, last_code_point, missing }
import ./opentype
import ./sequence_list { Sequence }
import ./soundness

part proofs/format14/reading, proofs/format14/writing

const header_size = 10
const record_size = 11
const count_size = 4
pub const range_size = 4
const mapping_size = 5

// Where a record has the offsets of its lists.
const default_field = 3
const explicit_field = 7

const longest_range = 256

// A selector, and the entries of its two lists.
data Lists { selector: u32, ranges: List<u8>, mappings: List<u8> }

// Writes sequences that have been arranged. `glyphs` has their bases' own drawings. Even a mapping
// for every sequence would take only 1.5 GB, so the 32-bit length can't overflow.
pub fn write(sequences: [Sequence], glyphs: [Glyph]) -> List<u8> {
  proved require sequence_list.is_arranged(sequences)

  claim soundness.is_sound_format14(result) and is_exact(result, sequences, glyphs)

  plan = lay_out(sequences, glyphs)
  subtable = encode(plan)
  proof lookups_are_exact(subtable, plan, sequences, glyphs)
  subtable
}

// Whether every sequence looks up its glyph, and is a default one exactly when that's its base's.
pub spec fn is_exact(subtable: [u8], sequences: [Sequence], glyphs: [Glyph]) -> Bool {
  every base: u32 {
    every selector: u32 {
      own = Sequence { base, selector, glyph: glyph_of(glyphs, base) }
      sequence_list.is_right_glyph(
        sequences,
        base,
        selector,
        lookup(subtable, glyphs, base, selector),
      ) and opentype.is_default(subtable, base, selector) == (own.glyph != 0 and sequences.has(own))
    }
  }
}

// What OpenType gives a sequence, if `glyphs` has the bases' own drawings.
pub spec fn lookup(subtable: [u8], glyphs: [Glyph], base: u32, selector: u32) -> Int {
  opentype.format14_glyph(subtable, base, selector, glyph_of(glyphs, base))
}

fn lay_out(sequences: [Sequence], glyphs: [Glyph]) -> List<Lists> {
  proved require sequence_list.is_arranged(sequences)

  claim is_sound_plan(result) and every lists in result { describes(lists, sequences, glyphs) }
  claim every item in sequences {
    any lists in result { lists.selector == item.selector }
  }

  var plan = List<Lists>(), start = 0
  while start < sequences.size {
    invariant if plan.last() is some(last) {
      start > 0
        and last.selector == sequences[start - 1].selector
        and plan.size <= selectors_up_to(last.selector)
    }

    invariant if 0 < start < sequences.size {
      sequences[start - 1].selector < sequences[start].selector
    }

    selector = sequences[start].selector
    var end = start + 1
    while end < sequences.size and sequences[end].selector == selector { end += 1 }

    run = sequences[start..end]

    lists = lists_for(selector, run, glyphs)
    prove every base: u32 { describes_base(lists, sequences, glyphs, base) }

    plan.push(lists)
    start = end
  }

  plan
}

// `run` has all of the selector's sequences.
fn lists_for(selector: u32, run: [Sequence], glyphs: [Glyph]) -> Lists {
  proved require opentype.is_variation_selector(selector), are_rising(run)
  proved require every item in run { item.selector == selector }

  claim result.selector == selector and are_sound(result) and describes(result, run, glyphs)

  Lists {
    selector,
    ranges: encode_ranges(run.filter(item => is_default(item, glyphs))),
    mappings: encode_mappings(run.filter(item => not is_default(item, glyphs))),
  }
}

fn is_default(sequence: Sequence, glyphs: [Glyph]) -> Bool {
  sequence.glyph == glyph_of(glyphs, sequence.base)
}

// Making each range as long as it can be gives the fewest.
fn encode_ranges(run: [Sequence]) -> List<u8> {
  proved require are_rising(run)

  claim are_entries(result, 4) and soundness.are_sound_ranges(result)
  claim every base: u32 {
    opentype.is_in_ranges(result, base) == any item in run { item.base == base }
  }

  proof bases_outnumber_items(run)
  var ranges = List<u8>(), start = 0
  while start < run.size {
    invariant start <= run.size and ranges.size % 4 == 0 and ranges.size <= 4 * start
    invariant if ranges.size > 0 {
      opentype.range_end(ranges, ranges.size / 4 - 1) == run[start - 1].base
    }

    first = run[start].base
    limit = min(run.size, start + longest_range)
    var end = start + 1
    while end < limit and run[end].base == first + (end - start) { end += 1 }

    prove every base in Int(first)..first + (end - start) {
      run[start + (base - first)].base == base
    }

    add_range(edit ranges, first, u8(end - start - 1))
    start = end
  }

  ranges
}

fn add_range(edit ranges: List<u8>, first: u32, additional_count: u8) {
  proved require ranges.size % 4 == 0, first <= last_code_point

  spec count = old ranges.size / 4

  claim ranges.size == old ranges.size + 4
  claim opentype.range_start(ranges, count) == first
    and opentype.range_end(ranges, count) == first + additional_count
  claim every range in 0..count {
    opentype.range_start(ranges, range) == opentype.range_start(old ranges, range)
      and opentype.range_end(ranges, range) == opentype.range_end(old ranges, range)
  }

  put_be24(edit ranges, first)
  ranges.push(additional_count)
}

fn encode_mappings(run: [Sequence]) -> List<u8> {
  proved require are_rising(run)

  claim result.size == 5 * run.size
    and are_entries(result, 5)
    and soundness.are_sound_mappings(result)
  claim every index, item in run {
    opentype.mapped_base(result, index) == item.base
      and opentype.mapped_glyph(result, index) == item.glyph
  }

  proof bases_outnumber_items(run)
  var mappings = List<u8>()
  for index, sequence in run {
    invariant mappings.size == mapping_size * index

    put_be24(edit mappings, sequence.base)
    mappings.put_be16(sequence.glyph)
  }

  mappings
}

fn encode(plan: [Lists]) -> List<u8> {
  proved require is_sound_plan(plan)

  claim soundness.is_sound_format14(result) and opentype.selector_count(result) == plan.size
  claim every index, lists in plan { stores(result, index, lists) }

  records_end = record_at(plan.size)
  var records = List<u8>(), body = List<u8>()
  for index, lists in plan {
    invariant records.size == record_size * index and body.size <= index * (8 + 9 * 0x11_0000)
    invariant every earlier in 0..index {
      has_record(records, body, records_end, earlier, plan[earlier])
    }

    put_be24(edit records, lists.selector)
    records.put_be32(add_list(edit body, records_end, lists.ranges, range_size))
    records.put_be32(add_list(edit body, records_end, lists.mappings, mapping_size))
  }

  var subtable = List<u8>()
  subtable.put_be16(14)
  subtable.put_be32(u32(records_end + body.size))
  subtable.put_be32(u32(plan.size))
  subtable.extend(records)
  subtable.extend(body)
  prove opentype.selector_count(subtable) == plan.size
  prove every index, lists in plan { stores(subtable, index, lists) } by {
    prove has_record(records, body, records_end, index, lists)
  }

  subtable
}

// Returns the list's offset in the subtable. An empty list is left out.
fn add_list(edit body: List<u8>, body_start: Size, entries: [u8], entry_size: u8) -> u32 {
  proved require are_entries(entries, entry_size), body_start + body.size <= u32.max_value()

  claim has_list(body, body_start, result, entries, entry_size)
  claim (old body).is_prefix_of(body) and body.size <= old body.size + 4 + entries.size

  if entries.is_empty() { return 0 }

  offset = u32(body_start + body.size)
  body.put_be32(u32(entries.size / entry_size))
  body.extend(entries)
  offset
}

fn put_be24(edit output: List<u8>, number: u32) {
  require number <= 0xFF_FFFF

  output.push(u8(number / 0x1_0000))
  output.put_be16(u16(number % 0x1_0000))
}

// A subtable that has been read. Its lists may be shared or overlap, so that unpacking them could
// take 260 times the room. It keeps a copy of its bytes instead, and searches those.
pub type SequenceSubtable { pub readonly offset: u32, pub readonly bytes: List<u8> }
  claim soundness.is_sound_format14(@bytes)

// Reads the subtable at `offset`.
pub fn read(table: [u8], offset: u32) -> SequenceSubtable fails ReadError {
  claim succeeds == soundness.is_sound_format14(opentype.subtable_at(table, offset))
  claim if succeeds {
    result.offset == offset and result.bytes == opentype.subtable_at(table, offset)
  }

  format = table.be16(offset) else refuse(:truncated, offset)
  if format != 14 { refuse(:not_format14, offset) }

  length = table.be32(offset + 2) else refuse(:truncated, offset)
  subtable = table.slice(offset, offset + length) else refuse(:truncated, offset)
  count = Int(subtable.be32(6) else refuse(:truncated, offset))
  if record_at(count) > subtable.size { refuse(:truncated, offset) }

  for index in 0..count {
    invariant every earlier in 0..index { soundness.is_sound_selector(subtable, earlier) }

    check_record(subtable, index, offset)
  }

  SequenceSubtable { offset, bytes: subtable }
}

// Each of these checks takes the offset in the table of the bytes that it's given, for its error.
fn check_record(subtable: [u8], index: Size, offset: u32) fails ReadError {
  proved require index < opentype.selector_count(subtable)
  proved require 10 + 11 * opentype.selector_count(subtable) <= subtable.size

  claim succeeds == soundness.is_sound_selector(subtable, index)

  at = record_at(index)
  selector = load_be24(subtable, at)
  if not sequence_list.is_selector(selector) { refuse(:unknown_selector, offset + at) }
  if index > 0 and selector <= load_be24(subtable, at - record_size) {
    refuse(:not_ascending, offset + at)
  }

  check_fit(subtable, at + default_field, range_size, offset)
  check_fit(subtable, at + explicit_field, mapping_size, offset)

  ranges = ranges_of(subtable, index)
  mappings = mappings_of(subtable, index)
  mappings_offset = offset + entries_at(subtable, at + explicit_field)
  check_ranges(ranges, offset + entries_at(subtable, at + default_field))
  check_mappings(mappings, mappings_offset)
  check_apart(ranges, mappings, mappings_offset)
}

// `field` is where a record has the list's offset.
fn check_fit(subtable: [u8], field: Size, entry_size: u8, offset: Size) fails ReadError {
  proved require header_size <= field <= subtable.size - 4

  claim succeeds == soundness.list_fits(subtable, opentype.u32_at(subtable, field), entry_size)

  list = Int(subtable.load_be32(field))
  if list == 0 { return }
  if list < record_at(subtable.load_be32(6)) { refuse(:list_inside_records, offset + field) }

  count = Int(subtable.be32(list) else refuse(:list_outside_subtable, offset + field))
  if list + count_size + entry_size * count > subtable.size {
    refuse(:list_outside_subtable, offset + field)
  }
}

fn check_ranges(ranges: [u8], offset: Size) fails ReadError {
  claim succeeds == soundness.are_sound_ranges(ranges)

  var previous = -1
  for index in 0..ranges.size / range_size {
    (first, last) = load_range(ranges, index)
    if first <= previous { refuse(:not_ascending, offset + range_size * index) }
    if last > last_code_point { refuse(:base_too_large, offset + range_size * index) }
    previous = last
  }
}

fn check_mappings(mappings: [u8], offset: Size) fails ReadError {
  claim succeeds == soundness.are_sound_mappings(mappings)

  var previous = -1
  for index in 0..mappings.size / mapping_size {
    (base, _) = load_mapping(mappings, index)
    if base <= previous { refuse(:not_ascending, offset + mapping_size * index) }
    if base > last_code_point { refuse(:base_too_large, offset + mapping_size * index) }
    previous = base
  }
}

// Both lists are in order, so one pass finds any mapping that's in a range.
fn check_apart(ranges: [u8], mappings: [u8], mappings_offset: Size) fails ReadError {
  proved require soundness.are_sound_ranges(ranges), soundness.are_sound_mappings(mappings)

  claim succeeds == soundness.are_apart(ranges, mappings)

  proof ranges_rise(ranges)
  proof mappings_rise(mappings)
  var range = 0, mapping = 0
  while range < ranges.size / range_size and mapping < mappings.size / mapping_size {
    invariant every earlier in 0..mapping {
      not opentype.is_in_ranges(ranges, opentype.mapped_base(mappings, earlier))
    }

    invariant every earlier in 0..range {
      every later in mapping..opentype.mapping_count(mappings) {
        opentype.range_end(ranges, earlier) < opentype.mapped_base(mappings, later)
      }
    }

    (first, last) = load_range(ranges, range)
    (base, _) = load_mapping(mappings, mapping)
    if base < first {
      mapping += 1
    } else if base > last {
      range += 1
    } else {
      refuse(:in_both_lists, mappings_offset + mapping_size * mapping)
    }
  }
}

// Returns a sequence's glyph, or 0 if it has none. `own_glyph` is its base's.
pub fn SequenceSubtable.glyph(self, base: u32, selector: u32, own_glyph: Glyph) -> Glyph {
  claim result == opentype.format14_glyph(@bytes, base, selector, own_glyph)

  proof selectors_rise(@bytes)
  count = @selector_count()
  index = find_last_up_to(@bytes[header_size..], record_size, count, selector) else return missing
  if load_be24(@bytes, record_at(index)) != selector { return missing }
  if is_in_ranges(ranges_of(@bytes, index), base) { return own_glyph }
  explicit_glyph(mappings_of(@bytes, index), base)
}

fn is_in_ranges(ranges: [u8], base: u32) -> Bool {
  proved require soundness.are_sound_ranges(ranges)

  claim result == opentype.is_in_ranges(ranges, base)

  proof ranges_rise(ranges)
  index = find_last_up_to(ranges, range_size, ranges.size / range_size, base) else return false
  (_, last) = load_range(ranges, index)
  base <= last
}

fn explicit_glyph(mappings: [u8], base: u32) -> Glyph {
  proved require soundness.are_sound_mappings(mappings)

  claim result == opentype.explicit_glyph(mappings, base)

  proof mappings_rise(mappings)
  index =
    find_last_up_to(mappings, mapping_size, mappings.size / mapping_size, base) else return missing
  (found, glyph) = load_mapping(mappings, index)
  if found == base { glyph } else { missing }
}

// Searches by halves for the last entry that begins with this code point or a lower one.
fn find_last_up_to(entries: [u8], entry_size: u8, count: Size, code_point: u32) -> Size? {
  proved require entry_size >= 3, entry_size * count <= entries.size

  spec passed = if result is some(index) { index + 1 } else { 0 }

  claim passed <= count
  claim passed == 0 or opentype.u24_at(entries, entry_size * (passed - 1)) <= code_point
  claim passed == count or opentype.u24_at(entries, entry_size * passed) > code_point

  var low = 0, high = count
  while low < high {
    // The entry before `low` isn't past the code point, and the one at `high` is.
    invariant low == 0 or opentype.u24_at(entries, entry_size * (low - 1)) <= code_point
    invariant high == count or opentype.u24_at(entries, entry_size * high) > code_point

    middle = (low + high) / 2
    if load_be24(entries, entry_size * middle) <= code_point {
      low = middle + 1
    } else {
      high = middle
    }
  }

  if low == 0 { none } else { low - 1 }
}

// Lists the sequences that have a drawing, in order of base and then selector. `glyphs` has the
// bases' own drawings.
pub fn SequenceSubtable.sequences(self, glyphs: [Glyph]) -> List<Sequence> {
  claim sequence_list.is_tidy(result)
  claim every item in result {
    sequence_list.is_in_unicode(item)
      and item.glyph == lookup(@bytes, glyphs, item.base, item.selector)
  }

  claim every base: u32 {
    every selector: u32 {
      lookup(@bytes, glyphs, base, selector) == 0
        or any item in result { item.base == base and item.selector == selector }
    }
  }

  proof selectors_rise(@bytes)
  var found = List<Sequence>()
  for index in 0..@selector_count() {
    invariant sequence_list.has_no_repeat(found)
    invariant every item in found {
      index > 0
        and item.selector <= opentype.var_selector(@bytes, index - 1)
        and item.glyph != 0
        and sequence_list.is_in_unicode(item)
        and item.glyph == lookup(@bytes, glyphs, item.base, item.selector)
    }

    invariant every earlier in 0..index {
      every base: u32 {
        opentype.record_glyph(@bytes, earlier, base, glyph_of(glyphs, base)) == 0
          or any item in found {
            item.base == base and item.selector == opentype.var_selector(@bytes, earlier)
          }
      }
    }

    proof lookups_in_record(@bytes, index, glyphs)
    found.append(sequences_at(@bytes, index, glyphs))
  }

  found.sort_by(sequence => (sequence.base, sequence.selector))
  found
}

// Lists the sequences of one selector.
fn sequences_at(subtable: [u8], index: Size, glyphs: [Glyph]) -> List<Sequence> {
  proved require soundness.is_sound_format14(subtable), index < opentype.selector_count(subtable)

  claim sequence_list.has_no_repeat(result)
  claim every item in result {
    item.selector == opentype.var_selector(subtable, index)
      and sequence_list.is_in_unicode(item)
      and item.glyph != 0
      and item.glyph
        == opentype.record_glyph(subtable, index, item.base, glyph_of(glyphs, item.base))
  }

  claim every base: u32 {
    opentype.record_glyph(subtable, index, base, glyph_of(glyphs, base)) == 0
      or any item in result { item.base == base }
  }

  selector = u32(load_be24(subtable, record_at(index)))
  default_sequences(ranges_of(subtable, index), selector, glyphs)
    + explicit_sequences(mappings_of(subtable, index), selector)
}

fn default_sequences(ranges: [u8], selector: u32, glyphs: [Glyph]) -> List<Sequence> {
  proved require soundness.are_sound_ranges(ranges)

  claim sequence_list.has_no_repeat(result)
  claim every item in result { is_listed_default(item, ranges, selector, glyphs) }
  claim every base: u32 {
    if opentype.is_in_ranges(ranges, base) and glyph_of(glyphs, base) != 0 {
      any item in result { item.base == base }
    }
  }

  var found = List<Sequence>()
  for index in 0..ranges.size / range_size {
    (first, last) = load_range(ranges, index)
    for base in first..last + 1 {
      invariant sequence_list.has_no_repeat(found) and are_listed(found, glyphs, first, base)
      invariant every item in found {
        is_listed_default(item, ranges, selector, glyphs) and item.base < base
      }

      glyph = glyph_of(glyphs, base)
      if glyph != missing { found.push(Sequence { base: u32(base), selector, glyph }) }
    }
  }

  found
}

fn explicit_sequences(mappings: [u8], selector: u32) -> List<Sequence> {
  proved require soundness.are_sound_mappings(mappings)

  claim sequence_list.has_no_repeat(result)
  claim every item in result { is_listed_explicit(item, mappings, selector) }
  claim every base: u32 {
    opentype.explicit_glyph(mappings, base) == 0 or any item in result { item.base == base }
  }

  proof mappings_rise(mappings)
  var found = List<Sequence>()
  for index in 0..mappings.size / mapping_size {
    invariant every item in found {
      is_listed_explicit(item, mappings, selector)
        and index > 0
        and item.base <= opentype.mapped_base(mappings, index - 1)
    }

    (base, glyph) = load_mapping(mappings, index)
    if glyph != missing { found.push(Sequence { base: u32(base), selector, glyph }) }
  }

  found
}

pub fn SequenceSubtable.selector_count(self) -> Size {
  claim result == opentype.selector_count(@bytes)

  @bytes.load_be32(6)
}

// Returns where a selector's default ranges start in the subtable, and their bytes.
pub fn SequenceSubtable.default_ranges(self, index: Size) -> (Int, [u8]) {
  proved require index < opentype.selector_count(@bytes)

  claim result.0 == opentype.default_offset(@bytes, index) + count_size
  claim result.1 == opentype.default_list(@bytes, index)

  (entries_at(@bytes, record_at(index) + default_field), ranges_of(@bytes, index))
}

// Returns where the record at this index is, and so where that many records end.
fn record_at(index: Size) -> Int { header_size + record_size * index }

fn ranges_of(subtable: [u8], index: Size) -> [u8] {
  proved require record_at(index) + record_size <= subtable.size
  proved require soundness.list_fits(subtable, opentype.default_offset(subtable, index), 4)

  claim result == opentype.default_list(subtable, index)

  entries_of(subtable, record_at(index) + default_field, range_size)
}

fn mappings_of(subtable: [u8], index: Size) -> [u8] {
  proved require record_at(index) + record_size <= subtable.size
  proved require soundness.list_fits(subtable, opentype.explicit_offset(subtable, index), 5)

  claim result == opentype.explicit_list(subtable, index)

  entries_of(subtable, record_at(index) + explicit_field, mapping_size)
}

fn entries_of(subtable: [u8], field: Size, entry_size: u8) -> [u8] {
  proved require field + 4 <= subtable.size
  proved require soundness.list_fits(subtable, opentype.u32_at(subtable, field), entry_size)

  list = Int(subtable.load_be32(field))
  if list == 0 { return subtable[..0] }

  start = entries_at(subtable, field)
  subtable[start..start + entry_size * Int(subtable.load_be32(list))]
}

fn entries_at(subtable: [u8], field: Size) -> Int {
  require field + 4 <= subtable.size

  Int(subtable.load_be32(field)) + count_size
}

// Returns a range's first and last base.
pub fn load_range(ranges: [u8], index: Size) -> (Int, Int) {
  require index < ranges.size / range_size

  claim result == (opentype.range_start(ranges, index), opentype.range_end(ranges, index))

  first = load_be24(ranges, range_size * index)
  (first, first + ranges[range_size * index + 3])
}

// Returns a mapping's base and glyph.
fn load_mapping(mappings: [u8], index: Size) -> (Int, Glyph) {
  require index < mappings.size / mapping_size

  claim result.0 == opentype.mapped_base(mappings, index)
  claim result.1 == opentype.mapped_glyph(mappings, index)

  (load_be24(mappings, mapping_size * index), mappings.load_be16(mapping_size * index + 3))
}

fn load_be24(bytes: [u8], at: Size) -> Int {
  require at + 3 <= bytes.size

  claim result == opentype.u24_at(bytes, at)

  0x1_0000 * Int(bytes[at]) + bytes.load_be16(at + 1)
}
