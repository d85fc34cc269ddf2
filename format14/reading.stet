// Reads a format 14 subtable, and refuses one that's damaged.

part of format14

// Reads the subtable at `offset`.
pub fn read(table: [u8], offset: u32) -> SequenceSubtable fails ReadError {
  claim succeeds == soundness.is_sound_format14(opentype.subtable_at(table, offset))
  claim if succeeds {
    result.offset == offset and result.bytes == opentype.subtable_at(table, offset)
  }

  format = table.be16(offset) else refuse(:truncated, offset)
  if format != 14 { refuse(:not_format14, offset) }

  length = table.be32(offset + length_field) else refuse(:truncated, offset)
  subtable = table.slice(offset, offset + length) else refuse(:truncated, offset)
  count = Int(subtable.be32(count_field) else refuse(:truncated, offset))
  if record_at(count) > subtable.size { refuse(:truncated, offset) }

  for index in 0..count {
    invariant every earlier in 0..index { soundness.is_sound_selector(subtable, earlier) }

    check_record(subtable, index, offset)
  }

  SequenceSubtable { offset, bytes: subtable }
}

// Each of these checks takes the offset in the table of the bytes that it's given, for its error.
fn check_record(subtable: [u8], index: Size, offset: u32) fails ReadError {
  proved require index < opentype.selector_count(subtable)
  proved require record_at(opentype.selector_count(subtable)) <= subtable.size

  claim succeeds == soundness.is_sound_selector(subtable, index)

  at = record_at(index)
  selector = load_be24(subtable, at)
  if not sequence_list.is_selector(selector) { refuse(:unknown_selector, offset + at) }
  if index > 0 and selector <= load_be24(subtable, at - record_size) {
    refuse(:not_ascending, offset + at)
  }

  check_fit(subtable, at + default_field, range_size, offset)
  check_fit(subtable, at + explicit_field, mapping_size, offset)

  ranges = ranges_of(subtable, index)
  mappings = mappings_of(subtable, index)
  mappings_offset = offset + entries_at(subtable, at + explicit_field)
  check_ranges(ranges, offset + entries_at(subtable, at + default_field))
  check_mappings(mappings, mappings_offset)
  check_apart(ranges, mappings, mappings_offset)
}

// `field` is where a record has the list's offset.
fn check_fit(subtable: [u8], field: Size, entry_size: u8, offset: Size) fails ReadError {
  proved require header_size <= field <= subtable.size - offset_size

  claim succeeds == soundness.list_fits(subtable, opentype.u32_at(subtable, field), entry_size)

  list = Int(subtable.load_be32(field))
  if list == 0 { return }
  if list < record_at(subtable.load_be32(count_field)) {
    refuse(:list_inside_records, offset + field)
  }

  count = Int(subtable.be32(list) else refuse(:list_outside_subtable, offset + field))
  if list + count_size + entry_size * count > subtable.size {
    refuse(:list_outside_subtable, offset + field)
  }
}

fn check_ranges(ranges: [u8], offset: Size) fails ReadError {
  claim succeeds == soundness.are_sound_ranges(ranges)

  var previous = -1
  for index in 0..ranges.size / range_size {
    (first, last) = load_range(ranges, index)
    if first <= previous { refuse(:not_ascending, offset + range_size * index) }
    if last > last_code_point { refuse(:base_too_large, offset + range_size * index) }
    previous = last
  }
}

fn check_mappings(mappings: [u8], offset: Size) fails ReadError {
  claim succeeds == soundness.are_sound_mappings(mappings)

  var previous = -1
  for index in 0..mappings.size / mapping_size {
    (base, _) = load_mapping(mappings, index)
    if base <= previous { refuse(:not_ascending, offset + mapping_size * index) }
    if base > last_code_point { refuse(:base_too_large, offset + mapping_size * index) }
    previous = base
  }
}

// Both lists are in order, so one pass finds any mapping that's in a range.
fn check_apart(ranges: [u8], mappings: [u8], mappings_offset: Size) fails ReadError {
  proved require soundness.are_sound_ranges(ranges), soundness.are_sound_mappings(mappings)

  claim succeeds == soundness.are_apart(ranges, mappings)

  proof ranges_rise(ranges)
  proof mappings_rise(mappings)
  var range = 0, mapping = 0
  while range < ranges.size / range_size and mapping < mappings.size / mapping_size {
    invariant every earlier in 0..mapping {
      not opentype.is_in_ranges(ranges, opentype.mapped_base(mappings, earlier))
    }

    invariant every earlier in 0..range {
      every later in mapping..opentype.mapping_count(mappings) {
        opentype.range_end(ranges, earlier) < opentype.mapped_base(mappings, later)
      }
    }

    (first, last) = load_range(ranges, range)
    (base, _) = load_mapping(mappings, mapping)
    if base < first {
      mapping += 1
    } else if base > last {
      range += 1
    } else {
      refuse(:in_both_lists, mappings_offset + mapping_size * mapping)
    }
  }
}
