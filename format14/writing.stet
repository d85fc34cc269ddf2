// Writes a format 14 subtable.

part of format14

// A range has its first base, and up to 255 more.
const longest_range = 256

// Neither of a selector's two lists can have more entries than Unicode has bases.
const base_count = last_code_point + 1
const longest_lists = 2 * count_size + (range_size + mapping_size) * base_count

// A selector, and the entries of its two lists.
data Lists { selector: u32, ranges: List<u8>, mappings: List<u8> }

// Writes sequences that have been arranged. `glyphs` has their bases' own drawings. Even a mapping
// for every sequence would take only 1.5 GB, so the 32-bit length can't overflow.
pub fn write(sequences: [Sequence], glyphs: [Glyph]) -> List<u8> {
  proved require sequence_list.is_arranged(sequences)

  claim soundness.is_sound_format14(result) and is_exact(result, sequences, glyphs)

  plan = lay_out(sequences, glyphs)
  subtable = encode(plan)
  proof lookups_are_exact(subtable, plan, sequences, glyphs)
  subtable
}

fn lay_out(sequences: [Sequence], glyphs: [Glyph]) -> List<Lists> {
  proved require sequence_list.is_arranged(sequences)

  claim is_sound_plan(result) and every lists in result { describes(lists, sequences, glyphs) }
  claim every item in sequences {
    any lists in result { lists.selector == item.selector }
  }

  var plan = List<Lists>(), start = 0
  while start < sequences.size {
    invariant if plan.last() is some(last) {
      start > 0
        and last.selector == sequences[start - 1].selector
        and plan.size <= selectors_up_to(last.selector)
    }

    invariant if 0 < start < sequences.size {
      sequences[start - 1].selector < sequences[start].selector
    }

    selector = sequences[start].selector
    var end = start + 1
    while end < sequences.size and sequences[end].selector == selector { end += 1 }

    plan.push(lists_for(selector, sequences[start..end], glyphs))
    start = end
  }

  plan
}

// `run` has all of the selector's sequences.
fn lists_for(selector: u32, run: [Sequence], glyphs: [Glyph]) -> Lists {
  proved require opentype.is_variation_selector(selector), are_rising(run)
  proved require every item in run { item.selector == selector }

  claim result.selector == selector and are_sound(result) and describes(result, run, glyphs)

  Lists {
    selector,
    ranges: encode_ranges(run.filter(item => is_default(item, glyphs))),
    mappings: encode_mappings(run.filter(item => not is_default(item, glyphs))),
  }
}

fn is_default(sequence: Sequence, glyphs: [Glyph]) -> Bool {
  sequence.glyph == glyph_of(glyphs, sequence.base)
}

// Making each range as long as it can be gives the fewest.
fn encode_ranges(run: [Sequence]) -> List<u8> {
  proved require are_rising(run)

  claim are_entries(result, range_size) and soundness.are_sound_ranges(result)
  claim every base: u32 {
    opentype.is_in_ranges(result, base) == any item in run { item.base == base }
  }

  proof bases_outnumber_items(run)
  var ranges = List<u8>(), start = 0
  while start < run.size {
    invariant start <= run.size
      and ranges.size % range_size == 0
      and ranges.size <= range_size * start
    invariant if ranges.size > 0 {
      opentype.range_end(ranges, ranges.size / range_size - 1) == run[start - 1].base
    }

    first = run[start].base
    limit = min(run.size, start + longest_range)
    var end = start + 1
    while end < limit and run[end].base == first + (end - start) { end += 1 }

    prove every base in Int(first)..first + (end - start) {
      run[start + (base - first)].base == base
    }

    add_range(edit ranges, first, u8(end - start - 1))
    start = end
  }

  ranges
}

fn add_range(edit ranges: List<u8>, first: u32, additional_count: u8) {
  proved require ranges.size % range_size == 0, first <= last_code_point

  spec count = old ranges.size / range_size

  claim ranges.size == old ranges.size + range_size
  claim opentype.range_start(ranges, count) == first
    and opentype.range_end(ranges, count) == first + additional_count
  claim every range in 0..count {
    opentype.range_start(ranges, range) == opentype.range_start(old ranges, range)
      and opentype.range_end(ranges, range) == opentype.range_end(old ranges, range)
  }

  put_be24(edit ranges, first)
  ranges.push(additional_count)
}

fn encode_mappings(run: [Sequence]) -> List<u8> {
  proved require are_rising(run)

  claim result.size == mapping_size * run.size
    and are_entries(result, mapping_size)
    and soundness.are_sound_mappings(result)
  claim every index, item in run {
    opentype.mapped_base(result, index) == item.base
      and opentype.mapped_glyph(result, index) == item.glyph
  }

  proof bases_outnumber_items(run)
  var mappings = List<u8>()
  for index, sequence in run {
    invariant mappings.size == mapping_size * index

    put_be24(edit mappings, sequence.base)
    mappings.put_be16(sequence.glyph)
  }

  mappings
}

fn encode(plan: [Lists]) -> List<u8> {
  proved require is_sound_plan(plan)

  claim soundness.is_sound_format14(result) and opentype.selector_count(result) == plan.size
  claim every index, lists in plan { stores(result, index, lists) }

  records_end = record_at(plan.size)
  var records = List<u8>(), body = List<u8>()
  for index, lists in plan {
    invariant records.size == record_size * index and body.size <= index * longest_lists
    invariant every earlier in 0..index {
      has_record(records, body, records_end, earlier, plan[earlier])
    }

    put_be24(edit records, lists.selector)
    records.put_be32(add_list(edit body, records_end, lists.ranges, range_size))
    records.put_be32(add_list(edit body, records_end, lists.mappings, mapping_size))
  }

  var subtable = List<u8>()
  subtable.put_be16(14)
  subtable.put_be32(u32(records_end + body.size))
  subtable.put_be32(u32(plan.size))
  subtable.extend(records)
  subtable.extend(body)
  prove opentype.selector_count(subtable) == plan.size
  prove every index, lists in plan { stores(subtable, index, lists) } by {
    prove has_record(records, body, records_end, index, lists)
  }

  subtable
}

// Returns the list's offset in the subtable. An empty list is left out.
fn add_list(edit body: List<u8>, body_start: Size, entries: [u8], entry_size: u8) -> u32 {
  proved require are_entries(entries, entry_size), body_start + body.size <= u32.max_value()

  claim has_list(body, body_start, result, entries, entry_size)
  claim (old body).is_prefix_of(body) and body.size <= old body.size + count_size + entries.size

  if entries.is_empty() { return 0 }

  offset = u32(body_start + body.size)
  body.put_be32(u32(entries.size / entry_size))
  body.extend(entries)
  offset
}

fn put_be24(edit output: List<u8>, number: u32) {
  require number <= 0xFF_FFFF

  output.push(u8(number / 0x1_0000))
  output.put_be16(u16(number % 0x1_0000))
}
