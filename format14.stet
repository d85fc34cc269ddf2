// Format 14, the subtable of variation sequences. It has a record for each selector, with the
// offsets of two lists, or 0 for one that isn't there. Each list has a count, and then its entries:
//
//   default     ranges of bases that keep their own glyph: the first, and how many more follow it
//   explicit    mappings, each of which has a base and its glyph
//
// Selectors and bases take three bytes, and each record and entry begins with one.

must not panic

import ./glyph_map { Glyph, glyph_of }
import ./variations { Sequence }

const header_size = 10
const record_size = 11
const range_size = 4
const mapping_size = 5

const longest_range = 256

// A selector, and the entries of its two lists.
data Lists { selector: u32, ranges: List<u8>, mappings: List<u8> }

// Writes sequences that have been arranged. `glyphs` has their bases' own drawings. Even a mapping
// for every sequence would take only 1.5 GB, so the 32-bit length can't overflow.
pub fn write(sequences: [Sequence], glyphs: [Glyph]) -> List<u8> {
  encode(lay_out(sequences, glyphs))
}

fn lay_out(sequences: [Sequence], glyphs: [Glyph]) -> List<Lists> {
  var plan = List<Lists>(), start = 0
  while start < sequences.size {
    selector = sequences[start].selector
    var end = start + 1
    while end < sequences.size and sequences[end].selector == selector { end += 1 }

    run = sequences[start..end]
    plan.push(Lists {
      selector,
      ranges: encode_ranges(run.filter(item => is_default(item, glyphs))),
      mappings: encode_mappings(run.filter(item => not is_default(item, glyphs))),
    })

    start = end
  }

  plan
}

fn is_default(sequence: Sequence, glyphs: [Glyph]) -> Bool {
  sequence.glyph == glyph_of(glyphs, sequence.base)
}

// Making each range as long as it can be gives the fewest.
fn encode_ranges(run: [Sequence]) -> List<u8> {
  var ranges = List<u8>(), start = 0
  while start < run.size {
    first = run[start].base
    limit = min(run.size, start + longest_range)
    var end = start + 1
    while end < limit and run[end].base == first + (end - start) { end += 1 }

    put_be24(edit ranges, first)
    ranges.push(u8(end - start - 1))
    start = end
  }

  ranges
}

fn encode_mappings(run: [Sequence]) -> List<u8> {
  var mappings = List<u8>()
  for sequence in run {
    put_be24(edit mappings, sequence.base)
    mappings.put_be16(sequence.glyph)
  }

  mappings
}

fn encode(plan: [Lists]) -> List<u8> {
  records_end = header_size + record_size * plan.size
  var records = List<u8>(), body = List<u8>()
  for lists in plan {
    put_be24(edit records, lists.selector)
    records.put_be32(add_list(edit body, records_end, lists.ranges, range_size))
    records.put_be32(add_list(edit body, records_end, lists.mappings, mapping_size))
  }

  var header = List<u8>()
  header.put_be16(14)
  header.put_be32(u32(records_end + body.size))
  header.put_be32(u32(plan.size))
  header + records + body
}

// Returns the list's offset in the subtable. An empty list is left out.
fn add_list(edit body: List<u8>, body_start: Size, entries: [u8], entry_size: Size) -> u32 {
  if entries.is_empty() { return 0 }

  offset = u32(body_start + body.size)
  body.put_be32(u32(entries.size / entry_size))
  body.extend(entries)
  offset
}

fn put_be24(edit output: List<u8>, number: u32) {
  output.push(u8(number / 0x1_0000))
  output.put_be16(u16(number % 0x1_0000))
}
