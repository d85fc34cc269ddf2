// Reads and writes a font's character map, the OpenType `cmap` table.

must not panic

import ./directory { Encoding, Record }
import ./errors { ReadError, WriteError, refuse }
import ./flaws { Flaw }
import ./format12
import ./format14
import ./format4
import ./glyph_map { Assignment, glyph_of, missing }
import ./mac_roman
import ./opentype
import ./sequence_list { Sequence }
import ./soundness
import ./subtables { UnicodeSubtable }

part rules, proofs/cmap, proofs/layout

// These four writers are short for a call of `write_with_options`. Each claims to end just as that
// call does, so all that's proved of it is proved of them.

// Returns a `cmap` table with a format 4 subtable, and also a format 12 one if a character above
// U+FFFF has a drawing. The assignments may be in any order.
export fn write(assignments: [Assignment]) -> List<u8> fails WriteError {
  spec general = write_with_options(assignments, [], Options {})

  claim if succeeds { result == general } else { fails WriteError(error) and general fails error }
  claim terminates
  claim never panics

  write_with_options(assignments, [], Options {})
}

// Like `write`, but adds a format 14 subtable if a variation sequence has a drawing. The sequences
// may be in any order.
export fn write_with_sequences(assignments: [Assignment], sequences: [Sequence]) -> List<u8>
    fails WriteError {
  spec general = write_with_options(assignments, sequences, Options {})

  claim if succeeds { result == general } else { fails WriteError(error) and general fails error }
  claim terminates
  claim never panics

  write_with_options(assignments, sequences, Options {})
}

// Returns a `cmap` table with only a format 12 subtable, which never overflows. Software that only
// knows format 4 can't use it.
export fn write_full_range(assignments: [Assignment]) -> List<u8> fails WriteError {
  spec general = write_with_options(assignments, [], Options { is_full_range: true })

  claim if succeeds { result == general } else { fails WriteError(error) and general fails error }
  claim terminates
  claim never panics

  write_with_options(assignments, [], Options { is_full_range: true })
}

// Like `write_full_range`, but adds a format 14 subtable if a variation sequence has a drawing.
export fn write_full_range_with_sequences(
  assignments: [Assignment],
  sequences: [Sequence],
) -> List<u8> fails WriteError {
  spec general = write_with_options(assignments, sequences, Options { is_full_range: true })

  claim if succeeds { result == general } else { fails WriteError(error) and general fails error }
  claim terminates
  claim never panics

  write_with_options(assignments, sequences, Options { is_full_range: true })
}

// How to write a table.
pub data Options {
  // Write format 12 in place of format 4, as `write_full_range` does.
  is_full_range: Bool = false,
  // Add a subtable for Mac Roman, (1, 0), if one of its characters has a drawing.
  has_mac_roman: Bool = false,
}

// Like `write_with_sequences`, apart from the options that are set. There needn't be any sequences.
export fn write_with_options(
  assignments: [Assignment],
  sequences: [Sequence],
  options: Options,
) -> List<u8> fails WriteError {
  claim if succeeds { is_written(result, assignments, sequences) }
  claim if succeeds {
    depends_only_on(result, glyph_map.from_assignments(assignments))
  }

  claim if not glyph_map.are_valid(assignments) {
    fails WriteError(error) and glyph_map.is_fault_in(assignments, error)
  } else if not sequence_list.are_valid(sequences) {
    fails WriteError(error) and sequence_list.is_fault_in(sequences, error)
  } else if fails WriteError(error) {
    not options.is_full_range
      and error is :overflow(length)
      and length > 65_535
      and format4.is_least_length(length, glyph_map.from_assignments(assignments))
  }

  claim if succeeds {
    has_layout(result, layout_for(assignments, sequences, options))
  }

  claim if succeeds {
    opentype.sequence_subtable_of(result)
      == write_sequence_subtable(sequences, glyph_map.from_assignments(assignments))
  }

  claim if succeeds { is_smallest(result, glyph_map.from_assignments(assignments)) }
  claim terminates
  claim never panics

  glyphs = glyph_map.from_assignments(assignments)
  sequence_subtable = write_sequence_subtable(sequences, glyphs)
  sixteen_bit: List<u8> = if options.is_full_range { [] } else { format4.write(glyphs) }
  has_format12 = options.is_full_range or needs_full_range(assignments)
  full_range: List<u8> = if has_format12 { format12.write(glyphs) } else { [] }
  mac: List<u8> = if options.has_mac_roman { mac_roman.write(glyphs) } else { [] }
  table = assemble(sixteen_bit, full_range, mac, sequence_subtable)
  proof {
    records_are_tidy(table, layout_of(sixteen_bit, full_range, mac, sequence_subtable))
    sequences_are_found(table, sixteen_bit, full_range, mac, sequence_subtable)
    mac_roman_is_exact(mac, assignments, glyphs)
    table_is_exact(table, sixteen_bit, full_range, mac, sequence_subtable, assignments)
    exact_subtables_agree(table, assignments)
    table_is_sound(table, sixteen_bit, full_range, mac, sequence_subtable)
  }

  table
}

fn needs_full_range(assignments: [Assignment]) -> Bool {
  assignments.any(item => item.character > format4.last_sixteen_bit and item.glyph != missing)
}

// Returns the format 14 subtable, or no bytes if the table doesn't need one.
fn write_sequence_subtable(sequences: [Sequence], glyphs: [u16]) -> List<u8> fails WriteError {
  claim succeeds == sequence_list.are_valid(sequences)
  claim if fails WriteError(error) { sequence_list.is_fault_in(sequences, error) }
  claim if succeeds { format14.is_exact(result, sequences, glyphs) }
  claim if succeeds {
    if sequence_list.have_a_drawing(sequences) {
      soundness.is_sound_format14(result)
    } else {
      result.is_empty()
    }
  }

  drawn = sequence_list.arrange(sequences)
  if drawn.is_empty() { [] } else { format14.write(drawn, glyphs) }
}

// Returns a table that has these subtables in this order. One that has no bytes gets no record.
fn assemble(sixteen_bit: [u8], full_range: [u8], mac: [u8], sequences: [u8]) -> List<u8> {
  proved require are_whole(sixteen_bit, full_range, mac, sequences)

  claim is_made_of(result, sixteen_bit, full_range, mac, sequences)

  // These offsets count from the directory's end, which depends on how many records there are.
  full_range_at = u32(sixteen_bit.size)
  mac_at = full_range_at + u32(full_range.size)
  sequences_at = mac_at + u32(mac.size)
  var records = List<Record>()
  add_record(edit records, directory.unicode_sixteen_bit, sixteen_bit, 0)
  add_record(edit records, directory.unicode_full_range, full_range, full_range_at)
  add_record(edit records, directory.variation_sequences, sequences, sequences_at)
  add_record(edit records, directory.mac_roman, mac, mac_at)
  add_record(edit records, directory.windows_sixteen_bit, sixteen_bit, 0)
  add_record(edit records, directory.windows_full_range, full_range, full_range_at)

  start = u32(directory.size(records.size))
  for edit record in records { record.offset += start }
  directory.write(records) + sixteen_bit + full_range + mac + sequences
}

fn add_record(edit records: List<Record>, encoding: Encoding, subtable: [u8], offset: u32) {
  if not subtable.is_empty() { records.push(Record { encoding, offset }) }
}

// A `cmap` table that has been read. It keeps no pointer into the table's bytes.
pub type CharacterMap {
  // The subtable that software would choose. No other has a wider range.
  main: UnicodeSubtable,
  others: List<UnicodeSubtable>,
  sequence_subtable: format14.SequenceSubtable?,
  skipped: List<Encoding>,
  flaws: List<Flaw>,
}
  claim @main.is_full_range or every other in @others { not other.is_full_range }
  claim subtables.are_in_order(@others)

// Reads every Unicode subtable of a `cmap` table, and its variation sequences.
export fn CharacterMap.read(table: [u8]) -> CharacterMap fails ReadError {
  claim succeeds == soundness.is_sound_table(table)
  claim if succeeds { result.is_reading_of(table) }
  claim if succeeds { result.has_sequences_of(table) }
  claim if succeeds { result.has_preferred_main(table) }
  claim if succeeds { result.has_preferred_names(table) }
  claim if succeeds { result.names_every_subtable(table) }
  claim if succeeds { are_skipped(result.skipped_encodings(), table) }
  claim if succeeds { result.has_flaws_of(table) }
  claim terminates
  claim never panics

  records = directory.read(table)
  var others = subtables.read(table, records)
  if others.is_empty() { refuse(:no_unicode_subtable, 0) }
  sequence_subtable = subtables.read_sequence_subtable(table, records)

  prove every subtable in others { has_preferred_name(table, subtable) } by {
    name_is_preferred(table, records, subtable)
  }

  prove every subtable in others { is_in(table, subtable) }

  // Taking the main subtable out leaves the others as they were.
  spec all = others
  main = others.remove(others.find_where(subtable => subtable.is_full_range) else 0)
  prove all.has(main)
  prove every other in others { all.has(other) }
  prove every other in others { other.encoding.rank() != main.encoding.rank() }
  encodings = records.map(record => record.encoding)
  skipped = encodings.filter(encoding => encoding.is_skipped())
  prove every encoding in skipped { encodings.has(encoding) and encoding.is_skipped() }

  prove every index, encoding in encodings {
    encoding.is_at(table, index) and encoding.is_skipped() == not is_read(table, index)
  }

  prove are_skipped(skipped, table)
  found = flaws.find(table, records, sequence_subtable, main.glyphs)
  map = CharacterMap { main, others, sequence_subtable, skipped, flaws: found }
  proof none_is_left_out(table, records, all, map)
  map
}

// Returns a character's glyph in the main subtable, or 0 if it has none.
export fn CharacterMap.glyph(self, character: u32) -> u16 {
  claim every bytes: List<u8> {
    if @main.is_reading_of(bytes) { result == opentype.glyph(bytes, character) }
  }

  glyph_of(@main.glyphs, character)
}

// Lists the characters that have a drawing in the main subtable, in ascending order.
export fn CharacterMap.assignments(self) -> List<Assignment> {
  claim glyph_map.is_tidy(result) and glyph_map.are_valid(result)
  claim every character: u32 {
    glyph_map.is_right_glyph(result, character, @glyph(character))
  }

  claim terminates

  glyph_map.to_assignments(@main.glyphs)
}

// Returns a variation sequence's glyph. That's 0 if the table lacks it, even if its base has one.
export fn CharacterMap.sequence_glyph(self, base: u32, selector: u32) -> u16 {
  claim every table: List<u8> {
    if @has_sequences_of(table) {
      result == opentype.format14_glyph(
        opentype.sequence_subtable_of(table),
        base,
        selector,
        @glyph(base),
      )
    }
  }

  claim terminates

  subtable = @sequence_subtable else return missing
  subtable.glyph(base, selector, @glyph(base))
}

// Lists the variation sequences that have a drawing, in order of base and then selector.
export fn CharacterMap.sequences(self) -> List<Sequence> {
  claim sequence_list.is_tidy(result) and sequence_list.are_valid(result)
  claim every base: u32 {
    every selector: u32 {
      sequence_list.is_right_glyph(result, base, selector, @sequence_glyph(base, selector))
    }
  }

  claim terminates

  subtable = @sequence_subtable else return []
  subtable.sequences(@main.glyphs)
}

// Lists the encodings that weren't read or compared, such as Mac Roman.
export fn CharacterMap.skipped_encodings(self) -> [Encoding] { @skipped }

// Lists the table's flaws, in order of offset and then of kind. A table is only fit to release if
// it has no flaw and no disagreement.
export fn CharacterMap.flaws(self) -> [Flaw] { @flaws }

// A character that has one glyph in the main subtable and another in some other subtable. Glyph 0
// means that the subtable lacks it.
pub data Disagreement {
  character: u32,
  main_encoding: Encoding,
  main_glyph: u16,
  other_encoding: Encoding,
  other_glyph: u16,
}

// Compares each subtable with the main one, over the characters that both formats can express. The
// list is in order of subtable and then of character, and is empty if all the subtables agree.
export fn CharacterMap.disagreements(self) -> List<Disagreement> {
  claim every item in result {
    any other in @others { item.is_between(@main, other) }
  }

  claim every other in @others { are_all_listed(result, @main, other) }
  claim every index in 1..result.size { result[index - 1].comes_before(result[index]) }
  claim terminates

  var found = List<Disagreement>()
  for done, other in @others {
    invariant if found.last() is some(last) {
      done > 0 and last.other_encoding.rank() <= @others[done - 1].encoding.rank()
    }

    characters = subtables.differences(@main, other)
    for index, character in characters {
      invariant if found.last() is some(last) {
        if index == 0 {
          last.other_encoding.rank() < other.encoding.rank()
        } else {
          last.other_encoding == other.encoding and last.character == characters[index - 1]
        }
      }

      invariant every listed in characters[..index] {
        any item in found { item.character == listed and item.is_between(@main, other) }
      }

      found.push(Disagreement {
        character,
        main_encoding: @main.encoding,
        main_glyph: glyph_of(@main.glyphs, character),
        other_encoding: other.encoding,
        other_glyph: glyph_of(other.glyphs, character),
      })
    }
  }

  found
}
