// A clips.csv that's been read back, so that one clip's line can change and the others keep their
// bytes.
import csv
import ./lines { Mistake }
import ./tables

// `line` includes its ending.
pub data Entry { name: Text, line: List<u8> }

pub type Listing { pub readonly header: List<u8>, pub readonly entries: List<Entry> }
  // No clip is listed twice.
  claim every later in 0..@entries.size {
    every earlier in 0..later { @entries[earlier].name != @entries[later].name }
  }

// Whether it has just the lines that `earlier` has, in their order, apart from this clip's.
pub spec fn Listing.keeps_others(self, earlier: Listing, name: Str) -> Bool {
  @header == earlier.header
    and @entries.filter(listed => listed.name != name)
      == earlier.entries.filter(listed => listed.name != name)
}

// A clip's name has no line break, so each line is a whole row.
pub fn parse(text: Str) -> Listing {
  written = text.trim_suffix("\n").split('\n').list()
  if cells_of(written[0]) != cells_of(tables.clips_header) {
    fail Mistake { line_number: 1, message: "expected {tables.clips_header.trim()}" }
  }

  var entries = List<Entry>(), names = Set<Text>()
  for index, line in written[1..] {
    line_number = index + 2
    [name, _, _, _] = cells_of(line) else fail Mistake {
      line_number,
      message: "expected a clip's name, last tick, error and strain",
    }

    if names.has(name) {
      fail Mistake { line_number, message: "\"{name}\" is already listed" }
    }

    names.add(name)
    entries.push(Entry { name, line: concat([line, "\n"]) })
  }

  Listing { header: concat([written[0], "\n"]), entries }
}

// A line that isn't CSV has no cells.
fn cells_of(line: Str) -> List<Text> {
  rows = csv.rows(line.trim_suffix("\r"), ',') catch csv.ParseError(_) { return [] }
  rows.first() else []
}

// Replaces the clip's line where it stands, or adds it at the end.
pub fn Listing.put(edit self, take entry: Entry) {
  claim @keeps_others(old self, old entry.name) and @entries.has(old entry)
  claim every index, listed in old @entries { @entries.get(index)?.name == listed.name }

  match @entries.find_where(listed => listed.name == entry.name) {
    some(index) => @entries[index] = entry
    none => @entries.push(entry)
  }
}

pub fn Listing.remove(edit self, name: Str) {
  claim @keeps_others(old self, name) and every listed in @entries { listed.name != name }

  @entries.retain(listed => listed.name != name)
}

pub fn Listing.bytes(self) -> List<u8> { @header + @entries.flat_map(entry => entry.line) }
