// The stencils that the visitor has kept, and the form in which the browser stores them.
import codec
import crc
import json { Json }
import ../rules/turning { Turn }
import ./sheet { NamedSheet, Sheet }

pub const capacity = 8

// A later one has a higher `serial`. `holes` is the sheet's bytes in base64.
pub data Entry { serial: Int, name: Text, holes: Text, turn: Turn = 0, checksum: u32 }
Entry is Json

pub data Kept { key id: Text, serial: Int, sheet: NamedSheet }

// The entries that aren't damaged, newest first.
pub fn contents(entries: Map<Text, Entry>) -> List<Kept> {
  var found = List<Kept>()
  for id, entry in entries {
    paper = entry.paper() else continue
    sheet = NamedSheet { name: entry.name, paper, turn: entry.turn }
    found.push(Kept { id, serial: entry.serial, sheet })
  }

  found.sort_by(kept => -kept.serial)
  found
}

// What to store for one more sheet, if there's room.
pub fn entry_for(sheet: NamedSheet, drawer: [Kept]) -> Entry? {
  claim (result is none) == (drawer.size >= 8)

  // It's read back with just the holes and the turn that it was given.
  claim if result is some(entry) {
    entry.paper() is some(paper) and paper.bytes == sheet.paper.bytes and entry.turn == sheet.turn
  }

  if drawer.size >= capacity { return none }
  serial = (drawer.map(kept => kept.serial).max() else 0) + 1
  (name, holes) = (free_name(sheet.name, drawer), codec.base64(sheet.paper.bytes))
  Entry {
    serial,
    name,
    holes,
    turn: sheet.turn,
    checksum: checksum_of(serial, name, holes, sheet.turn),
  }
}

// It's none if the entry has been damaged.
fn Entry.paper(self) -> Sheet? {
  if @checksum != checksum_of(@serial, @name, @holes, @turn) { return none }
  Sheet.from_bytes(try codec.from_base64(@holes))
}

// A turn of 0 adds nothing, so an entry from before sheets could be turned still has the right sum.
fn checksum_of(serial: Int, name: Str, holes: Str, turn: Turn) -> u32 {
  unturned = crc.crc32(0, "{serial} {name} {holes}")
  if turn == 0 { unturned } else { crc.crc32(unturned, " {turn}") }
}

// A second ANA is called "ANA (2)". No message has a parenthesis of its own.
fn free_name(wanted: Str, drawer: [Kept]) -> Text {
  (plain, _) = wanted.cut_text(" (")
  var name: Text = plain, number = 1
  while drawer.any(kept => kept.sheet.name == name) {
    number += 1
    name = "{plain} ({number})"
  }

  name
}
