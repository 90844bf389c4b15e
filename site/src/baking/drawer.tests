// Each seed gives other holes, and another turn.
fn sample(name: Str, seed: Int) -> NamedSheet {
  NamedSheet {
    name,
    paper: Sheet(at => i32((at.x * seed + at.y).floor_mod(65) - 32)),
    turn: seed * 20,
  }
}

fn keep(edit entries: Map<Text, Entry>, id: Str, sheet: NamedSheet) -> Bool {
  entries[id] = entry_for(sheet, contents(entries)) else return false
  true
}

fn names(entries: Map<Text, Entry>) -> List<Text> { contents(entries).map(kept => kept.sheet.name) }

test "the drawer holds eight, newest first, and a ninth pushes nothing out" {
  var entries = Map<Text, Entry>()
  sheets = List.filled_by(8, number => sample("N{number}", number))
  for number, sheet in sheets { expect keep(edit entries, "{number * 5 % 8}", sheet) }
  expect not keep(edit entries, "ninth", sample("N8", 8))
  is_unchanged = contents(entries).map(kept => kept.sheet) == sheets.reversed()
  expect is_unchanged

  _ = entries.swap_remove("5")
  expect keep(edit entries, "ninth", sample("N8", 8))
  expect names(entries) == ["N8", "N7", "N6", "N5", "N4", "N3", "N2", "N0"]
}

test "sheets of the same name are told apart" {
  var entries = Map<Text, Entry>()
  for id, name in ["ANA", "ANA", "ANA (2)", "ANA 2"] {
    expect keep(edit entries, "{id}", sample(name, 1))
  }

  expect names(entries) == ["ANA 2", "ANA (3)", "ANA (2)", "ANA"]
}

test "a damaged entry is skipped, and takes no room" {
  var entries = Map<Text, Entry>()
  for id in 0..8 { expect keep(edit entries, "{id}", sample("N{id}", id)) }
  good = copy entries["3"]
  short = good.holes[4..]
  entries["3"] = each(
    Entry { ..good, holes: "AAAA{short}" },
    Entry { ..good, holes: "" },
    Entry { ..good, name: "N" },
    Entry { ..good, turn: 0 },
    Entry { ..good, turn: -good.turn },
    Entry { ..good, serial: Int.max_value() },
    Entry { ..good, holes: short, checksum: checksum_of(good.serial, good.name, short, good.turn) },
    Entry { ..good, holes: "?", checksum: checksum_of(good.serial, good.name, "?", good.turn) },
  )

  expect keep(edit entries, "8", sample("N8", 8))
  expect names(entries) == ["N8", "N7", "N6", "N5", "N4", "N2", "N1", "N0"]
}

test "an entry that was stored before sheets could be turned still opens, unturned" {
  holes = codec.base64(List.filled(305 * 305, u8(129)))
  stored = `{"serial": 3, "name": "ANA", "checksum": 1749241993, "holes": "` + holes + `"}`
  [kept] = contents(Map.of([stored], text => ("old", json.decode<Entry>(text)))) else panic("lost")
  is_whole = kept.sheet == NamedSheet { name: "ANA", paper: Sheet(_ => 1), turn: 0 }
  expect is_whole
}
