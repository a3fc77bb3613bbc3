import ./helpers { example_inventory }

test "a lease is expanded into its cables and their stations" {
  backup = parse(example_inventory).circuits[0].paths[1]
  expect backup.equipment.keys().sorted()
    == ["Baillif", "Dickenson Bay", "GLP-ANU", "Little Bay", "MNI-GLP", "WAVE-17"]
}

test "a cable is expanded into its stations" {
  main = parse(example_inventory).circuits[0].paths[0]
  expect main.equipment.keys().sorted() == ["Dickenson Bay", "Little Bay", "MNI-ANU"]
}

test "equipment is found by its id or an alias, in any case" {
  catalog = parse(example_inventory).catalog
  expect catalog.find(each("Little Bay", " little BAY ", "CLS-MNI-1", "cls-mni-1")) == "Little Bay"
  expect catalog.find("Little") is none and catalog.find("MNI-1") is none
}

test "a name matches however its accents were typed, but not without them" {
  catalog = parse(example_inventory.replace("Baillif", "Sainte-Th\u{e9}r\u{e8}se")).catalog
  expect catalog.find("\u{a0}SAINTE-THE\u{301}RE\u{300}SE") == "Sainte-Th\u{e9}r\u{e8}se"
  expect catalog.find("Sainte-Therese") is none and catalog.find("") is none
}

test "a path may go by an alias" {
  edited = example_inventory
    .replace(`{"id": "WAVE-17",`, `{"id": "WAVE-17", "aliases": ["SVC-9"],`)
    .replace(`["WAVE-17"]`, `["svc-9"]`)
  expect parse(edited).circuits == parse(example_inventory).circuits
}

test "an island has the paths of all its circuits, however they spell it" {
  edited =
    example_inventory.replace(`College", "island": "Dominica"`, `College", "island": "DOMINICA"`)
  islands = parse(edited).islands
  expect islands.map(island => island.name) == ["Montserrat", "Dominica"]
  expect islands[1].paths.map(path => path.name) == ["DMA-1/main", "DMA-1/backup", "DMA-2/main"]
}

test "an island has only its own circuits, even if another's is listed between them" {
  edited =
    example_inventory.replace(`College", "island": "Dominica"`, `College", "island": "Montserrat"`)
  expect parse(edited).islands.map(island => island.paths.map(path => path.name))
    == [["MNI-1/main", "MNI-1/backup", "DMA-2/main"], ["DMA-1/main", "DMA-1/backup"]]
}

table Mistake      | right: Str                               | wrong: Str        | message: Str {
  unknown_via      | `["WAVE-17"]`                            | `["WAVE-71"]`     | "MNI-1 names WAVE-71, which isn't a station, a"
  empty_via        | `["WAVE-17"]`                            | `[]`              | "can't be empty"
  unknown_end      | `["Canefield",`                          | `["Roseau",`      | "DMA-GLP names Roseau, which isn't a station"
  cable_as_end     | `["Canefield",`                          | `["MNI-ANU",`     | "DMA-GLP names MNI-ANU, which isn't a station"
  same_ends        | `["Canefield",`                          | `["baillif",`     | "DMA-GLP has the same station at both ends"
  one_end          | `["Canefield",`                          | `[`               | "cables[3].between"
  lease_on_lease   | `["DMA-ANU"]`                            | `["WAVE-17"]`     | "WAVE-22 names WAVE-17, which isn't a cable"
  repeated_id      | `"id": "WAVE-22"`                        | `"id": "dma-anu"` | "the name dma-anu is used twice"
  repeated_alias   | `CLS-ANU-1`                              | `CLS-MNI-1`       | "the name CLS-MNI-1 is used twice"
  alias_of_an_id   | `CLS-ANU-1`                              | `little bay`      | "the name little bay is used twice"
  id_of_an_alias   | `CLS-ANU-1`                              | `wave-22`         | "the name WAVE-22 is used twice"
  leased_station   | `["DMA-ANU"]`                            | `["Baillif"]`     | "WAVE-22 names Baillif, which isn't a cable"
  repeated_circuit | `DMA-2`                                  | `DMA-1`           | "there are two circuits called DMA-1"
  repeated_path    | `backup`                                 | `main`            | "MNI-1 has two paths called main"
  no_paths         | `[{"name": "main", "via": ["WAVE-22"]}]` | `[]`              | "can't be empty"
  blank_island     | `"Montserrat"`                           | `" "`             | "can't be blank"
  misspelled_field | `"aliases"`                              | `"alias"`         | "alias"
}

test "a mistake in the inventory is refused" {
  mistake = each(Mistake.all)
  _ = parse(example_inventory.replace(mistake.right, mistake.wrong)) catch e {
    expect e.reason.contains(mistake.message)
    return
  }

  expect false
}
