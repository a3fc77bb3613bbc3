// The operator's own network, with each circuit expanded into the equipment beneath it.
import json { Json }
import unicode
import ./equipment { Catalog, Invalid, Name, Names }

// A path is usable only while none of its equipment is closed.
pub data Path { name: Text, equipment: Set<Text> }
pub data Circuit { id: Text, customer: Text, paths: List<Path> }

// An island has the paths of all the circuits that serve it.
pub data Island { name: Text, paths: List<Path> }
pub data Inventory { catalog: Catalog, circuits: List<Circuit>, islands: List<Island> }

pub data InventoryFile is Json {
  stations: List<equipment.Station>,
  cables: List<equipment.Cable>,
  leases: List<equipment.Lease> = [],
  circuits: List<ListedCircuit>,
}

pub data ListedCircuit is Json { id: Name, customer: Name, island: Name, paths: ListedPaths }
pub type ListedPaths = List<ListedPath> where not it.is_empty(), "can't be empty"
pub data ListedPath is Json { name: Name, via: Names }

// Says that the path has what it goes via and all that's beneath that, and nothing else.
pub spec fn Path.expands(self, listed: ListedPath, catalog: Catalog) -> Bool {
  @name == listed.name
    and (every name in listed.via { catalog.find(name) is not none })
    and every id: Text {
      @equipment.has(id) == any name in listed.via {
        catalog.find(name) is some(upper) and catalog.depends_on(upper, id)
      }
    }
}

pub spec fn Circuit.expands(self, listed: ListedCircuit, catalog: Catalog) -> Bool {
  @id == listed.id
    and @customer == listed.customer
    and @paths.size == listed.paths.size
    and every at, path in @paths { path.expands(listed.paths[at], catalog) }
}

pub spec fn ListedCircuit.serves(self, island: Island) -> Bool {
  unicode.name_key(@island) == unicode.name_key(island.name)
}

// An island's paths are renamed, so they're told apart by their equipment.
pub spec fn has_route(paths: [Path], route: Path) -> Bool {
  any path in paths { identical(path.equipment, route.equipment) }
}

// Says that the island has the paths of the circuits that serve it, and no others.
pub spec fn Island.gathers(self, listed: [ListedCircuit], circuits: [Circuit]) -> Bool {
  listed.size == circuits.size
    and (any each in listed { each.island == @name })
    and (every at, circuit in circuits {
      if listed[at].serves(self) {
        every path in circuit.paths { has_route(@paths, path) }
      }
    })
    and every path in @paths {
      any at, circuit in circuits { listed[at].serves(self) and has_route(circuit.paths, path) }
    }
}

pub spec fn Island.has_a_circuit(self, circuits: [Circuit]) -> Bool {
  any circuit in circuits {
    every path in circuit.paths { has_route(@paths, path) }
  }
}

pub spec fn Inventory.has_served_islands(self) -> Bool {
  every island in @islands { island.has_a_circuit(@circuits) }
}

pub spec fn Inventory.matches(self, file: InventoryFile) -> Bool {
  @catalog.records_all(file.stations, file.cables, file.leases)
    and @catalog.finds_only(file.stations, file.cables, file.leases)
    and @circuits.size == file.circuits.size
    and (every at, circuit in @circuits { circuit.expands(file.circuits[at], @catalog) })
    and (every island in @islands { island.gathers(file.circuits, @circuits) })
    and (every listed in file.circuits {
      any island in @islands { listed.serves(island) }
    })
    and @islands.all_distinct(island => unicode.name_key(island.name))
}

// The reading is strict, since a misspelled field or name could hide an outage.
pub fn parse(source: [u8]) -> Inventory {
  claim if succeeds {
    json.decode_strict<InventoryFile>(source) returns file and result.matches(file)
  }

  claim if succeeds { result.has_served_islands() }

  file = json.decode_strict<InventoryFile>(source) catch e { fail Invalid { reason: "{e}" } }
  catalog = Catalog(file.stations, file.cables, file.leases)
  if first_repeat(file.circuits.map(listed => listed.id)) is some(id) {
    fail Invalid { reason: "there are two circuits called {id}" }
  }

  circuits = file.circuits.map(listed => expand_circuit(listed, catalog))
  islands = group_by_island(file.circuits, circuits)
  Inventory { catalog, circuits, islands }
}

fn group_by_island(listed: [ListedCircuit], circuits: [Circuit]) -> List<Island> {
  require listed.size == circuits.size

  claim every island in result { island.gathers(listed, circuits) }
  claim every island in result { island.has_a_circuit(circuits) }
  claim every each in listed {
    any island in result { each.serves(island) }
  }

  claim result.all_distinct(island => unicode.name_key(island.name))

  var islands = Map<Text, Island>()
  for at, circuit in circuits {
    invariant every key, island in islands {
      key == unicode.name_key(island.name) and island.gathers(listed[..at], circuits[..at])
    }

    invariant every _, island in islands { island.has_a_circuit(circuits) }
    invariant every each in listed[..at] { islands.has(unicode.name_key(each.island)) }

    name = listed[at].island
    edit island = islands.get_or_insert(unicode.name_key(name), Island { name, paths: [] })
    island.paths.append(island_paths(circuit))
  }

  islands.values()
}

fn island_paths(circuit: Circuit) -> List<Path> {
  claim every path in result { has_route(circuit.paths, path) }
  claim every path in circuit.paths { has_route(result, path) }

  circuit.paths.map(path => Path { ..path, name: "{circuit.id}/{path.name}" })
}

fn expand_circuit(listed: ListedCircuit, catalog: Catalog) -> Circuit {
  claim if succeeds { result.expands(listed, catalog) }

  if first_repeat(listed.paths.map(path => path.name)) is some(name) {
    fail Invalid { reason: "{listed.id} has two paths called {name}" }
  }

  paths = listed.paths.map(path => expand_path(path, listed.id, catalog))
  Circuit { id: listed.id, customer: listed.customer, paths }
}

fn expand_path(listed: ListedPath, circuit: Str, catalog: Catalog) -> Path {
  claim if succeeds { result.expands(listed, catalog) }

  ids = listed.via.map(name => catalog.find(name) else fail Invalid {
    reason: "{circuit} names {name}, which isn't a station, a cable or a lease",
  })

  Path { name: listed.name, equipment: catalog.expand(ids) }
}

fn first_repeat(names: [Name]) -> Text? {
  var seen = Set<Text>()
  for name in names {
    if not seen.add(unicode.name_key(name)) { return name }
  }

  none
}
