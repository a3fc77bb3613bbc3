// The operator's own network, with each circuit expanded into the equipment beneath it.
import json { Json }
import unicode
import ./equipment { Catalog, Invalid, Name, Names }

// A path is usable only while none of its equipment is closed.
pub data Path { name: Text, equipment: Set<Text> }
pub data Circuit { id: Text, customer: Text, paths: List<Path> }

// An island has the paths of all the circuits that serve it.
pub data Island { name: Text, paths: List<Path> }
pub data Inventory { catalog: Catalog, circuits: List<Circuit>, islands: List<Island> }

data InventoryFile is Json {
  stations: List<equipment.Station>,
  cables: List<equipment.Cable>,
  leases: List<equipment.Lease> = [],
  circuits: List<ListedCircuit>,
}

data ListedCircuit is Json { id: Name, customer: Name, island: Name, paths: ListedPaths }
type ListedPaths = List<ListedPath> where not it.is_empty(), "can't be empty"
data ListedPath is Json { name: Name, via: Names }

// The reading is strict, since a misspelled field or name could hide an outage.
pub fn parse(source: [u8]) -> Inventory {
  file = json.decode_strict<InventoryFile>(source) catch e { fail Invalid { reason: "{e}" } }
  catalog = Catalog(file.stations, file.cables, file.leases)
  if first_repeat(file.circuits.map(listed => listed.id)) is some(id) {
    fail Invalid { reason: "there are two circuits called {id}" }
  }

  var circuits = List<Circuit>(), islands = Map<Text, Island>()
  for listed in file.circuits {
    circuit = expand_circuit(listed, catalog)
    key = unicode.name_key(listed.island)
    edit island = islands.get_or_insert(key, Island { name: listed.island, paths: [] })
    island.paths.append(circuit.paths.map(path => Path {
      ..path,
      name: "{circuit.id}/{path.name}",
    }))

    circuits.push(circuit)
  }

  Inventory { catalog, circuits, islands: islands.values() }
}

fn expand_circuit(listed: ListedCircuit, catalog: Catalog) -> Circuit {
  if first_repeat(listed.paths.map(path => path.name)) is some(name) {
    fail Invalid { reason: "{listed.id} has two paths called {name}" }
  }

  paths = listed.paths.map(path => {
    ids = path.via.map(name => catalog.find(name) else fail Invalid {
      reason: "{listed.id} names {name}, which isn't a station, a cable or a lease",
    })

    Path { name: path.name, equipment: catalog.expand(ids) }
  })

  Circuit { id: listed.id, customer: listed.customer, paths }
}

fn first_repeat(names: [Name]) -> Text? {
  var seen = Set<Text>()
  for name in names {
    if not seen.add(unicode.name_key(name)) { return name }
  }

  none
}
