// The stations, cables and leases that a notice can name, and what each of them rests on.
import json { Json }
import unicode

pub type Name = Text where not it.is_blank(), "can't be blank"

pub data Station is Json { id: Name, aliases: List<Name> = [] }
pub data Cable is Json { id: Name, between: [Name; 2], aliases: List<Name> = [] }
pub data Lease is Json { id: Name, over: Names, aliases: List<Name> = [] }
pub type Names = List<Name> where not it.is_empty(), "can't be empty"

// A mistake in the inventory.
pub data Invalid { reason: Text }

pub type Catalog {
  ids: Map<Text, Text>,             // From the key of each id and alias to the id.
  supports: Map<Text, List<Text>>,  // From a cable to its stations, and from a lease to its cables.
}

pub fn Catalog.new(stations: [Station], cables: [Cable], leases: [Lease]) -> Catalog {
  var catalog = Catalog { ids: Map(), supports: Map() }
  for station in stations { catalog.add(station.id, station.aliases, []) }

  station_ids = Set.of(stations.map(station => Text(station.id)))
  for cable in cables {
    ends = catalog.ids_among(cable.between, station_ids, "station", cable.id)
    if ends[0] == ends[1] {
      fail Invalid { reason: "{cable.id} has the same station at both ends" }
    }

    catalog.add(cable.id, cable.aliases, ends)
  }

  cable_ids = Set.of(cables.map(cable => Text(cable.id)))
  for lease in leases {
    catalog.add(
      lease.id,
      lease.aliases,
      catalog.ids_among(lease.over, cable_ids, "cable", lease.id),
    )
  }

  catalog
}

fn Catalog.add(edit self, id: Str, aliases: [Name], take supports: List<Text>) {
  if @find(id) is not none { fail Invalid { reason: "the name {id} is used twice" } }
  @ids[unicode.name_key(id)] = id
  for alias in aliases {
    if @find(alias) is some(owner) and owner != id {
      fail Invalid { reason: "the name {alias} is used twice" }
    }

    @ids[unicode.name_key(alias)] = id
  }

  @supports[id] = supports
}

fn Catalog.ids_among(self, names: [Name], allowed: Set<Text>, kind: Str, user: Str) -> List<Text> {
  names.map(name => {
    if @find(name) is some(id) and allowed.has(id) { return Text(id) }
    fail Invalid { reason: "{user} names {name}, which isn't a {kind}" }
  })
}

// Returns the id of the equipment with this id or alias, whatever its case and surrounding spaces.
pub fn Catalog.find(self, name: Str) -> Text? { @ids.get(unicode.name_key(name)) }

pub spec fn Catalog.rests_on(self, upper: Text, lower: Text) -> Bool {
  @supports.get(upper) is some(supports) and supports.has(lower)
}

// Returns these ids, and those of everything beneath them. There are only three layers, since a
// lease rests on cables and a cable rests on stations.
pub fn Catalog.expand(self, ids: [Text]) -> Set<Text> {
  claim every id in ids { result.has(id) }
  claim every id in ids {
    every lower: Text {
      if @rests_on(id, lower) { result.has(lower) }
    }
  }

  claim every id in ids {
    every cable: Text {
      every station: Text {
        if @rests_on(id, cable) and @rests_on(cable, station) { result.has(station) }
      }
    }
  }

  claim every id in result {
    ids.has(id) or any upper in result { @rests_on(upper, id) }
  }

  @with_supports(@with_supports(Set.of(ids)))
}

fn Catalog.with_supports(self, ids: Set<Text>) -> Set<Text> {
  claim every id in ids { result.has(id) }
  claim every id in ids {
    every lower: Text {
      if @rests_on(id, lower) { result.has(lower) }
    }
  }

  claim every id in result {
    ids.has(id) or any upper in ids { @rests_on(upper, id) }
  }

  var expanded = copy ids
  for id in ids {
    if @supports.get(id) is some(supports) { expanded.extend(supports) }
  }

  expanded
}
