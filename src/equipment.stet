// The stations, cables and leases that a notice can name, and what each of them rests on.
part equipment_lemmas

import json { Json }
import unicode

pub type Name = Text where not it.is_blank(), "can't be blank"

pub data Station is Json { id: Name, aliases: List<Name> = [] }
pub data Cable is Json { id: Name, between: [Name; 2], aliases: List<Name> = [] }
pub data Lease is Json { id: Name, over: Names, aliases: List<Name> = [] }
pub type Names = List<Name> where not it.is_empty(), "can't be empty"

// A mistake in the inventory.
pub data Invalid { reason: Text }

pub type Catalog {
  ids: Map<Text, Text>,             // From the key of each id and alias to the id.
  supports: Map<Text, List<Text>>,  // From a cable to its stations, and from a lease to its cables.
}

// Says that this id is found by each of its names, and rests on just the equipment in `beneath`.
pub spec fn Catalog.records(self, id: Text, aliases: [Name], beneath: [Name]) -> Bool {
  @find(id) == id
    and (every alias in aliases { @find(alias) == id })
    and (every name in beneath { @find(name) is some(lower) and @rests_on(id, lower) })
    and every lower: Text {
      if @rests_on(id, lower) { @is_among(lower, beneath) }
    }
}

pub spec fn Catalog.is_among(self, id: Text, names: [Name]) -> Bool {
  any name in names { @find(name) == id }
}

pub spec fn Catalog.records_all(
  self,
  stations: [Station],
  cables: [Cable],
  leases: [Lease],
) -> Bool {
  (every station in stations { @records(station.id, station.aliases, []) })
    and (every cable in cables { @records(cable.id, cable.aliases, cable.between) })
    and every lease in leases { @records(lease.id, lease.aliases, lease.over) }
}

pub spec fn goes_by(name: Text, id: Text, aliases: [Name]) -> Bool {
  unicode.name_key(name) == unicode.name_key(id)
    or any alias in aliases { unicode.name_key(name) == unicode.name_key(alias) }
}

// Says that a name is unknown unless it's the id or an alias of something that's listed.
pub spec fn Catalog.finds_only(
  self,
  stations: [Station],
  cables: [Cable],
  leases: [Lease],
) -> Bool {
  every name: Text {
    if @find(name) is some(id) {
      (any station in stations { station.id == id and goes_by(name, id, station.aliases) })
        or (any cable in cables { cable.id == id and goes_by(name, id, cable.aliases) })
        or any lease in leases { lease.id == id and goes_by(name, id, lease.aliases) }
    }
  }
}

// Says that cables rest only on stations, and leases only on cables.
pub spec fn Catalog.has_layers(
  self,
  stations: [Station],
  cables: [Cable],
  leases: [Lease],
) -> Bool {
  (every cable in cables {
    every name in cable.between {
      any station in stations { @find(name) == station.id }
    }
  })
    and every lease in leases {
      every name in lease.over {
        any cable in cables { @find(name) == cable.id }
      }
    }
}

pub fn Catalog.new(stations: [Station], cables: [Cable], leases: [Lease]) -> Catalog {
  claim if succeeds { result.records_all(stations, cables, leases) }
  claim if succeeds { result.finds_only(stations, cables, leases) }
  claim if succeeds { result.has_layers(stations, cables, leases) }

  var catalog = Catalog { ids: Map(), supports: Map() }
  for at, station in stations {
    invariant catalog.records_all(stations[..at], [], [])
    invariant catalog.finds_only(stations[..at], [], [])

    catalog.add(station.id, station.aliases, [])
  }

  station_ids = Set.of(stations.map(station => Text(station.id)))
  for at, cable in cables {
    invariant catalog.records_all(stations, cables[..at], [])
    invariant catalog.finds_only(stations, cables[..at], [])
    invariant catalog.has_layers(stations, cables[..at], [])

    ends = catalog.ids_among(cable.between, station_ids, "station", cable.id)
    if ends[0] == ends[1] {
      fail Invalid { reason: "{cable.id} has the same station at both ends" }
    }

    spec earlier = catalog
    catalog.add(cable.id, cable.aliases, ends)
    proof keeps_records(earlier, catalog, cable.id, cable.aliases, stations, cables[..at], [])
    prove catalog.records(cable.id, cable.aliases, cable.between)
  }

  cable_ids = Set.of(cables.map(cable => Text(cable.id)))
  for at, lease in leases {
    invariant catalog.records_all(stations, cables, leases[..at])
    invariant catalog.finds_only(stations, cables, leases[..at])
    invariant catalog.has_layers(stations, cables, leases[..at])

    over = catalog.ids_among(lease.over, cable_ids, "cable", lease.id)
    prove every id in over {
      any cable in cables { cable.id == id }
    }

    spec earlier = catalog
    catalog.add(lease.id, lease.aliases, over)
    proof keeps_records(earlier, catalog, lease.id, lease.aliases, stations, cables, leases[..at])
    prove catalog.records(lease.id, lease.aliases, lease.over)
    prove every name in lease.over {
      any cable in cables { catalog.find(name) == cable.id }
    }
  }

  catalog
}

fn Catalog.add(edit self, id: Str, aliases: [Name], take supports: List<Text>) {
  claim if succeeds { (old self).find(id) is none and @find(id) == id }
  claim if succeeds {
    every alias in aliases { @find(alias) == id }
  }

  claim if succeeds { @only_adds(old self, id, aliases) }
  claim if succeeds {
    every lower: Text { @rests_on(id, lower) == (old supports).has(lower) }
  }

  if @find(id) is not none { fail Invalid { reason: "the name {id} is used twice" } }
  @ids[unicode.name_key(id)] = id
  for at, alias in aliases {
    invariant @find(id) == id and every earlier in aliases[..at] { @find(earlier) == id }
    invariant @only_adds(old self, id, aliases)

    if @find(alias) is some(owner) and owner != id {
      fail Invalid { reason: "the name {alias} is used twice" }
    }

    @ids[unicode.name_key(alias)] = id
  }

  @supports[id] = supports
}

fn Catalog.ids_among(self, names: [Name], allowed: Set<Text>, kind: Str, user: Str) -> List<Text> {
  claim if succeeds {
    every name in names { @find(name) is some(id) and result.has(id) }
  }

  claim if succeeds {
    every id in result { allowed.has(id) and @is_among(id, names) }
  }

  names.map(name => {
    if @find(name) is some(id) and allowed.has(id) { return Text(id) }
    fail Invalid { reason: "{user} names {name}, which isn't a {kind}" }
  })
}

// Returns the id of the equipment with this id or alias, whatever its case and surrounding spaces.
pub fn Catalog.find(self, name: Str) -> Text? { @ids.get(unicode.name_key(name)) }

pub spec fn Catalog.rests_on(self, upper: Text, lower: Text) -> Bool {
  @supports.get(upper) is some(supports) and supports.has(lower)
}

pub spec fn Catalog.depends_on(self, upper: Text, lower: Text) -> Bool {
  upper == lower
    or @rests_on(upper, lower)
    or any middle: Text { @rests_on(upper, middle) and @rests_on(middle, lower) }
}

// Returns these ids, and those of everything beneath them. There are only three layers, since a
// lease rests on cables and a cable rests on stations.
pub fn Catalog.expand(self, ids: [Text]) -> Set<Text> {
  claim every id in ids { result.has(id) }
  claim every id in ids {
    every lower: Text {
      if @rests_on(id, lower) { result.has(lower) }
    }
  }

  claim every id in ids {
    every cable: Text {
      every station: Text {
        if @rests_on(id, cable) and @rests_on(cable, station) { result.has(station) }
      }
    }
  }

  claim every id in result {
    ids.has(id) or any upper in result { @rests_on(upper, id) }
  }

  claim every id: Text {
    result.has(id) == any upper in ids { @depends_on(upper, id) }
  }

  @with_supports(@with_supports(Set.of(ids)))
}

fn Catalog.with_supports(self, ids: Set<Text>) -> Set<Text> {
  claim every id in ids { result.has(id) }
  claim every id in ids {
    every lower: Text {
      if @rests_on(id, lower) { result.has(lower) }
    }
  }

  claim every id in result {
    ids.has(id) or any upper in ids { @rests_on(upper, id) }
  }

  var expanded = copy ids
  for id in ids {
    if @supports.get(id) is some(supports) { expanded.extend(supports) }
  }

  expanded
}
