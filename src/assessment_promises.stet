// The harms that must never happen, stated from the inventory's file and the partner's notices.
part of assessment

// These three read the file's own lists, and not the catalog that's built from them.
spec fn names_station(names: [Name], station: Station) -> Bool {
  any name in names { goes_by(name, station.id, station.aliases) }
}

spec fn names_cable_to(names: [Name], station: Station, file: InventoryFile) -> Bool {
  any name in names {
    any cable in file.cables {
      goes_by(name, cable.id, cable.aliases) and names_station(cable.between, station)
    }
  }
}

spec fn lands_at(via: [Name], station: Station, file: InventoryFile) -> Bool {
  names_station(via, station) or names_cable_to(via, station, file) or any name in via {
    any lease in file.leases {
      goes_by(name, lease.id, lease.aliases) and names_cable_to(lease.over, station, file)
    }
  }
}

// A customer whose paths all land at one station is told of its closure, even if the station is
// hidden beneath a lease and the partner has another name for it.
pub proof fn closed_station_is_reported(
  file: InventoryFile,
  network: Inventory,
  received: Feed,
  from: Moment,
  circuit: Size,
  station: Station,
  notice: Notice,
  moment: Moment,
) {
  require network.matches(file), circuit < file.circuits.size, file.stations.has(station)
  require every path in file.circuits[circuit].paths { lands_at(path.via, station, file) }
  require is_latest(notice, received.history), from <= moment
  require notice.window is some(window) and window.covers(moment)
  require any name in notice.equipment { goes_by(name, station.id, station.aliases) }

  // Looking up a name only fails to return if memory runs out.
  require every name in notice.equipment { network.catalog.find(name) returns _ }

  claim are_down(network.circuits[circuit].paths, received.history, network.catalog, moment)
  claim if assess(network, received, from) returns assessed { assessed.outcome is :outage }

  prove every at, path in network.circuits[circuit].paths { path.equipment.has(station.id) } by {
    path_has_station(file, network.catalog, file.circuits[circuit].paths[at], path, station)
  }
}

proof fn path_has_station(
  file: InventoryFile,
  catalog: Catalog,
  listed: ListedPath,
  path: Path,
  station: Station,
) {
  require catalog.records_all(file.stations, file.cables, file.leases), file.stations.has(station)
  require path.expands(listed, catalog), lands_at(listed.via, station, file)

  claim path.equipment.has(station.id)
}

// A name that the file doesn't list always reaches a person, whatever else the notice says.
pub proof fn unlisted_equipment_is_reported(
  file: InventoryFile,
  network: Inventory,
  received: Feed,
  from: Moment,
  notice: Notice,
  name: Text,
) {
  require network.matches(file), is_latest(notice, received.history), notice.equipment.has(name)
  require every station in file.stations { not goes_by(name, station.id, station.aliases) }
  require every cable in file.cables { not goes_by(name, cable.id, cable.aliases) }
  require every lease in file.leases { not goes_by(name, lease.id, lease.aliases) }

  claim if assess(network, received, from) returns assessed {
    assessed.outcome is not :no_outage and assessed.report.raises(notice.id, notice.revision)
  }

  prove work.has_concern(notice, :unknown_equipment(name), received.history, network.catalog)
}
