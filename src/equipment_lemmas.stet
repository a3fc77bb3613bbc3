// Why adding to a catalog leaves what it has already recorded alone.
part of equipment

// Says that the only changes are this id's new names, and what it rests on.
spec fn Catalog.only_adds(self, earlier: Catalog, id: Text, aliases: [Name]) -> Bool {
  (every name: Text {
    @find(name) == earlier.find(name)
      or (earlier.find(name) is none and @find(name) == id and goes_by(name, id, aliases))
  })
    and every upper: Text {
      upper == id or @supports.get(upper) == earlier.supports.get(upper)
    }
}

proof fn keeps_records(
  earlier: Catalog,
  later: Catalog,
  id: Text,
  aliases: [Name],
  stations: [Station],
  cables: [Cable],
  leases: [Lease],
) {
  require earlier.find(id) is none, later.only_adds(earlier, id, aliases)
  require earlier.records_all(stations, cables, leases),
    earlier.has_layers(stations, cables, leases)

  claim later.records_all(stations, cables, leases) and later.has_layers(stations, cables, leases)
}
