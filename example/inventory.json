{
  "stations": [
    {"id": "Little Bay", "aliases": ["CLS-MNI-1"]},
    {"id": "Dickenson Bay", "aliases": ["CLS-ANU-1"]},
    {"id": "Baillif"},
    {"id": "Canefield"},
    {"id": "Portsmouth"}
  ],
  "cables": [
    {"id": "MNI-ANU", "between": ["Little Bay", "Dickenson Bay"]},
    {"id": "MNI-GLP", "between": ["Little Bay", "Baillif"]},
    {"id": "GLP-ANU", "between": ["Baillif", "Dickenson Bay"]},
    {"id": "DMA-GLP", "between": ["Canefield", "Baillif"]},
    {"id": "DMA-ANU", "between": ["Portsmouth", "Dickenson Bay"]}
  ],
  "leases": [
    {"id": "WAVE-17", "over": ["MNI-GLP", "GLP-ANU"]},
    {"id": "WAVE-22", "over": ["DMA-ANU"]}
  ],
  "circuits": [
    {
      "id": "MNI-1", "customer": "Montserrat Hospital", "island": "Montserrat",
      "paths": [{"name": "main", "via": ["MNI-ANU"]}, {"name": "backup", "via": ["WAVE-17"]}]
    },
    {
      "id": "DMA-1", "customer": "Roseau Bank", "island": "Dominica",
      "paths": [{"name": "main", "via": ["DMA-GLP"]}, {"name": "backup", "via": ["WAVE-22"]}]
    },
    {
      "id": "DMA-2", "customer": "Portsmouth College", "island": "Dominica",
      "paths": [{"name": "main", "via": ["WAVE-22"]}]
    }
  ]
}
