{
  "models": {
    "OptiPlex 7010": {"kind": "desktop", "watts": 90, "connectors": ["vga", "displayport"]},
    "ThinkPad T440": {"kind": "laptop", "watts": 45},
    "Chromebook 11": {"kind": "laptop", "watts": 15},
    "Dell E190": {"kind": "monitor", "watts": 25, "connectors": ["vga"]}
  },
  "donors": {
    "City Library": [],
    "Northbank": [{"regions": ["North"]}, {"tags": ["public"]}]
  },
  "inventory": [
    {"donor": "Northbank", "model": "OptiPlex 7010", "serials": ["D1", "D2", "D3", "D4", "D5"]},
    {"donor": "City Library", "model": "Dell E190", "serials": ["M1", "M2", "M3", "M4", "M5"]},
    {"donor": "City Library", "model": "Chromebook 11", "serials": ["C1", "C2", "C3", "C4"]},
    {"donor": "City Library", "model": "ThinkPad T440", "serials": ["T1", "T2", "T3", "T4"]}
  ],
  "schools": [
    {"name": "Hilltop", "region": "North", "tags": ["public"], "pupils": 240, "class_size": 8,
     "working_computers": 0, "supply": "grid", "available_watts": 2000},
    {"name": "Lakeside", "region": "South", "pupils": 120, "class_size": 6,
     "working_computers": 3, "supply": "solar", "available_watts": 100},
    {"name": "Market Road", "region": "South", "pupils": 300, "class_size": 6,
     "working_computers": 2, "supply": "grid", "available_watts": 150, "waiting_credit": 2}
  ]
}
