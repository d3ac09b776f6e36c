{
  "round": 2,
  "policy": {
    "pupils_per_seat": 2,
    "seats_per_spare": 10,
    "low_power_watts": 30
  },
  "models": {
    "OptiPlex 7010": {
      "kind": "desktop",
      "watts": 90,
      "connectors": [
        "vga",
        "displayport"
      ]
    },
    "ThinkPad T440": {
      "kind": "laptop",
      "watts": 45,
      "connectors": []
    },
    "Chromebook 11": {
      "kind": "laptop",
      "watts": 15,
      "connectors": []
    },
    "Dell E190": {
      "kind": "monitor",
      "watts": 25,
      "connectors": [
        "vga"
      ]
    }
  },
  "donors": {
    "City Library": [],
    "Northbank": [
      {
        "regions": [
          "North"
        ]
      },
      {
        "tags": [
          "public"
        ]
      }
    ]
  },
  "inventory": [
    {
      "donor": "City Library",
      "model": "ThinkPad T440",
      "serials": [
        "T1",
        "T2",
        "T3",
        "T4"
      ]
    }
  ],
  "schools": [
    {
      "name": "Hilltop",
      "region": "North",
      "tags": [
        "public"
      ],
      "pupils": 240,
      "class_size": 8,
      "working_computers": 4,
      "supply": "grid",
      "available_watts": 1425,
      "waiting_credit": 0
    },
    {
      "name": "Lakeside",
      "region": "South",
      "tags": [],
      "pupils": 120,
      "class_size": 6,
      "working_computers": 6,
      "supply": "solar",
      "available_watts": 40,
      "waiting_credit": 0
    },
    {
      "name": "Market Road",
      "region": "South",
      "tags": [],
      "pupils": 300,
      "class_size": 6,
      "working_computers": 2,
      "supply": "grid",
      "available_watts": 150,
      "waiting_credit": 3
    }
  ],
  "delivered": [
    {
      "school": "Hilltop",
      "round": 1,
      "donor": "Northbank",
      "model": "OptiPlex 7010",
      "serials": [
        "D1",
        "D2",
        "D3",
        "D4",
        "D5"
      ]
    },
    {
      "school": "Hilltop",
      "round": 1,
      "donor": "City Library",
      "model": "Dell E190",
      "serials": [
        "M1",
        "M2",
        "M3",
        "M4",
        "M5"
      ]
    },
    {
      "school": "Lakeside",
      "round": 1,
      "donor": "City Library",
      "model": "Chromebook 11",
      "serials": [
        "C1",
        "C2",
        "C3",
        "C4"
      ]
    }
  ]
}
