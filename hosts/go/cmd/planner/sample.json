{
  "yardSpaces": 2,
  "until": 4320,
  "offices": [
    {"name": "Kenya customs", "officers": 1, "hours": [{"opens": 0, "closes": 10080}]},
    {"name": "Uganda customs", "officers": 1, "hours": [{"opens": 0, "closes": 10080}]},
    {"name": "Kenya plant health", "officers": 1,
     "hours": [{"opens": 480, "closes": 720}, {"opens": 1920, "closes": 2160}, {"opens": 3360, "closes": 3600}]},
    {"name": "Uganda standards", "officers": 1,
     "hours": [{"opens": 540, "closes": 1020}, {"opens": 1980, "closes": 2460}, {"opens": 3420, "closes": 3900}]}
  ],
  "approvals": [
    {"name": "exit declaration", "office": "Kenya customs", "minutes": 25, "documents": ["invoice", "manifest"]},
    {"name": "plant permit", "office": "Kenya plant health", "minutes": 40, "isInspection": true,
     "validFor": 1680, "renewalMinutes": 20},
    {"name": "aflatoxin test", "office": "Uganda standards", "minutes": 840, "documents": ["sample form"]},
    {"name": "cargo search", "office": "Uganda customs", "minutes": 45, "isInspection": true, "documents": ["manifest"]},
    {"name": "import release", "office": "Uganda customs", "minutes": 20, "reliesOn": ["exit declaration"]}
  ],
  "cargoes": [
    {"name": "maize", "approvals": ["exit declaration", "plant permit", "aflatoxin test", "cargo search", "import release"]},
    {"name": "cement", "approvals": ["exit declaration", "cargo search", "import release"]},
    {"name": "fuel", "approvals": ["exit declaration", "import release"]}
  ],
  "trucks": [
    {"name": "Maize 1", "cargo": "maize", "arrives": 510},
    {"name": "Cement 1", "cargo": "cement", "arrives": 530,
     "lodged": [{"document": "invoice", "at": 840}], "corrections": [{"document": "invoice", "at": 875}]},
    {"name": "Fuel 1", "cargo": "fuel", "arrives": 600,
     "lodged": [{"document": "invoice", "at": 60}, {"document": "manifest", "at": 60}]},
    {"name": "Cement 2", "cargo": "cement", "arrives": 660}
  ]
}
