{
  "stage": {"width": 800, "depth": 500, "height": 400},
  "colors": {"warm": "#ffd9a0", "amber": "#ffa000", "teal": "#00c8b4", "blood": "#ff0010"},
  "spots": {
    "singer": {"x": 0, "y": 100, "z": 150},
    "guitar": {"x": -250, "y": 150, "z": 120},
    "drums": {"x": 0, "y": 380, "z": 100}
  },
  "effects": {"swirl": {"shape": "circle", "pan": 25, "tilt": 15, "period_ms": 4000}},
  "lamps": [
    {"name": "Key", "at": {"x": 0, "y": -150, "z": 400}, "aim": "singer", "color": "warm"},
    {"name": "Spot L", "at": {"x": -250, "y": 450, "z": 400}, "aim": "singer"},
    {"name": "Spot R", "at": {"x": 250, "y": 450, "z": 400}, "aim": "singer"},
    {"name": "Floor", "at": {"x": 0, "y": 480, "z": 20}, "aim": "drums"}
  ],
  "cues": [
    {"number": "1", "name": "Walk on", "fade_ms": 5000, "changes": [
      {"lamps": ["Spot L", "Spot R"], "level": 40, "color": "teal"}
    ]},
    {"number": "2", "name": "Verse", "fade_ms": 2000, "changes": [
      {"lamps": ["Key"], "level": 80}
    ]},
    {"number": "3", "name": "Chorus", "fade_ms": 500, "changes": [
      {"lamps": ["Spot L", "Spot R"], "level": 100, "color": "amber", "effect": "swirl"},
      {"lamps": ["Floor"], "level": 70, "color": "blood"}
    ]},
    {"number": "3.5", "name": "Solo", "fade_ms": 1000, "follow_ms": 16000, "changes": [
      {"lamps": ["Spot L"], "aim": "guitar", "effect": "off"},
      {"lamps": ["Key", "Floor"], "level": 20}
    ]},
    {"number": "4", "name": "End", "delay_ms": 250, "blackout": true, "changes": [
      {"lamps": ["Spot R"], "effect": "off"}
    ]}
  ]
}
