{
  "pins": [{"part": "Floor", "on": ["LED 1"]}],
  "barred": ["Blinder"],
  "least": [{"part": "Key", "level": 30}]
}
