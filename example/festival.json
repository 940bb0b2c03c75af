{
  "stage": {"width": 1400, "depth": 900, "height": 800},
  "lamps": [
    {
      "name": "Front 1", "at": {"x": 100, "y": -300, "z": 800}, "dimmer": 255,
      "color": {"gel": "#ffe4c0"},
      "beam": {"fixed": {"x": 0, "y": 100, "z": 150}}
    },
    {
      "name": "Mover 1", "at": {"x": -400, "y": 800, "z": 800}, "dimmer": 65535,
      "color": {"wheel": [
        {"value": 0, "color": "white"}, {"value": 16, "color": "red"},
        {"value": 32, "color": "#ff8000"}, {"value": 48, "color": "cyan"}
      ]},
      "beam": {"moving": {"pan": {"degrees": 540, "max": 65535}, "tilt": {"degrees": 270, "max": 65535}}}
    },
    {
      "name": "LED 1", "at": {"x": 450, "y": 800, "z": 800}, "dimmer": 255,
      "color": {"rgb": 255},
      "beam": {"fixed": {"x": 100, "y": 200, "z": 100}}
    },
    {
      "name": "Blinder", "at": {"x": 0, "y": 0, "z": 800}, "dimmer": 1,
      "color": {"gel": "white"},
      "beam": {"fixed": {"x": 0, "y": -1500, "z": 150}}
    }
  ]
}
