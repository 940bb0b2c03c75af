{
  "stage": {"width": 1400, "depth": 900, "height": 800},
  "lamps": [
    {
      "name": "Front 1", "at": {"x": 0, "y": -270, "z": 800}, "dimmer": 255,
      "color": {"rgb": 255},
      "beam": {"fixed": {"x": 0, "y": 100, "z": 150}}
    },
    {
      "name": "Front 2", "at": {"x": 420, "y": -270, "z": 800}, "dimmer": 255,
      "color": {"rgb": 255},
      "beam": {"fixed": {"x": 0, "y": 100, "z": 150}}
    },
    {
      "name": "Mover 1", "at": {"x": -440, "y": 810, "z": 800}, "dimmer": 255,
      "color": {"rgb": 255},
      "beam": {"moving": {"pan": {"degrees": 540, "max": 65535}, "tilt": {"degrees": 270, "max": 65535}}}
    },
    {
      "name": "Mover 2", "at": {"x": 440, "y": 810, "z": 800}, "dimmer": 255,
      "color": {"rgb": 255},
      "beam": {"moving": {"pan": {"degrees": 540, "max": 65535}, "tilt": {"degrees": 120, "max": 65535}}}
    },
    {
      "name": "Deck", "at": {"x": 0, "y": 860, "z": 40}, "dimmer": 255,
      "color": {"rgb": 255},
      "beam": {"fixed": {"x": 0, "y": 380, "z": 400}}
    },
    {
      "name": "Blinder", "at": {"x": 0, "y": 0, "z": 800}, "dimmer": 1,
      "color": {"gel": "white"},
      "beam": {"fixed": {"x": 0, "y": -1500, "z": 150}}
    }
  ]
}
