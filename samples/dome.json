{
  "radius": 7.5,
  "tilt": 20,
  "front": 180,
  "place": { "latitude": 51.48, "longitude": 0 },
  "neck": { "turn": 50, "up": 35, "down": 30 },
  "obstructions": [
    { "name": "star ball", "x": 0, "y": 0, "z": 0,
      "shape": { "type": "sphere", "radius": 0.7 } },
    { "name": "pedestal", "x": 0, "y": 0, "z": -1.4,
      "shape": { "type": "cylinder", "radius": 0.4, "height": 1.6 } },
    { "name": "console", "x": 0, "y": -4.3, "z": 0.1,
      "shape": { "type": "box", "width": 2.2, "depth": 0.8, "height": 1.6 } },
    { "name": "speaker tower", "x": -3.6, "y": 4.4, "z": -1.6,
      "shape": { "type": "box", "width": 0.8, "depth": 0.8, "height": 4 } }
  ]
}
