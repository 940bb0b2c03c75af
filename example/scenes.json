[
  {"cue":{"number":"1","name":"Walk on","delay_ms":0,"fade_ms":5000,"blackout":false},"lamps":[
    {"lamp":"Front 1","dimmer":0,"color":"gel"},
    {"lamp":"Mover 1","dimmer":20560,"color":{"wheel":48},"head":{"pan":29158,"tilt":45176,"effect":null}},
    {"lamp":"LED 1","dimmer":80,"color":{"rgb":{"red":0,"green":255,"blue":230}}},
    {"lamp":"Blinder","dimmer":0,"color":"gel"}
  ]},
  {"cue":{"number":"2","name":"Verse","delay_ms":0,"fade_ms":2000,"blackout":false},"lamps":[
    {"lamp":"Front 1","dimmer":204,"color":"gel"},
    {"lamp":"Mover 1","dimmer":20560,"color":{"wheel":48},"head":{"pan":29158,"tilt":45176,"effect":null}},
    {"lamp":"LED 1","dimmer":80,"color":{"rgb":{"red":0,"green":255,"blue":230}}},
    {"lamp":"Blinder","dimmer":0,"color":"gel"}
  ]},
  {"cue":{"number":"3","name":"Chorus","delay_ms":0,"fade_ms":500,"blackout":false},"lamps":[
    {"lamp":"Front 1","dimmer":204,"color":"gel"},
    {"lamp":"Mover 1","dimmer":65535,"color":{"wheel":32},"head":{"pan":29158,"tilt":45176,"effect":{"shape":"circle","pan_swing":3035,"tilt_swing":3641,"period_ms":4000}}},
    {"lamp":"LED 1","dimmer":255,"color":{"rgb":{"red":255,"green":160,"blue":0}}},
    {"lamp":"Blinder","dimmer":0,"color":"gel"}
  ]},
  {"cue":{"number":"3.5","name":"Solo","delay_ms":0,"fade_ms":1000,"follow_ms":16000,"blackout":false},"lamps":[
    {"lamp":"Front 1","dimmer":51,"color":"gel"},
    {"lamp":"Mover 1","dimmer":65535,"color":{"wheel":32},"head":{"pan":31190,"tilt":43557,"effect":null}},
    {"lamp":"LED 1","dimmer":255,"color":{"rgb":{"red":255,"green":160,"blue":0}}},
    {"lamp":"Blinder","dimmer":0,"color":"gel"}
  ]},
  {"cue":{"number":"4","name":"End","delay_ms":250,"fade_ms":0,"blackout":true},"lamps":[
    {"lamp":"Front 1","dimmer":0,"color":"gel"},
    {"lamp":"Mover 1","dimmer":0,"color":{"wheel":32},"head":{"pan":31190,"tilt":43557,"effect":null}},
    {"lamp":"LED 1","dimmer":0,"color":{"rgb":{"red":255,"green":160,"blue":0}}},
    {"lamp":"Blinder","dimmer":0,"color":"gel"}
  ]}
]
