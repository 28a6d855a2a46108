{
  "shift": {"start": "09:00", "end": "13:00"},
  "clearance": "15m",
  "systems": [
    {
      "name": "toroidal field",
      "recovery": [
        {"up_to": 200, "wait": "8m"},
        {"up_to": 600, "wait": "20m"},
        {"up_to": 900, "wait": "35m"}
      ]
    },
    {
      "name": "neutral beam",
      "recovery": [{"up_to": 150, "wait": "10m"}],
      "limits": [{"window": "1h", "max_load": 250}]
    }
  ],
  "visits": [{"name": "leak check", "start": "10:30", "end": "11:00"}],
  "pulses": [
    {"name": "reference", "length": "8s", "loads": {"toroidal field": 400}},
    {"name": "scan 1", "length": "10s", "loads": {"toroidal field": 550, "neutral beam": 90}},
    {"name": "scan 2", "length": "10s", "loads": {"toroidal field": 550, "neutral beam": 110}},
    {"name": "scan 3", "length": "10s", "loads": {"toroidal field": 550, "neutral beam": 150}},
    {"name": "high field", "length": "12s", "loads": {"toroidal field": 850, "neutral beam": 100}},
    {"name": "long pulse", "length": "30s", "loads": {"toroidal field": 900, "neutral beam": 140}},
    {"name": "repeat", "length": "30s", "loads": {"toroidal field": 900, "neutral beam": 140}}
  ],
  "standby": [
    {"name": "coil check", "length": "3s", "loads": {"toroidal field": 150}},
    {"name": "beam conditioning", "length": "2s", "loads": {"neutral beam": 20}},
    {"name": "calibration", "length": "20s", "loads": {"toroidal field": 800}},
    {"name": "stress test", "length": "5s", "loads": {"toroidal field": 900}}
  ],
  "now": "09:50",
  "fired": [
    {"name": "reference", "start": "09:25", "length": "8s", "loads": {"toroidal field": 400}},
    {"name": "scan 1", "start": "09:44", "length": "4s", "loads": {"toroidal field": 550}, "failed": true}
  ]
}
