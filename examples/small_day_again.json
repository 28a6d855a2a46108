{
  "now": "09:16",
  "fired": [{"name": "reference", "start": "09:15", "length": "8s", "loads": {"coil": 400}}],
  "shift": {"start": "09:00", "end": "09:30"},
  "clearance": "15m",
  "systems": [{"name": "coil", "recovery": [{"up_to": 600, "wait": "20m"}]}],
  "pulses": [
    {"name": "reference", "length": "8s", "loads": {"coil": 400}},
    {"name": "scan", "length": "10s", "loads": {"coil": 550}}
  ],
  "standby": [{"name": "gas check", "length": "2s", "loads": {}}]
}
