{"belts": [
  {"name": "east", "controller": "plc-1", "length_mm": 8000, "um_per_count": 1000,
   "beams": [{"name": "east-1", "at_mm": 1000, "reader": true}, {"name": "east-2", "at_mm": 6000}],
   "onto": {"belt": "main"}},
  {"name": "west", "controller": "plc-1", "length_mm": 8000, "um_per_count": 1000,
   "beams": [{"name": "west-1", "at_mm": 1000, "reader": true}, {"name": "west-2", "at_mm": 6000}],
   "onto": {"belt": "main", "at_mm": 2000}},
  {"name": "main", "controller": "plc-2", "length_mm": 16000, "um_per_count": 1000,
   "beams": [{"name": "main-1", "at_mm": 4000}, {"name": "main-2", "at_mm": 10000},
             {"name": "main-3", "at_mm": 14000}],
   "diverters": [{"name": "pusher", "at_mm": 12000, "onto": {"belt": "spur"}}]},
  {"name": "spur", "controller": "plc-2", "length_mm": 4000, "um_per_count": 1000,
   "beams": [{"name": "spur-1", "at_mm": 2000}]}
]}
