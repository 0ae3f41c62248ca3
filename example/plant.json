{
  "staging": {
    "start_above_percent": 90,
    "start_delay_seconds": 120,
    "stop_below_percent": 70,
    "stop_delay_seconds": 300,
    "max_reading_age_seconds": 100
  },
  "timeouts": {
    "retry_seconds": 10,
    "answer_seconds": 60,
    "flow_seconds": 30,
    "run_down_seconds": 240
  },
  "units": [
    { "name": "A", "capacity_kw": 1000, "min_run_seconds": 900, "min_rest_seconds": 600 },
    { "name": "B", "capacity_kw": 1000, "min_run_seconds": 900, "min_rest_seconds": 600 },
    { "name": "C", "capacity_kw": 500, "priority": 1, "min_run_seconds": 900, "min_rest_seconds": 600 }
  ]
}
