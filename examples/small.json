{
  "dusk": "2027-01-07T19:00:00Z",
  "dawn": "2027-01-07T20:00:00Z",
  "targets": [
    {"name": "M31", "ra": 10.68, "dec": 41.27, "priority": 2, "exposures": 2, "seconds": 300,
     "from": "2027-01-07T19:00:00Z", "until": "2027-01-07T20:00:00Z"},
    {"name": "M42", "ra": 83.82, "dec": -5.39, "priority": 1, "exposures": 1, "seconds": 120,
     "from": "2027-01-07T19:20:00Z", "until": "2027-01-07T20:00:00Z"}
  ],
  "news": [
    {"at": "2027-01-07T19:08:00Z", "event": "clouds"},
    {"at": "2027-01-07T19:12:00Z", "event": "clear"}
  ]
}
