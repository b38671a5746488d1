{
  "dusk": "2027-01-07T19:00:00Z",
  "dawn": "2027-01-08T01:00:00Z",
  "telescope": {"degrees_per_second": 1.5, "settle_seconds": 15, "readout_seconds": 40},
  "targets": [
    {"name": "M31", "ra": 10.68, "dec": 41.27, "priority": 3, "exposures": 3, "seconds": 1200,
     "from": "2027-01-07T19:00:00Z", "until": "2027-01-07T22:00:00Z"},
    {"name": "M42", "ra": 83.82, "dec": -5.39, "priority": 5, "exposures": 4, "seconds": 900,
     "from": "2027-01-07T20:30:00Z", "until": "2027-01-08T01:00:00Z"},
    {"name": "M81", "ra": 148.89, "dec": 69.07, "priority": 1, "exposures": 5, "seconds": 1800,
     "from": "2027-01-07T22:00:00Z", "until": "2027-01-08T01:00:00Z"}
  ],
  "news": [
    {"at": "2027-01-07T19:30:00Z", "event": "clouds"},
    {"at": "2027-01-07T20:10:00Z", "event": "clear"},
    {"at": "2027-01-07T21:30:00Z", "event": "urgent", "name": "GRB 270107A",
     "ra": 120.5, "dec": 22.1, "priority": 9, "exposures": 2, "seconds": 300,
     "from": "2027-01-07T21:30:00Z", "until": "2027-01-07T21:50:00Z"},
    {"at": "2027-01-07T23:50:00Z", "event": "clouds"},
    {"at": "2027-01-08T00:10:00Z", "event": "clear"}
  ]
}
