{"dusk": "2027-01-07T19:00:00Z", "dawn": "2027-01-08T05:00:00Z", "targets": [
  {"name": "M42", "ra": 83.82, "dec": -5.39, "priority": 5, "exposures": 3, "seconds": 600,
   "from": "2027-01-07T20:00:00Z", "until": "2027-01-07T20:25:00Z"}]}
