{
  "notices": [
    {"id": "PW-101", "revision": 1, "status": "scheduled", "equipment": ["MNI-ANU"],
     "start": "2027-03-02T02:00:00Z", "end": "2027-03-02T08:00:00Z", "summary": "Shore-end repair"},
    {"id": "PW-102", "revision": 1, "status": "scheduled", "equipment": ["GLP-ANU"],
     "start": "2027-03-01T06:00:00Z", "end": "2027-03-01T10:00:00Z", "summary": "Repeater swap"},
    {"id": "PW-103", "revision": 1, "status": "scheduled", "equipment": ["CLS-ANU-1"],
     "start": "2027-03-05T01:00:00Z", "end": "2027-03-05T03:00:00Z", "summary": "Power work"},
    {"id": "PW-102", "revision": 2, "status": "postponed", "equipment": ["GLP-ANU"],
     "start": "2027-03-02T06:00:00Z", "end": "2027-03-02T10:00:00Z", "summary": "Repeater swap"},
    {"id": "PW-103", "revision": 2, "status": "cancelled"},
    {"id": "PW-104", "revision": 1, "status": "scheduled", "equipment": ["SEG-9"],
     "start": "2027-03-09T02:00:00Z", "end": "2027-03-09T04:00:00Z"}
  ],
  "next": null
}
