Islands cut off: 1
  Montserrat: 2027-03-02T06:00:00Z to 2027-03-02T08:00:00Z, because jobs overlap
    PW-101 revision 1 closes MNI-ANU from 2027-03-02T02:00:00Z to 2027-03-02T08:00:00Z: Shore-end repair
    PW-102 revision 2 closes GLP-ANU from 2027-03-02T06:00:00Z to 2027-03-02T10:00:00Z: Repeater swap

Circuit outages: 1
  MNI-1 (Montserrat Hospital): 2027-03-02T06:00:00Z to 2027-03-02T08:00:00Z, because jobs overlap
    PW-101 revision 1 closes MNI-ANU from 2027-03-02T02:00:00Z to 2027-03-02T08:00:00Z: Shore-end repair
    PW-102 revision 2 closes GLP-ANU from 2027-03-02T06:00:00Z to 2027-03-02T10:00:00Z: Repeater swap

For review: 1
  PW-104 revision 1 names unknown equipment "SEG-9"

Periods without backup: 2
  MNI-1 (Montserrat Hospital): 2027-03-02T02:00:00Z to 2027-03-02T06:00:00Z, only on backup
    PW-101 revision 1 closes MNI-ANU from 2027-03-02T02:00:00Z to 2027-03-02T08:00:00Z: Shore-end repair
  MNI-1 (Montserrat Hospital): 2027-03-02T08:00:00Z to 2027-03-02T10:00:00Z, only on main
    PW-102 revision 2 closes GLP-ANU from 2027-03-02T06:00:00Z to 2027-03-02T10:00:00Z: Repeater swap
