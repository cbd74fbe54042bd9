time,zone,sensor,kind
2026-12-29T14:02:00Z,1-lobby,probe-101,probe_trip
2027-01-04T05:52:00Z,2-kitchen,probe-201,probe_trip
2027-01-04T05:58:00Z,2-hall,damp-202,humidity_rise
2027-01-04T06:04:00Z,1-office,damp-102,humidity_rise
2027-01-04T06:09:00Z,1-office,probe-103,probe_trip
2027-01-04T08:30:00Z,3-plant,damp-301,humidity_rise
