time,upstream_mbar,downstream_mbar
2027-01-07T06:00:00Z,42050,42000
2027-01-07T06:01:00Z,42052,42000
2027-01-07T06:02:00Z,42054,42000
2027-01-07T06:03:00Z,42051,42000
2027-01-07T06:04:00Z,42053,42000
2027-01-07T06:05:00Z,42050,42000
2027-01-07T06:06:00Z,42052,42000
2027-01-07T06:07:00Z,42454,42000
2027-01-07T06:08:00Z,42051,42000
2027-01-07T06:09:00Z,42053,42000
2027-01-07T06:10:00Z,42050,42000
2027-01-07T06:11:00Z,42052,42000
2027-01-07T06:12:00Z,42054,42000
2027-01-07T06:13:00Z,42051,42000
2027-01-07T06:14:00Z,42053,42000
2027-01-07T06:15:00Z,42050,42000
