2027-01-01 meter sales
2027-01-01 junction north sales
2027-01-01 well A north
2027-01-01 well B north
2027-01-01 well C sales
2027-01-01 test A 1200 accepted
2027-01-01 test B 800 accepted
2027-01-01 test C 1000 accepted
2027-01-01T18:00 shut B  # pump failed
2027-01-01 total sales 2750
2027-01-02 test A 90 rejected
2027-01-02T12:00 route C north
2027-01-02 total sales 2150
2027-01-03 shut north
2027-01-03 total sales 40
