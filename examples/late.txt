2027-01-01 meter sales
2027-01-01 well A sales
2027-01-01 well B sales
2027-01-01 test A 200 accepted
2027-01-01 test B 100 accepted
2027-01-01 total sales 250
2027-01-02 total sales 200
2027-01-09 late 2027-01-02T06:00 shut B
