date,platform,version,devices
2027-01-01,iOS,1.0,40000
2027-01-01,iOS,1.1,60000
2027-01-01,Android,1.0,5000
2027-01-01,Android,1.1,5000
2027-01-02,iOS,1.0,16000
2027-01-02,iOS,1.1,84000
2027-01-02,Android,1.0,2500
2027-01-02,Android,1.1,7500
2027-01-03,iOS,1.0,4000
2027-01-03,iOS,1.1,36000
2027-01-03,iOS,1.2,60000
2027-01-03,Android,1.0,1000
2027-01-03,Android,1.1,4000
2027-01-03,Android,1.2,5000
2027-01-04,iOS,1.0,900
2027-01-04,iOS,1.1,15100
2027-01-04,iOS,1.2,84000
2027-01-04,Android,1.0,200
2027-01-04,Android,1.1,2300
2027-01-04,Android,1.2,7500
2027-01-05,iOS,1.0,100
2027-01-05,iOS,1.1,400
2027-01-05,iOS,1.2,87500
2027-01-05,iOS,1.3,12000
2027-01-05,Android,1.0,80
2027-01-05,Android,1.1,420
2027-01-05,Android,1.2,8500
2027-01-05,Android,1.3,1000
