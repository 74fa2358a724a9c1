date,platform,version,rollout
2027-01-01,,1.1,100
2027-01-03,,1.2,100
2027-01-05,Android,1.3,100
2027-01-05,iOS,1.3,20
