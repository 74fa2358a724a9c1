date,version,rollout
2026-10-05,2.12,5
2026-10-06,2.12,20
2026-10-07,2.12,50
2026-10-08,2.12,100
2026-10-12,2.13,10
2026-10-13,2.13,50
2026-10-14,2.13,100
2026-10-19,2.14,10
2026-10-20,2.14,50
2026-10-21,2.14,100
2026-10-26,2.15,10
2026-10-27,2.15,50
2026-10-28,2.15,100
2026-11-02,2.16,5
2026-11-03,2.16,20
2026-11-04,2.16,50
2026-11-05,2.16,100
2026-11-09,2.17,5
2026-11-10,2.17,10
2026-11-11,2.17,25
2026-11-12,2.17,50
2026-11-13,2.17,100
2026-11-16,2.18,10
2026-11-17,2.18,50
2026-11-18,2.18,100
2026-11-23,2.19,5
2026-11-24,2.19,20
2026-11-25,2.19,pause
2026-11-27,2.19,resume
2026-11-28,2.19,100
2026-11-30,2.20,10
2026-12-01,2.20,50
2026-12-02,2.20,100
2026-12-07,2.21,5
2026-12-08,2.21,20
2026-12-09,2.21,50
2026-12-10,2.21,100
2026-12-14,2.22,10
2026-12-15,2.22,50
2026-12-16,2.22,100
2026-12-21,2.23,10
2026-12-22,2.23,50
2026-12-23,2.23,100
2026-12-28,2.24,5
2026-12-29,2.24,20
2026-12-31,2.24,pause
2027-01-02,2.24,resume
2027-01-04,2.24,25
