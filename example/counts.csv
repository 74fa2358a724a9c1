date,version,devices
2026-10-05,2.0,2150
2026-10-05,2.1,593
2026-10-05,2.2,640
2026-10-05,2.3,921
2026-10-05,2.4,993
2026-10-05,2.5,2456
2026-10-05,2.6,2233
2026-10-05,2.7,4845
2026-10-05,2.8,7800
2026-10-05,2.9,16055
2026-10-05,2.10,45351
2026-10-05,2.11,391009
2026-10-05,2.12,6070
2026-10-06,2.0,2107
2026-10-06,2.1,567
2026-10-06,2.2,603
2026-10-06,2.3,833
2026-10-06,2.4,952
2026-10-06,2.5,2341
2026-10-06,2.6,2188
2026-10-06,2.7,4332
2026-10-06,2.8,7234
2026-10-06,2.9,13986
2026-10-06,2.10,37009
2026-10-06,2.11,379570
2026-10-06,2.12,28619
2026-10-07,2.0,1988
2026-10-07,2.1,547
2026-10-07,2.2,583
2026-10-07,2.3,795
2026-10-07,2.4,978
2026-10-07,2.5,2183
2026-10-07,2.6,2061
2026-10-07,2.7,4033
2026-10-07,2.8,6484
2026-10-07,2.9,12863
2026-10-07,2.10,31348
2026-10-07,2.11,336133
2026-10-07,2.12,80950
2026-10-08,2.0,1926
2026-10-08,2.1,536
2026-10-08,2.2,561
2026-10-08,2.3,832
2026-10-08,2.4,922
2026-10-08,2.5,2134
2026-10-08,2.6,1984
2026-10-08,2.7,3867
2026-10-08,2.8,6085
2026-10-08,2.9,11526
2026-10-08,2.10,27385
2026-10-08,2.11,246619
2026-10-08,2.12,178274
2026-10-09,2.0,1871
2026-10-09,2.1,525
2026-10-09,2.2,613
2026-10-09,2.3,836
2026-10-09,2.4,838
2026-10-09,2.5,2025
2026-10-09,2.6,1869
2026-10-09,2.7,3612
2026-10-09,2.8,5764
2026-10-09,2.9,10673
2026-10-09,2.10,24144
2026-10-09,2.11,184518
2026-10-09,2.12,244682
2026-10-10,2.0,1957
2026-10-10,2.1,536
2026-10-10,2.2,572
2026-10-10,2.3,759
2026-10-10,2.4,862
2026-10-10,2.5,1925
2026-10-10,2.6,1941
2026-10-10,2.7,3572
2026-10-10,2.8,5678
2026-10-10,2.9,10252
2026-10-10,2.10,22687
2026-10-10,2.11,149739
2026-10-10,2.12,310682
2026-10-11,2.0,1966
2026-10-11,2.1,480
2026-10-11,2.2,546
2026-10-11,2.3,777
2026-10-11,2.4,836
2026-10-11,2.5,1982
2026-10-11,2.6,1791
2026-10-11,2.7,3467
2026-10-11,2.8,5349
2026-10-11,2.9,9442
2026-10-11,2.10,20524
2026-10-11,2.11,118032
2026-10-11,2.12,345669
2026-10-12,2.0,1696
2026-10-12,2.1,425
2026-10-12,2.2,531
2026-10-12,2.3,679
2026-10-12,2.4,717
2026-10-12,2.5,1756
2026-10-12,2.6,1554
2026-10-12,2.7,3093
2026-10-12,2.8,4739
2026-10-12,2.9,8402
2026-10-12,2.10,16868
2026-10-12,2.11,89126
2026-10-12,2.12,338906
2026-10-12,2.13,14566
2026-10-13,2.0,1635
2026-10-13,2.1,423
2026-10-13,2.2,453
2026-10-13,2.3,641
2026-10-13,2.4,718
2026-10-13,2.5,1663
2026-10-13,2.6,1490
2026-10-13,2.7,3008
2026-10-13,2.8,4331
2026-10-13,2.9,7820
2026-10-13,2.10,15374
2026-10-13,2.11,71816
2026-10-13,2.12,292191
2026-10-13,2.13,83257
2026-10-14,2.0,1667
2026-10-14,2.1,469
2026-10-14,2.2,506
2026-10-14,2.3,645
2026-10-14,2.4,684
2026-10-14,2.5,1619
2026-10-14,2.6,1481
2026-10-14,2.7,2635
2026-10-14,2.8,4058
2026-10-14,2.9,7025
2026-10-14,2.10,13467
2026-10-14,2.11,57662
2026-10-14,2.12,194097
2026-10-14,2.13,199833
2026-10-15,2.0,1598
2026-10-15,2.1,443
2026-10-15,2.2,473
2026-10-15,2.3,632
2026-10-15,2.4,609
2026-10-15,2.5,1436
2026-10-15,2.6,1333
2026-10-15,2.7,2574
2026-10-15,2.8,3913
2026-10-15,2.9,6325
2026-10-15,2.10,12253
2026-10-15,2.11,46760
2026-10-15,2.12,133574
2026-10-15,2.13,272536
2026-10-16,2.0,1540
2026-10-16,2.1,426
2026-10-16,2.2,435
2026-10-16,2.3,547
2026-10-16,2.4,634
2026-10-16,2.5,1421
2026-10-16,2.6,1271
2026-10-16,2.7,2347
2026-10-16,2.8,3650
2026-10-16,2.9,5893
2026-10-16,2.10,10814
2026-10-16,2.11,39125
2026-10-16,2.12,95702
2026-10-16,2.13,321750
2026-10-17,2.0,1608
2026-10-17,2.1,382
2026-10-17,2.2,463
2026-10-17,2.3,599
2026-10-17,2.4,656
2026-10-17,2.5,1350
2026-10-17,2.6,1296
2026-10-17,2.7,2418
2026-10-17,2.8,3557
2026-10-17,2.9,5668
2026-10-17,2.10,10198
2026-10-17,2.11,34711
2026-10-17,2.12,75935
2026-10-17,2.13,376228
2026-10-18,2.0,1481
2026-10-18,2.1,431
2026-10-18,2.2,438
2026-10-18,2.3,587
2026-10-18,2.4,631
2026-10-18,2.5,1400
2026-10-18,2.6,1189
2026-10-18,2.7,2269
2026-10-18,2.8,3282
2026-10-18,2.9,5388
2026-10-18,2.10,9333
2026-10-18,2.11,30024
2026-10-18,2.12,58693
2026-10-18,2.13,400180
2026-10-19,2.0,1443
2026-10-19,2.1,383
2026-10-19,2.2,365
2026-10-19,2.3,546
2026-10-19,2.4,553
2026-10-19,2.5,1202
2026-10-19,2.6,1083
2026-10-19,2.7,2004
2026-10-19,2.8,2874
2026-10-19,2.9,4741
2026-10-19,2.10,8095
2026-10-19,2.11,24561
2026-10-19,2.12,43639
2026-10-19,2.13,383448
2026-10-19,2.14,11602
2026-10-20,2.0,1325
2026-10-20,2.1,327
2026-10-20,2.2,357
2026-10-20,2.3,495
2026-10-20,2.4,553
2026-10-20,2.5,1168
2026-10-20,2.6,1066
2026-10-20,2.7,1894
2026-10-20,2.8,2834
2026-10-20,2.9,4309
2026-10-20,2.10,7362
2026-10-20,2.11,21540
2026-10-20,2.12,36360
2026-10-20,2.13,340351
2026-10-20,2.14,67715
2026-10-21,2.0,1371
2026-10-21,2.1,342
2026-10-21,2.2,364
2026-10-21,2.3,516
2026-10-21,2.4,545
2026-10-21,2.5,1176
2026-10-21,2.6,1062
2026-10-21,2.7,1790
2026-10-21,2.8,2685
2026-10-21,2.9,4100
2026-10-21,2.10,7028
2026-10-21,2.11,19675
2026-10-21,2.12,31138
2026-10-21,2.13,249739
2026-10-21,2.14,166806
2026-10-22,2.0,1280
2026-10-22,2.1,315
2026-10-22,2.2,347
2026-10-22,2.3,480
2026-10-22,2.4,550
2026-10-22,2.5,1112
2026-10-22,2.6,988
2026-10-22,2.7,1684
2026-10-22,2.8,2554
2026-10-22,2.9,3783
2026-10-22,2.10,6540
2026-10-22,2.11,17897
2026-10-22,2.12,26691
2026-10-22,2.13,187285
2026-10-22,2.14,237319
2026-10-23,2.0,1243
2026-10-23,2.1,328
2026-10-23,2.2,336
2026-10-23,2.3,442
2026-10-23,2.4,453
2026-10-23,2.5,1061
2026-10-23,2.6,881
2026-10-23,2.7,1691
2026-10-23,2.8,2355
2026-10-23,2.9,3775
2026-10-23,2.10,6036
2026-10-23,2.11,15955
2026-10-23,2.12,23328
2026-10-23,2.13,143614
2026-10-23,2.14,286094
2026-10-24,2.0,1313
2026-10-24,2.1,345
2026-10-24,2.2,304
2026-10-24,2.3,421
2026-10-24,2.4,509
2026-10-24,2.5,1066
2026-10-24,2.6,894
2026-10-24,2.7,1744
2026-10-24,2.8,2405
2026-10-24,2.9,3797
2026-10-24,2.10,6086
2026-10-24,2.11,15691
2026-10-24,2.12,21734
2026-10-24,2.13,119295
2026-10-24,2.14,342120
2026-10-25,2.0,1255
2026-10-25,2.1,343
2026-10-25,2.2,330
2026-10-25,2.3,463
2026-10-25,2.4,482
2026-10-25,2.5,1142
2026-10-25,2.6,889
2026-10-25,2.7,1676
2026-10-25,2.8,2272
2026-10-25,2.9,3533
2026-10-25,2.10,5702
2026-10-25,2.11,14393
2026-10-25,2.12,19561
2026-10-25,2.13,96134
2026-10-25,2.14,371044
2026-10-26,2.0,1178
2026-10-26,2.1,284
2026-10-26,2.2,310
2026-10-26,2.3,437
2026-10-26,2.4,445
2026-10-26,2.5,946
2026-10-26,2.6,830
2026-10-26,2.7,1414
2026-10-26,2.8,1961
2026-10-26,2.9,3126
2026-10-26,2.10,5019
2026-10-26,2.11,12622
2026-10-26,2.12,16363
2026-10-26,2.13,73278
2026-10-26,2.14,357331
2026-10-26,2.15,15150
2026-10-27,2.0,1151
2026-10-27,2.1,288
2026-10-27,2.2,314
2026-10-27,2.3,405
2026-10-27,2.4,442
2026-10-27,2.5,885
2026-10-27,2.6,779
2026-10-27,2.7,1348
2026-10-27,2.8,2052
2026-10-27,2.9,2956
2026-10-27,2.10,4681
2026-10-27,2.11,11286
2026-10-27,2.12,14375
2026-10-27,2.13,58921
2026-10-27,2.14,304422
2026-10-27,2.15,84957
2026-10-28,2.0,1144
2026-10-28,2.1,301
2026-10-28,2.2,282
2026-10-28,2.3,391
2026-10-28,2.4,421
2026-10-28,2.5,927
2026-10-28,2.6,746
2026-10-28,2.7,1366
2026-10-28,2.8,1819
2026-10-28,2.9,2707
2026-10-28,2.10,4330
2026-10-28,2.11,10450
2026-10-28,2.12,12625
2026-10-28,2.13,47535
2026-10-28,2.14,201792
2026-10-28,2.15,204296
2026-10-29,2.0,1092
2026-10-29,2.1,263
2026-10-29,2.2,296
2026-10-29,2.3,407
2026-10-29,2.4,392
2026-10-29,2.5,818
2026-10-29,2.6,683
2026-10-29,2.7,1249
2026-10-29,2.8,1746
2026-10-29,2.9,2598
2026-10-29,2.10,4154
2026-10-29,2.11,9149
2026-10-29,2.12,11098
2026-10-29,2.13,38494
2026-10-29,2.14,139381
2026-10-29,2.15,279125
2026-10-30,2.0,1076
2026-10-30,2.1,232
2026-10-30,2.2,262
2026-10-30,2.3,357
2026-10-30,2.4,339
2026-10-30,2.5,759
2026-10-30,2.6,666
2026-10-30,2.7,1246
2026-10-30,2.8,1699
2026-10-30,2.9,2431
2026-10-30,2.10,3864
2026-10-30,2.11,8662
2026-10-30,2.12,9912
2026-10-30,2.13,32819
2026-10-30,2.14,99700
2026-10-30,2.15,327844
2026-10-31,2.0,1106
2026-10-31,2.1,249
2026-10-31,2.2,258
2026-10-31,2.3,400
2026-10-31,2.4,409
2026-10-31,2.5,776
2026-10-31,2.6,715
2026-10-31,2.7,1174
2026-10-31,2.8,1641
2026-10-31,2.9,2399
2026-10-31,2.10,3560
2026-10-31,2.11,8348
2026-10-31,2.12,9375
2026-10-31,2.13,29181
2026-10-31,2.14,78858
2026-10-31,2.15,382545
2026-11-01,2.0,995
2026-11-01,2.1,248
2026-11-01,2.2,265
2026-11-01,2.3,368
2026-11-01,2.4,393
2026-11-01,2.5,801
2026-11-01,2.6,689
2026-11-01,2.7,1121
2026-11-01,2.8,1652
2026-11-01,2.9,2408
2026-11-01,2.10,3526
2026-11-01,2.11,7632
2026-11-01,2.12,8627
2026-11-01,2.13,24957
2026-11-01,2.14,60619
2026-11-01,2.15,407675
2026-11-02,2.0,999
2026-11-02,2.1,235
2026-11-02,2.2,259
2026-11-02,2.3,328
2026-11-02,2.4,340
2026-11-02,2.5,726
2026-11-02,2.6,623
2026-11-02,2.7,999
2026-11-02,2.8,1417
2026-11-02,2.9,2027
2026-11-02,2.10,3028
2026-11-02,2.11,6801
2026-11-02,2.12,7294
2026-11-02,2.13,20435
2026-11-02,2.14,45955
2026-11-02,2.15,396086
2026-11-02,2.16,6330
2026-11-03,2.0,902
2026-11-03,2.1,215
2026-11-03,2.2,209
2026-11-03,2.3,307
2026-11-03,2.4,299
2026-11-03,2.5,681
2026-11-03,2.6,571
2026-11-03,2.7,1040
2026-11-03,2.8,1279
2026-11-03,2.9,1936
2026-11-03,2.10,2987
2026-11-03,2.11,6147
2026-11-03,2.12,6628
2026-11-03,2.13,17965
2026-11-03,2.14,37096
2026-11-03,2.15,385732
2026-11-03,2.16,29387
2026-11-04,2.0,888
2026-11-04,2.1,217
2026-11-04,2.2,226
2026-11-04,2.3,317
2026-11-04,2.4,315
2026-11-04,2.5,646
2026-11-04,2.6,545
2026-11-04,2.7,930
2026-11-04,2.8,1293
2026-11-04,2.9,1846
2026-11-04,2.10,2764
2026-11-04,2.11,5850
2026-11-04,2.12,6136
2026-11-04,2.13,15852
2026-11-04,2.14,31423
2026-11-04,2.15,341743
2026-11-04,2.16,83434
2026-11-05,2.0,891
2026-11-05,2.1,169
2026-11-05,2.2,233
2026-11-05,2.3,300
2026-11-05,2.4,308
2026-11-05,2.5,639
2026-11-05,2.6,516
2026-11-05,2.7,932
2026-11-05,2.8,1213
2026-11-05,2.9,1708
2026-11-05,2.10,2565
2026-11-05,2.11,5505
2026-11-05,2.12,5588
2026-11-05,2.13,14478
2026-11-05,2.14,27017
2026-11-05,2.15,249273
2026-11-05,2.16,183325
2026-11-06,2.0,854
2026-11-06,2.1,197
2026-11-06,2.2,215
2026-11-06,2.3,289
2026-11-06,2.4,282
2026-11-06,2.5,631
2026-11-06,2.6,538
2026-11-06,2.7,868
2026-11-06,2.8,1100
2026-11-06,2.9,1778
2026-11-06,2.10,2483
2026-11-06,2.11,5209
2026-11-06,2.12,5392
2026-11-06,2.13,13059
2026-11-06,2.14,23521
2026-11-06,2.15,185034
2026-11-06,2.16,253877
2026-11-07,2.0,903
2026-11-07,2.1,207
2026-11-07,2.2,200
2026-11-07,2.3,298
2026-11-07,2.4,290
2026-11-07,2.5,632
2026-11-07,2.6,531
2026-11-07,2.7,853
2026-11-07,2.8,1194
2026-11-07,2.9,1668
2026-11-07,2.10,2475
2026-11-07,2.11,5161
2026-11-07,2.12,5028
2026-11-07,2.13,12722
2026-11-07,2.14,22078
2026-11-07,2.15,151103
2026-11-07,2.16,320477
2026-11-08,2.0,862
2026-11-08,2.1,226
2026-11-08,2.2,222
2026-11-08,2.3,308
2026-11-08,2.4,279
2026-11-08,2.5,627
2026-11-08,2.6,487
2026-11-08,2.7,790
2026-11-08,2.8,1152
2026-11-08,2.9,1666
2026-11-08,2.10,2400
2026-11-08,2.11,4874
2026-11-08,2.12,4875
2026-11-08,2.13,11674
2026-11-08,2.14,19714
2026-11-08,2.15,117727
2026-11-08,2.16,358585
2026-11-09,2.0,778
2026-11-09,2.1,202
2026-11-09,2.2,200
2026-11-09,2.3,258
2026-11-09,2.4,248
2026-11-09,2.5,570
2026-11-09,2.6,473
2026-11-09,2.7,754
2026-11-09,2.8,1039
2026-11-09,2.9,1452
2026-11-09,2.10,2134
2026-11-09,2.11,4466
2026-11-09,2.12,4289
2026-11-09,2.13,10107
2026-11-09,2.14,16364
2026-11-09,2.15,89436
2026-11-09,2.16,357916
2026-11-09,2.17,6446
2026-11-10,2.0,750
2026-11-10,2.1,149
2026-11-10,2.2,196
2026-11-10,2.3,244
2026-11-10,2.4,254
2026-11-10,2.5,514
2026-11-10,2.6,423
2026-11-10,2.7,716
2026-11-10,2.8,962
2026-11-10,2.9,1448
2026-11-10,2.10,2031
2026-11-10,2.11,4129
2026-11-10,2.12,3970
2026-11-10,2.13,9393
2026-11-10,2.14,14808
2026-11-10,2.15,72741
2026-11-10,2.16,367392
2026-11-10,2.17,17585
2026-11-11,2.0,787
2026-11-11,2.1,186
2026-11-11,2.2,198
2026-11-11,2.3,238
2026-11-11,2.4,231
2026-11-11,2.5,573
2026-11-11,2.6,414
2026-11-11,2.7,723
2026-11-11,2.8,981
2026-11-11,2.9,1303
2026-11-11,2.10,1916
2026-11-11,2.11,3816
2026-11-11,2.12,3849
2026-11-11,2.13,8663
2026-11-11,2.14,13437
2026-11-11,2.15,60740
2026-11-11,2.16,356108
2026-11-11,2.17,44493
2026-11-12,2.0,687
2026-11-12,2.1,189
2026-11-12,2.2,198
2026-11-12,2.3,236
2026-11-12,2.4,238
2026-11-12,2.5,524
2026-11-12,2.6,375
2026-11-12,2.7,753
2026-11-12,2.8,950
2026-11-12,2.9,1300
2026-11-12,2.10,1781
2026-11-12,2.11,3646
2026-11-12,2.12,3518
2026-11-12,2.13,8087
2026-11-12,2.14,12073
2026-11-12,2.15,50826
2026-11-12,2.16,316066
2026-11-12,2.17,96441
2026-11-13,2.0,718
2026-11-13,2.1,159
2026-11-13,2.2,145
2026-11-13,2.3,243
2026-11-13,2.4,226
2026-11-13,2.5,487
2026-11-13,2.6,399
2026-11-13,2.7,623
2026-11-13,2.8,868
2026-11-13,2.9,1241
2026-11-13,2.10,1737
2026-11-13,2.11,3472
2026-11-13,2.12,3327
2026-11-13,2.13,7239
2026-11-13,2.14,10997
2026-11-13,2.15,42915
2026-11-13,2.16,226401
2026-11-13,2.17,198947
2026-11-14,2.0,723
2026-11-14,2.1,185
2026-11-14,2.2,211
2026-11-14,2.3,290
2026-11-14,2.4,214
2026-11-14,2.5,504
2026-11-14,2.6,408
2026-11-14,2.7,679
2026-11-14,2.8,930
2026-11-14,2.9,1238
2026-11-14,2.10,1777
2026-11-14,2.11,3452
2026-11-14,2.12,3242
2026-11-14,2.13,7225
2026-11-14,2.14,10408
2026-11-14,2.15,38823
2026-11-14,2.16,174909
2026-11-14,2.17,283764
2026-11-15,2.0,730
2026-11-15,2.1,176
2026-11-15,2.2,182
2026-11-15,2.3,234
2026-11-15,2.4,220
2026-11-15,2.5,477
2026-11-15,2.6,408
2026-11-15,2.7,652
2026-11-15,2.8,852
2026-11-15,2.9,1190
2026-11-15,2.10,1674
2026-11-15,2.11,3358
2026-11-15,2.12,3106
2026-11-15,2.13,6804
2026-11-15,2.14,9461
2026-11-15,2.15,33774
2026-11-15,2.16,131966
2026-11-15,2.17,333667
2026-11-16,2.0,694
2026-11-16,2.1,142
2026-11-16,2.2,160
2026-11-16,2.3,214
2026-11-16,2.4,234
2026-11-16,2.5,456
2026-11-16,2.6,379
2026-11-16,2.7,586
2026-11-16,2.8,752
2026-11-16,2.9,1046
2026-11-16,2.10,1494
2026-11-16,2.11,3025
2026-11-16,2.12,2897
2026-11-16,2.13,5933
2026-11-16,2.14,8156
2026-11-16,2.15,28199
2026-11-16,2.16,96138
2026-11-16,2.17,337622
2026-11-16,2.18,11895
2026-11-17,2.0,636
2026-11-17,2.1,163
2026-11-17,2.2,155
2026-11-17,2.3,217
2026-11-17,2.4,196
2026-11-17,2.5,433
2026-11-17,2.6,330
2026-11-17,2.7,610
2026-11-17,2.8,731
2026-11-17,2.9,1100
2026-11-17,2.10,1463
2026-11-17,2.11,2789
2026-11-17,2.12,2641
2026-11-17,2.13,5573
2026-11-17,2.14,7890
2026-11-17,2.15,25160
2026-11-17,2.16,77039
2026-11-17,2.17,306568
2026-11-17,2.18,67504
2026-11-18,2.0,629
2026-11-18,2.1,141
2026-11-18,2.2,141
2026-11-18,2.3,205
2026-11-18,2.4,213
2026-11-18,2.5,440
2026-11-18,2.6,335
2026-11-18,2.7,567
2026-11-18,2.8,757
2026-11-18,2.9,1001
2026-11-18,2.10,1365
2026-11-18,2.11,2787
2026-11-18,2.12,2543
2026-11-18,2.13,5315
2026-11-18,2.14,7142
2026-11-18,2.15,22865
2026-11-18,2.16,63921
2026-11-18,2.17,224466
2026-11-18,2.18,166507
2026-11-19,2.0,553
2026-11-19,2.1,135
2026-11-19,2.2,144
2026-11-19,2.3,209
2026-11-19,2.4,197
2026-11-19,2.5,408
2026-11-19,2.6,309
2026-11-19,2.7,578
2026-11-19,2.8,676
2026-11-19,2.9,951
2026-11-19,2.10,1376
2026-11-19,2.11,2569
2026-11-19,2.12,2369
2026-11-19,2.13,4931
2026-11-19,2.14,6716
2026-11-19,2.15,20327
2026-11-19,2.16,53787
2026-11-19,2.17,168676
2026-11-19,2.18,236714
2026-11-20,2.0,615
2026-11-20,2.1,124
2026-11-20,2.2,152
2026-11-20,2.3,195
2026-11-20,2.4,164
2026-11-20,2.5,385
2026-11-20,2.6,344
2026-11-20,2.7,550
2026-11-20,2.8,664
2026-11-20,2.9,945
2026-11-20,2.10,1280
2026-11-20,2.11,2568
2026-11-20,2.12,2215
2026-11-20,2.13,4858
2026-11-20,2.14,6194
2026-11-20,2.15,18366
2026-11-20,2.16,45601
2026-11-20,2.17,128574
2026-11-20,2.18,286943
2026-11-21,2.0,593
2026-11-21,2.1,140
2026-11-21,2.2,161
2026-11-21,2.3,194
2026-11-21,2.4,197
2026-11-21,2.5,415
2026-11-21,2.6,348
2026-11-21,2.7,524
2026-11-21,2.8,689
2026-11-21,2.9,934
2026-11-21,2.10,1330
2026-11-21,2.11,2567
2026-11-21,2.12,2316
2026-11-21,2.13,4700
2026-11-21,2.14,6095
2026-11-21,2.15,17859
2026-11-21,2.16,41905
2026-11-21,2.17,106122
2026-11-21,2.18,345588
2026-11-22,2.0,607
2026-11-22,2.1,138
2026-11-22,2.2,129
2026-11-22,2.3,172
2026-11-22,2.4,198
2026-11-22,2.5,397
2026-11-22,2.6,330
2026-11-22,2.7,519
2026-11-22,2.8,691
2026-11-22,2.9,913
2026-11-22,2.10,1218
2026-11-22,2.11,2336
2026-11-22,2.12,2070
2026-11-22,2.13,4513
2026-11-22,2.14,5652
2026-11-22,2.15,16579
2026-11-22,2.16,36317
2026-11-22,2.17,84339
2026-11-22,2.18,375345
2026-11-23,2.0,523
2026-11-23,2.1,132
2026-11-23,2.2,142
2026-11-23,2.3,151
2026-11-23,2.4,177
2026-11-23,2.5,338
2026-11-23,2.6,293
2026-11-23,2.7,516
2026-11-23,2.8,631
2026-11-23,2.9,877
2026-11-23,2.10,1149
2026-11-23,2.11,2183
2026-11-23,2.12,2044
2026-11-23,2.13,3984
2026-11-23,2.14,5117
2026-11-23,2.15,14142
2026-11-23,2.16,30217
2026-11-23,2.17,63780
2026-11-23,2.18,370061
2026-11-23,2.19,7631
2026-11-24,2.0,565
2026-11-24,2.1,117
2026-11-24,2.2,133
2026-11-24,2.3,179
2026-11-24,2.4,186
2026-11-24,2.5,365
2026-11-24,2.6,281
2026-11-24,2.7,440
2026-11-24,2.8,603
2026-11-24,2.9,859
2026-11-24,2.10,1143
2026-11-24,2.11,2105
2026-11-24,2.12,1867
2026-11-24,2.13,3811
2026-11-24,2.14,4850
2026-11-24,2.15,13148
2026-11-24,2.16,26472
2026-11-24,2.17,52292
2026-11-24,2.18,359672
2026-11-24,2.19,34779
2026-11-25,2.0,509
2026-11-25,2.1,120
2026-11-25,2.2,124
2026-11-25,2.3,142
2026-11-25,2.4,159
2026-11-25,2.5,370
2026-11-25,2.6,287
2026-11-25,2.7,468
2026-11-25,2.8,617
2026-11-25,2.9,813
2026-11-25,2.10,1033
2026-11-25,2.11,2055
2026-11-25,2.12,1811
2026-11-25,2.13,3574
2026-11-25,2.14,4544
2026-11-25,2.15,12059
2026-11-25,2.16,23397
2026-11-25,2.17,43640
2026-11-25,2.18,375056
2026-11-25,2.19,34948
2026-11-26,2.0,495
2026-11-26,2.1,107
2026-11-26,2.2,137
2026-11-26,2.3,149
2026-11-26,2.4,174
2026-11-26,2.5,313
2026-11-26,2.6,243
2026-11-26,2.7,461
2026-11-26,2.8,570
2026-11-26,2.9,748
2026-11-26,2.10,1033
2026-11-26,2.11,1935
2026-11-26,2.12,1622
2026-11-26,2.13,3469
2026-11-26,2.14,4148
2026-11-26,2.15,11070
2026-11-26,2.16,20949
2026-11-26,2.17,37094
2026-11-26,2.18,385239
2026-11-26,2.19,35093
2026-11-27,2.0,512
2026-11-27,2.1,122
2026-11-27,2.2,112
2026-11-27,2.3,172
2026-11-27,2.4,168
2026-11-27,2.5,319
2026-11-27,2.6,289
2026-11-27,2.7,414
2026-11-27,2.8,564
2026-11-27,2.9,768
2026-11-27,2.10,1056
2026-11-27,2.11,1791
2026-11-27,2.12,1609
2026-11-27,2.13,3208
2026-11-27,2.14,3938
2026-11-27,2.15,10248
2026-11-27,2.16,18816
2026-11-27,2.17,31286
2026-11-27,2.18,378189
2026-11-27,2.19,52004
2026-11-28,2.0,545
2026-11-28,2.1,129
2026-11-28,2.2,138
2026-11-28,2.3,174
2026-11-28,2.4,178
2026-11-28,2.5,350
2026-11-28,2.6,263
2026-11-28,2.7,479
2026-11-28,2.8,554
2026-11-28,2.9,723
2026-11-28,2.10,1010
2026-11-28,2.11,1793
2026-11-28,2.12,1615
2026-11-28,2.13,3372
2026-11-28,2.14,4039
2026-11-28,2.15,9966
2026-11-28,2.16,17528
2026-11-28,2.17,27521
2026-11-28,2.18,269711
2026-11-28,2.19,195264
2026-11-29,2.0,493
2026-11-29,2.1,135
2026-11-29,2.2,135
2026-11-29,2.3,194
2026-11-29,2.4,167
2026-11-29,2.5,325
2026-11-29,2.6,261
2026-11-29,2.7,406
2026-11-29,2.8,547
2026-11-29,2.9,713
2026-11-29,2.10,945
2026-11-29,2.11,1708
2026-11-29,2.12,1517
2026-11-29,2.13,3048
2026-11-29,2.14,3737
2026-11-29,2.15,9213
2026-11-29,2.16,15346
2026-11-29,2.17,23210
2026-11-29,2.18,189879
2026-11-29,2.19,284408
2026-11-30,2.0,498
2026-11-30,2.1,102
2026-11-30,2.2,114
2026-11-30,2.3,126
2026-11-30,2.4,137
2026-11-30,2.5,300
2026-11-30,2.6,254
2026-11-30,2.7,405
2026-11-30,2.8,481
2026-11-30,2.9,587
2026-11-30,2.10,886
2026-11-30,2.11,1550
2026-11-30,2.12,1276
2026-11-30,2.13,2719
2026-11-30,2.14,3315
2026-11-30,2.15,7962
2026-11-30,2.16,12939
2026-11-30,2.17,18626
2026-11-30,2.18,130530
2026-11-30,2.19,306861
2026-11-30,2.20,16543
2026-12-01,2.0,455
2026-12-01,2.1,102
2026-12-01,2.2,114
2026-12-01,2.3,136
2026-12-01,2.4,156
2026-12-01,2.5,280
2026-12-01,2.6,234
2026-12-01,2.7,344
2026-12-01,2.8,469
2026-12-01,2.9,609
2026-12-01,2.10,838
2026-12-01,2.11,1438
2026-12-01,2.12,1318
2026-12-01,2.13,2619
2026-12-01,2.14,3066
2026-12-01,2.15,7443
2026-12-01,2.16,11751
2026-12-01,2.17,16081
2026-12-01,2.18,97829
2026-12-01,2.19,270531
2026-12-01,2.20,93143
2026-12-02,2.0,440
2026-12-02,2.1,121
2026-12-02,2.2,107
2026-12-02,2.3,132
2026-12-02,2.4,154
2026-12-02,2.5,287
2026-12-02,2.6,207
2026-12-02,2.7,367
2026-12-02,2.8,432
2026-12-02,2.9,607
2026-12-02,2.10,753
2026-12-02,2.11,1398
2026-12-02,2.12,1249
2026-12-02,2.13,2426
2026-12-02,2.14,2926
2026-12-02,2.15,6662
2026-12-02,2.16,10362
2026-12-02,2.17,13463
2026-12-02,2.18,73502
2026-12-02,2.19,169889
2026-12-02,2.20,222142
2026-12-03,2.0,418
2026-12-03,2.1,101
2026-12-03,2.2,97
2026-12-03,2.3,124
2026-12-03,2.4,122
2026-12-03,2.5,269
2026-12-03,2.6,207
2026-12-03,2.7,328
2026-12-03,2.8,392
2026-12-03,2.9,598
2026-12-03,2.10,751
2026-12-03,2.11,1330
2026-12-03,2.12,1208
2026-12-03,2.13,2242
2026-12-03,2.14,2642
2026-12-03,2.15,6061
2026-12-03,2.16,9398
2026-12-03,2.17,12145
2026-12-03,2.18,57734
2026-12-03,2.19,112261
2026-12-03,2.20,300294
2026-12-04,2.0,383
2026-12-04,2.1,107
2026-12-04,2.2,102
2026-12-04,2.3,115
2026-12-04,2.4,146
2026-12-04,2.5,245
2026-12-04,2.6,219
2026-12-04,2.7,313
2026-12-04,2.8,407
2026-12-04,2.9,576
2026-12-04,2.10,694
2026-12-04,2.11,1193
2026-12-04,2.12,1092
2026-12-04,2.13,2111
2026-12-04,2.14,2446
2026-12-04,2.15,5709
2026-12-04,2.16,8392
2026-12-04,2.17,10431
2026-12-04,2.18,46355
2026-12-04,2.19,77524
2026-12-04,2.20,349801
2026-12-05,2.0,435
2026-12-05,2.1,96
2026-12-05,2.2,100
2026-12-05,2.3,139
2026-12-05,2.4,124
2026-12-05,2.5,272
2026-12-05,2.6,204
2026-12-05,2.7,314
2026-12-05,2.8,439
2026-12-05,2.9,522
2026-12-05,2.10,711
2026-12-05,2.11,1297
2026-12-05,2.12,1077
2026-12-05,2.13,2128
2026-12-05,2.14,2395
2026-12-05,2.15,5531
2026-12-05,2.16,8164
2026-12-05,2.17,9701
2026-12-05,2.18,40840
2026-12-05,2.19,59490
2026-12-05,2.20,406147
2026-12-06,2.0,388
2026-12-06,2.1,81
2026-12-06,2.2,96
2026-12-06,2.3,119
2026-12-06,2.4,118
2026-12-06,2.5,235
2026-12-06,2.6,213
2026-12-06,2.7,316
2026-12-06,2.8,367
2026-12-06,2.9,516
2026-12-06,2.10,671
2026-12-06,2.11,1244
2026-12-06,2.12,1009
2026-12-06,2.13,1942
2026-12-06,2.14,2311
2026-12-06,2.15,5083
2026-12-06,2.16,7375
2026-12-06,2.17,8760
2026-12-06,2.18,33471
2026-12-06,2.19,44729
2026-12-06,2.20,431072
2026-12-07,2.0,369
2026-12-07,2.1,75
2026-12-07,2.2,94
2026-12-07,2.3,103
2026-12-07,2.4,115
2026-12-07,2.5,209
2026-12-07,2.6,199
2026-12-07,2.7,320
2026-12-07,2.8,342
2026-12-07,2.9,474
2026-12-07,2.10,564
2026-12-07,2.11,1091
2026-12-07,2.12,995
2026-12-07,2.13,1761
2026-12-07,2.14,2043
2026-12-07,2.15,4467
2026-12-07,2.16,6347
2026-12-07,2.17,7298
2026-12-07,2.18,27457
2026-12-07,2.19,33486
2026-12-07,2.20,419955
2026-12-07,2.21,3204
2026-12-08,2.0,400
2026-12-08,2.1,95
2026-12-08,2.2,93
2026-12-08,2.3,108
2026-12-08,2.4,113
2026-12-08,2.5,219
2026-12-08,2.6,188
2026-12-08,2.7,273
2026-12-08,2.8,370
2026-12-08,2.9,435
2026-12-08,2.10,583
2026-12-08,2.11,1005
2026-12-08,2.12,896
2026-12-08,2.13,1645
2026-12-08,2.14,1914
2026-12-08,2.15,4184
2026-12-08,2.16,5800
2026-12-08,2.17,6675
2026-12-08,2.18,23621
2026-12-08,2.19,27284
2026-12-08,2.20,418395
2026-12-08,2.21,15811
2026-12-09,2.0,332
2026-12-09,2.1,77
2026-12-09,2.2,76
2026-12-09,2.3,118
2026-12-09,2.4,106
2026-12-09,2.5,237
2026-12-09,2.6,173
2026-12-09,2.7,274
2026-12-09,2.8,335
2026-12-09,2.9,456
2026-12-09,2.10,578
2026-12-09,2.11,989
2026-12-09,2.12,843
2026-12-09,2.13,1607
2026-12-09,2.14,1805
2026-12-09,2.15,3942
2026-12-09,2.16,5385
2026-12-09,2.17,6132
2026-12-09,2.18,21127
2026-12-09,2.19,23801
2026-12-09,2.20,394729
2026-12-09,2.21,46703
2026-12-10,2.0,360
2026-12-10,2.1,80
2026-12-10,2.2,94
2026-12-10,2.3,108
2026-12-10,2.4,91
2026-12-10,2.5,221
2026-12-10,2.6,179
2026-12-10,2.7,300
2026-12-10,2.8,350
2026-12-10,2.9,441
2026-12-10,2.10,556
2026-12-10,2.11,1004
2026-12-10,2.12,844
2026-12-10,2.13,1581
2026-12-10,2.14,1785
2026-12-10,2.15,3794
2026-12-10,2.16,5283
2026-12-10,2.17,6023
2026-12-10,2.18,20557
2026-12-10,2.19,21943
2026-12-10,2.20,341613
2026-12-10,2.21,105022
2026-12-11,2.0,352
2026-12-11,2.1,90
2026-12-11,2.2,77
2026-12-11,2.3,122
2026-12-11,2.4,105
2026-12-11,2.5,237
2026-12-11,2.6,164
2026-12-11,2.7,273
2026-12-11,2.8,333
2026-12-11,2.9,462
2026-12-11,2.10,555
2026-12-11,2.11,991
2026-12-11,2.12,763
2026-12-11,2.13,1494
2026-12-11,2.14,1795
2026-12-11,2.15,3793
2026-12-11,2.16,5169
2026-12-11,2.17,5582
2026-12-11,2.18,19292
2026-12-11,2.19,20358
2026-12-11,2.20,294585
2026-12-11,2.21,155129
2026-12-12,2.0,375
2026-12-12,2.1,74
2026-12-12,2.2,87
2026-12-12,2.3,121
2026-12-12,2.4,102
2026-12-12,2.5,209
2026-12-12,2.6,170
2026-12-12,2.7,274
2026-12-12,2.8,326
2026-12-12,2.9,436
2026-12-12,2.10,592
2026-12-12,2.11,1035
2026-12-12,2.12,828
2026-12-12,2.13,1583
2026-12-12,2.14,1774
2026-12-12,2.15,3974
2026-12-12,2.16,5331
2026-12-12,2.17,5815
2026-12-12,2.18,19613
2026-12-12,2.19,20586
2026-12-12,2.20,271095
2026-12-12,2.21,208487
2026-12-13,2.0,376
2026-12-13,2.1,84
2026-12-13,2.2,76
2026-12-13,2.3,114
2026-12-13,2.4,115
2026-12-13,2.5,219
2026-12-13,2.6,156
2026-12-13,2.7,283
2026-12-13,2.8,336
2026-12-13,2.9,431
2026-12-13,2.10,572
2026-12-13,2.11,977
2026-12-13,2.12,823
2026-12-13,2.13,1563
2026-12-13,2.14,1819
2026-12-13,2.15,3886
2026-12-13,2.16,5286
2026-12-13,2.17,5703
2026-12-13,2.18,18723
2026-12-13,2.19,19135
2026-12-13,2.20,236833
2026-12-13,2.21,246052
2026-12-14,2.0,368
2026-12-14,2.1,64
2026-12-14,2.2,74
2026-12-14,2.3,122
2026-12-14,2.4,84
2026-12-14,2.5,220
2026-12-14,2.6,169
2026-12-14,2.7,248
2026-12-14,2.8,322
2026-12-14,2.9,425
2026-12-14,2.10,512
2026-12-14,2.11,933
2026-12-14,2.12,763
2026-12-14,2.13,1384
2026-12-14,2.14,1642
2026-12-14,2.15,3525
2026-12-14,2.16,4648
2026-12-14,2.17,5190
2026-12-14,2.18,16621
2026-12-14,2.19,16746
2026-12-14,2.20,194109
2026-12-14,2.21,251227
2026-12-14,2.22,14636
2026-12-15,2.0,329
2026-12-15,2.1,72
2026-12-15,2.2,69
2026-12-15,2.3,103
2026-12-15,2.4,112
2026-12-15,2.5,201
2026-12-15,2.6,162
2026-12-15,2.7,244
2026-12-15,2.8,314
2026-12-15,2.9,398
2026-12-15,2.10,533
2026-12-15,2.11,931
2026-12-15,2.12,711
2026-12-15,2.13,1377
2026-12-15,2.14,1537
2026-12-15,2.15,3331
2026-12-15,2.16,4472
2026-12-15,2.17,4798
2026-12-15,2.18,15305
2026-12-15,2.19,15126
2026-12-15,2.20,158884
2026-12-15,2.21,223098
2026-12-15,2.22,82427
2026-12-16,2.0,274
2026-12-16,2.1,84
2026-12-16,2.2,80
2026-12-16,2.3,103
2026-12-16,2.4,103
2026-12-16,2.5,173
2026-12-16,2.6,158
2026-12-16,2.7,267
2026-12-16,2.8,323
2026-12-16,2.9,416
2026-12-16,2.10,448
2026-12-16,2.11,862
2026-12-16,2.12,694
2026-12-16,2.13,1312
2026-12-16,2.14,1436
2026-12-16,2.15,3166
2026-12-16,2.16,4333
2026-12-16,2.17,4436
2026-12-16,2.18,14177
2026-12-16,2.19,13371
2026-12-16,2.20,119780
2026-12-16,2.21,150149
2026-12-16,2.22,199481
2026-12-17,2.0,318
2026-12-17,2.1,77
2026-12-17,2.2,79
2026-12-17,2.3,92
2026-12-17,2.4,94
2026-12-17,2.5,205
2026-12-17,2.6,148
2026-12-17,2.7,230
2026-12-17,2.8,289
2026-12-17,2.9,381
2026-12-17,2.10,477
2026-12-17,2.11,875
2026-12-17,2.12,660
2026-12-17,2.13,1225
2026-12-17,2.14,1419
2026-12-17,2.15,2997
2026-12-17,2.16,3938
2026-12-17,2.17,4266
2026-12-17,2.18,12491
2026-12-17,2.19,11911
2026-12-17,2.20,93345
2026-12-17,2.21,104671
2026-12-17,2.22,275804
2026-12-18,2.0,279
2026-12-18,2.1,80
2026-12-18,2.2,69
2026-12-18,2.3,89
2026-12-18,2.4,101
2026-12-18,2.5,184
2026-12-18,2.6,123
2026-12-18,2.7,214
2026-12-18,2.8,260
2026-12-18,2.9,346
2026-12-18,2.10,430
2026-12-18,2.11,833
2026-12-18,2.12,689
2026-12-18,2.13,1175
2026-12-18,2.14,1335
2026-12-18,2.15,2892
2026-12-18,2.16,3773
2026-12-18,2.17,3896
2026-12-18,2.18,11663
2026-12-18,2.19,10275
2026-12-18,2.20,74254
2026-12-18,2.21,74417
2026-12-18,2.22,328388
2026-12-19,2.0,295
2026-12-19,2.1,86
2026-12-19,2.2,75
2026-12-19,2.3,105
2026-12-19,2.4,104
2026-12-19,2.5,206
2026-12-19,2.6,149
2026-12-19,2.7,229
2026-12-19,2.8,291
2026-12-19,2.9,369
2026-12-19,2.10,480
2026-12-19,2.11,820
2026-12-19,2.12,667
2026-12-19,2.13,1206
2026-12-19,2.14,1351
2026-12-19,2.15,2816
2026-12-19,2.16,3690
2026-12-19,2.17,3865
2026-12-19,2.18,11250
2026-12-19,2.19,9677
2026-12-19,2.20,64560
2026-12-19,2.21,58151
2026-12-19,2.22,386019
2026-12-20,2.0,299
2026-12-20,2.1,61
2026-12-20,2.2,68
2026-12-20,2.3,101
2026-12-20,2.4,91
2026-12-20,2.5,208
2026-12-20,2.6,184
2026-12-20,2.7,224
2026-12-20,2.8,259
2026-12-20,2.9,356
2026-12-20,2.10,457
2026-12-20,2.11,790
2026-12-20,2.12,683
2026-12-20,2.13,1160
2026-12-20,2.14,1338
2026-12-20,2.15,2669
2026-12-20,2.16,3482
2026-12-20,2.17,3604
2026-12-20,2.18,10306
2026-12-20,2.19,8732
2026-12-20,2.20,53168
2026-12-20,2.21,44139
2026-12-20,2.22,414684
2026-12-21,2.0,282
2026-12-21,2.1,61
2026-12-21,2.2,54
2026-12-21,2.3,94
2026-12-21,2.4,80
2026-12-21,2.5,158
2026-12-21,2.6,120
2026-12-21,2.7,193
2026-12-21,2.8,271
2026-12-21,2.9,313
2026-12-21,2.10,424
2026-12-21,2.11,718
2026-12-21,2.12,559
2026-12-21,2.13,1011
2026-12-21,2.14,1110
2026-12-21,2.15,2442
2026-12-21,2.16,3104
2026-12-21,2.17,3218
2026-12-21,2.18,8831
2026-12-21,2.19,7536
2026-12-21,2.20,42658
2026-12-21,2.21,32803
2026-12-21,2.22,397974
2026-12-21,2.23,13551
2026-12-22,2.0,310
2026-12-22,2.1,45
2026-12-22,2.2,72
2026-12-22,2.3,87
2026-12-22,2.4,64
2026-12-22,2.5,170
2026-12-22,2.6,119
2026-12-22,2.7,200
2026-12-22,2.8,275
2026-12-22,2.9,313
2026-12-22,2.10,432
2026-12-22,2.11,656
2026-12-22,2.12,591
2026-12-22,2.13,1005
2026-12-22,2.14,1115
2026-12-22,2.15,2241
2026-12-22,2.16,2867
2026-12-22,2.17,2854
2026-12-22,2.18,8473
2026-12-22,2.19,6698
2026-12-22,2.20,36433
2026-12-22,2.21,26344
2026-12-22,2.22,348626
2026-12-22,2.23,76763
2026-12-23,2.0,290
2026-12-23,2.1,59
2026-12-23,2.2,67
2026-12-23,2.3,69
2026-12-23,2.4,88
2026-12-23,2.5,170
2026-12-23,2.6,109
2026-12-23,2.7,231
2026-12-23,2.8,237
2026-12-23,2.9,293
2026-12-23,2.10,348
2026-12-23,2.11,658
2026-12-23,2.12,500
2026-12-23,2.13,962
2026-12-23,2.14,1038
2026-12-23,2.15,2227
2026-12-23,2.16,2774
2026-12-23,2.17,2764
2026-12-23,2.18,7644
2026-12-23,2.19,6050
2026-12-23,2.20,32172
2026-12-23,2.21,22027
2026-12-23,2.22,248717
2026-12-23,2.23,186227
2026-12-24,2.0,269
2026-12-24,2.1,46
2026-12-24,2.2,58
2026-12-24,2.3,79
2026-12-24,2.4,80
2026-12-24,2.5,153
2026-12-24,2.6,121
2026-12-24,2.7,184
2026-12-24,2.8,243
2026-12-24,2.9,277
2026-12-24,2.10,356
2026-12-24,2.11,638
2026-12-24,2.12,491
2026-12-24,2.13,1042
2026-12-24,2.14,940
2026-12-24,2.15,2048
2026-12-24,2.16,2636
2026-12-24,2.17,2649
2026-12-24,2.18,7240
2026-12-24,2.19,5741
2026-12-24,2.20,28258
2026-12-24,2.21,18562
2026-12-24,2.22,182726
2026-12-24,2.23,262681
2026-12-25,2.0,250
2026-12-25,2.1,65
2026-12-25,2.2,61
2026-12-25,2.3,81
2026-12-25,2.4,67
2026-12-25,2.5,146
2026-12-25,2.6,122
2026-12-25,2.7,208
2026-12-25,2.8,206
2026-12-25,2.9,291
2026-12-25,2.10,367
2026-12-25,2.11,637
2026-12-25,2.12,523
2026-12-25,2.13,865
2026-12-25,2.14,975
2026-12-25,2.15,1952
2026-12-25,2.16,2453
2026-12-25,2.17,2470
2026-12-25,2.18,6651
2026-12-25,2.19,5073
2026-12-25,2.20,24836
2026-12-25,2.21,15850
2026-12-25,2.22,138230
2026-12-25,2.23,315217
2026-12-26,2.0,260
2026-12-26,2.1,62
2026-12-26,2.2,66
2026-12-26,2.3,71
2026-12-26,2.4,84
2026-12-26,2.5,149
2026-12-26,2.6,138
2026-12-26,2.7,179
2026-12-26,2.8,239
2026-12-26,2.9,330
2026-12-26,2.10,403
2026-12-26,2.11,644
2026-12-26,2.12,517
2026-12-26,2.13,867
2026-12-26,2.14,983
2026-12-26,2.15,2058
2026-12-26,2.16,2557
2026-12-26,2.17,2597
2026-12-26,2.18,6571
2026-12-26,2.19,5063
2026-12-26,2.20,23520
2026-12-26,2.21,14480
2026-12-26,2.22,114092
2026-12-26,2.23,374663
2026-12-27,2.0,255
2026-12-27,2.1,48
2026-12-27,2.2,66
2026-12-27,2.3,74
2026-12-27,2.4,70
2026-12-27,2.5,175
2026-12-27,2.6,112
2026-12-27,2.7,170
2026-12-27,2.8,226
2026-12-27,2.9,274
2026-12-27,2.10,390
2026-12-27,2.11,643
2026-12-27,2.12,511
2026-12-27,2.13,854
2026-12-27,2.14,925
2026-12-27,2.15,2005
2026-12-27,2.16,2401
2026-12-27,2.17,2395
2026-12-27,2.18,6196
2026-12-27,2.19,4718
2026-12-27,2.20,21279
2026-12-27,2.21,12569
2026-12-27,2.22,89901
2026-12-27,2.23,404737
2026-12-28,2.0,232
2026-12-28,2.1,55
2026-12-28,2.2,50
2026-12-28,2.3,79
2026-12-28,2.4,76
2026-12-28,2.5,140
2026-12-28,2.6,125
2026-12-28,2.7,195
2026-12-28,2.8,226
2026-12-28,2.9,258
2026-12-28,2.10,297
2026-12-28,2.11,556
2026-12-28,2.12,426
2026-12-28,2.13,807
2026-12-28,2.14,840
2026-12-28,2.15,1751
2026-12-28,2.16,2136
2026-12-28,2.17,2156
2026-12-28,2.18,5637
2026-12-28,2.19,4193
2026-12-28,2.20,18169
2026-12-28,2.21,10204
2026-12-28,2.22,68480
2026-12-28,2.23,396329
2026-12-28,2.24,7617
2026-12-29,2.0,202
2026-12-29,2.1,52
2026-12-29,2.2,59
2026-12-29,2.3,74
2026-12-29,2.4,63
2026-12-29,2.5,124
2026-12-29,2.6,88
2026-12-29,2.7,171
2026-12-29,2.8,217
2026-12-29,2.9,253
2026-12-29,2.10,321
2026-12-29,2.11,512
2026-12-29,2.12,432
2026-12-29,2.13,729
2026-12-29,2.14,845
2026-12-29,2.15,1634
2026-12-29,2.16,1987
2026-12-29,2.17,2010
2026-12-29,2.18,5189
2026-12-29,2.19,3892
2026-12-29,2.20,16503
2026-12-29,2.21,9260
2026-12-29,2.22,56487
2026-12-29,2.23,386199
2026-12-29,2.24,34401
2026-12-30,2.0,201
2026-12-30,2.1,61
2026-12-30,2.2,64
2026-12-30,2.3,63
2026-12-30,2.4,74
2026-12-30,2.5,120
2026-12-30,2.6,114
2026-12-30,2.7,167
2026-12-30,2.8,198
2026-12-30,2.9,271
2026-12-30,2.10,278
2026-12-30,2.11,506
2026-12-30,2.12,414
2026-12-30,2.13,816
2026-12-30,2.14,821
2026-12-30,2.15,1645
2026-12-30,2.16,1917
2026-12-30,2.17,1946
2026-12-30,2.18,4901
2026-12-30,2.19,3592
2026-12-30,2.20,14768
2026-12-30,2.21,8066
2026-12-30,2.22,46735
2026-12-30,2.23,381297
2026-12-30,2.24,52263
2026-12-31,2.0,211
2026-12-31,2.1,53
2026-12-31,2.2,57
2026-12-31,2.3,59
2026-12-31,2.4,62
2026-12-31,2.5,127
2026-12-31,2.6,105
2026-12-31,2.7,165
2026-12-31,2.8,213
2026-12-31,2.9,237
2026-12-31,2.10,312
2026-12-31,2.11,521
2026-12-31,2.12,381
2026-12-31,2.13,675
2026-12-31,2.14,822
2026-12-31,2.15,1499
2026-12-31,2.16,1843
2026-12-31,2.17,1765
2026-12-31,2.18,4643
2026-12-31,2.19,3426
2026-12-31,2.20,13484
2026-12-31,2.21,7308
2026-12-31,2.22,39703
2026-12-31,2.23,391237
2026-12-31,2.24,52212
2027-01-01,2.0,207
2027-01-01,2.1,57
2027-01-01,2.2,56
2027-01-01,2.3,72
2027-01-01,2.4,47
2027-01-01,2.5,117
2027-01-01,2.6,89
2027-01-01,2.7,147
2027-01-01,2.8,204
2027-01-01,2.9,242
2027-01-01,2.10,273
2027-01-01,2.11,481
2027-01-01,2.12,372
2027-01-01,2.13,748
2027-01-01,2.14,722
2027-01-01,2.15,1397
2027-01-01,2.16,1867
2027-01-01,2.17,1694
2027-01-01,2.18,4474
2027-01-01,2.19,3242
2027-01-01,2.20,12381
2027-01-01,2.21,6510
2027-01-01,2.22,34106
2027-01-01,2.23,400356
2027-01-01,2.24,52563
2027-01-02,2.0,207
2027-01-02,2.1,68
2027-01-02,2.2,50
2027-01-02,2.3,57
2027-01-02,2.4,63
2027-01-02,2.5,120
2027-01-02,2.6,95
2027-01-02,2.7,176
2027-01-02,2.8,157
2027-01-02,2.9,237
2027-01-02,2.10,320
2027-01-02,2.11,500
2027-01-02,2.12,405
2027-01-02,2.13,714
2027-01-02,2.14,761
2027-01-02,2.15,1478
2027-01-02,2.16,1755
2027-01-02,2.17,1626
2027-01-02,2.18,4276
2027-01-02,2.19,2952
2027-01-02,2.20,12444
2027-01-02,2.21,6239
2027-01-02,2.22,31373
2027-01-02,2.23,420011
2027-01-02,2.24,68316
2027-01-03,2.0,194
2027-01-03,2.1,57
2027-01-03,2.2,48
2027-01-03,2.3,61
2027-01-03,2.4,67
2027-01-03,2.5,131
2027-01-03,2.6,94
2027-01-03,2.7,172
2027-01-03,2.8,196
2027-01-03,2.9,238
2027-01-03,2.10,290
2027-01-03,2.11,477
2027-01-03,2.12,421
2027-01-03,2.13,693
2027-01-03,2.14,757
2027-01-03,2.15,1445
2027-01-03,2.16,1777
2027-01-03,2.17,1659
2027-01-03,2.18,4080
2027-01-03,2.19,2944
2027-01-03,2.20,11313
2027-01-03,2.21,5785
2027-01-03,2.22,27056
2027-01-03,2.23,418335
2027-01-03,2.24,76786
2027-01-04,2.0,205
2027-01-04,2.1,44
2027-01-04,2.2,52
2027-01-04,2.3,60
2027-01-04,2.4,45
2027-01-04,2.5,120
2027-01-04,2.6,84
2027-01-04,2.7,130
2027-01-04,2.8,200
2027-01-04,2.9,200
2027-01-04,2.10,276
2027-01-04,2.11,483
2027-01-04,2.12,363
2027-01-04,2.13,603
2027-01-04,2.14,658
2027-01-04,2.15,1257
2027-01-04,2.16,1534
2027-01-04,2.17,1443
2027-01-04,2.18,3736
2027-01-04,2.19,2557
2027-01-04,2.20,9864
2027-01-04,2.21,4909
2027-01-04,2.22,22840
2027-01-04,2.23,385891
2027-01-04,2.24,85810
2027-01-05,2.0,188
2027-01-05,2.1,43
2027-01-05,2.2,44
2027-01-05,2.3,66
2027-01-05,2.4,43
2027-01-05,2.5,118
2027-01-05,2.6,80
2027-01-05,2.7,145
2027-01-05,2.8,151
2027-01-05,2.9,197
2027-01-05,2.10,253
2027-01-05,2.11,463
2027-01-05,2.12,339
2027-01-05,2.13,601
2027-01-05,2.14,634
2027-01-05,2.15,1233
2027-01-05,2.16,1440
2027-01-05,2.17,1409
2027-01-05,2.18,3402
2027-01-05,2.19,2413
2027-01-05,2.20,8965
2027-01-05,2.21,4453
2027-01-05,2.22,19974
2027-01-05,2.23,382564
2027-01-05,2.24,95207
2027-01-06,2.0,172
2027-01-06,2.1,45
2027-01-06,2.2,50
2027-01-06,2.3,59
2027-01-06,2.4,54
2027-01-06,2.5,116
2027-01-06,2.6,83
2027-01-06,2.7,148
2027-01-06,2.8,153
2027-01-06,2.9,215
2027-01-06,2.10,264
2027-01-06,2.11,400
2027-01-06,2.12,346
2027-01-06,2.13,588
2027-01-06,2.14,558
2027-01-06,2.15,1187
2027-01-06,2.16,1444
2027-01-06,2.17,1329
2027-01-06,2.18,3269
2027-01-06,2.19,2313
2027-01-06,2.20,8403
2027-01-06,2.21,3986
2027-01-06,2.22,17739
2027-01-06,2.23,378787
2027-01-06,2.24,101409
