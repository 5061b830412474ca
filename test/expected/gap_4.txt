cart 79: sound, fired for 81 minutes
cart 80: sound, fired for 81 minutes
cart 81: sound, fired for 81 minutes
cart 82: sound, fired for 81 minutes
pos  zone             air    kW   cart  surface   core  water%  firing
  0  drying           171     5    gap
  1  drying           177     5    gap
  2  drying           180     0    gap
  3  drying           185     0    gap
  4  drying           199     0    120      187    184    0.00       0
  5  drying           250     0    119      236    232    0.00       0
  6  preheat          319     8    118      303    298    0.00       0
  7  preheat          379     8    117      367    362    0.00       0
  8  preheat          437     8    116      427    422    0.00       0
  9  preheat          494     8    115      486    481    0.00       0
 10  preheat          549     8    114      542    537    0.00       0
 11  preheat          603     8    113      597    593    0.00       0
 12  preheat          658     8    112      653    649    0.00       0
 13  preheat          715     8    111      711    706    0.00       0
 14  preheat          777     8    110      773    768    0.00       0
 15  preheat          847     8    109      843    837    0.00       0
 16  preheat          928     8    108      925    918    0.00       0
 17  preheat         1026     8    107     1023   1016    0.00       0
 18  ramp            1130     0    106     1129   1126    0.00       2
 19  firing          1200    10    105     1200   1200    0.00      17
 20  firing          1200     9    104     1200   1200    0.00      37
 21  firing          1200     9    103     1200   1200    0.00      57
 22  firing          1200    42    102     1200   1200    0.00      77
 23  tempering       1080    43    101     1081   1085    0.00      80
 24  slow cooling     934     0    100      940    951    0.00      81
 25  slow cooling     814     0     99      821    830    0.00      81
 26  slow cooling     709     0     98      717    725    0.00      81
 27  slow cooling     617     0     97      626    633    0.00      81
 28  slow cooling     537     0     96      546    552    0.00      81
 29  slow cooling     467     0     95      477    482    0.00      81
 30  slow cooling     405     0     94      415    420    0.00      81
 31  slow cooling     351     0     93      361    365    0.00      81
 32  slow cooling     302     0     92      313    316    0.00      81
 33  slow cooling     257     0     91      268    272    0.00      81
 34  slow cooling     216     0     90      227    231    0.00      81
 35  final cooling    176     0     89      189    192    0.00      81
 36  final cooling    145     0     88      157    159    0.00      81
 37  final cooling    120     0     87      130    132    0.00      81
 38  final cooling     97     0     86      107    109    0.00      81
 39  final cooling     77     0     85       86     88    0.00      81
 40  final cooling     58     0     84       67     68    0.00      81
 41  final cooling     39     0     83       47     49    0.00      81
cart 83: sound, fired for 81 minutes
cart 84: sound, fired for 81 minutes
cart 85: sound, fired for 81 minutes
cart 86: sound, fired for 81 minutes
cart 87: sound, fired for 81 minutes
cart 88: sound, fired for 81 minutes
cart 89: sound, fired for 81 minutes
cart 90: sound, fired for 81 minutes
cart 91: sound, fired for 81 minutes
cart 92: sound, fired for 81 minutes
cart 93: sound, fired for 81 minutes
cart 94: sound, fired for 81 minutes
cart 95: sound, fired for 81 minutes
cart 96: sound, fired for 81 minutes
cart 97: sound, fired for 81 minutes
cart 98: sound, fired for 81 minutes
cart 99: sound, fired for 81 minutes
cart 100: sound, fired for 81 minutes
cart 101: sound, fired for 81 minutes
cart 102: sound, fired for 81 minutes
cart 103: sound, fired for 81 minutes
cart 104: sound, fired for 81 minutes
cart 105: sound, fired for 81 minutes
cart 106: sound, fired for 81 minutes
cart 107: sound, fired for 81 minutes
cart 108: sound, fired for 81 minutes
cart 109: sound, fired for 81 minutes
cart 110: sound, fired for 81 minutes
cart 111: sound, fired for 81 minutes
cart 112: sound, fired for 81 minutes
cart 113: sound, fired for 81 minutes
cart 114: sound, fired for 81 minutes
cart 115: sound, fired for 81 minutes
cart 116: sound, fired for 81 minutes
cart 117: sound, fired for 81 minutes
cart 118: sound, fired for 81 minutes
cart 119: sound, fired for 81 minutes
cart 120: sound, fired for 81 minutes
cart 121: crack_risk, fired for 83 minutes
    cooling_shock at position 24 (slow cooling), 480 minutes in: surface 1007, core 1078
    quartz_shock at position 26 (slow cooling), 520 minutes in: surface 592, core 622
cart 122: crack_risk, fired for 81 minutes
    cooling_shock at position 24 (slow cooling), 480 minutes in: surface 1005, core 1077
    quartz_shock at position 26 (slow cooling), 522 minutes in: surface 593, core 633
cart 123: crack_risk, fired for 81 minutes
    cooling_shock at position 24 (slow cooling), 480 minutes in: surface 1005, core 1077
    quartz_shock at position 27 (slow cooling), 541 minutes in: surface 525, core 555
cart 124: crack_risk, fired for 81 minutes
    cooling_shock at position 24 (slow cooling), 480 minutes in: surface 1004, core 1076
    quartz_shock at position 27 (slow cooling), 540 minutes in: surface 544, core 574
cart 125: crack_risk, fired for 81 minutes
    cooling_shock at position 24 (slow cooling), 480 minutes in: surface 1005, core 1076
    quartz_shock at position 27 (slow cooling), 540 minutes in: surface 559, core 589
cart 126: crack_risk, fired for 81 minutes
    cooling_shock at position 24 (slow cooling), 480 minutes in: surface 1005, core 1075
    quartz_shock at position 27 (slow cooling), 540 minutes in: surface 572, core 602
cart 127: crack_risk, fired for 81 minutes
    cooling_shock at position 24 (slow cooling), 480 minutes in: surface 1005, core 1075
    quartz_shock at position 27 (slow cooling), 540 minutes in: surface 583, core 613
cart 128: crack_risk, fired for 81 minutes
    cooling_shock at position 24 (slow cooling), 480 minutes in: surface 1003, core 1074
    quartz_shock at position 27 (slow cooling), 540 minutes in: surface 592, core 623
cart 129: crack_risk, fired for 81 minutes
    cooling_shock at position 24 (slow cooling), 480 minutes in: surface 1003, core 1074
    quartz_shock at position 27 (slow cooling), 540 minutes in: surface 593, core 627
cart 130: crack_risk, fired for 81 minutes
    cooling_shock at position 24 (slow cooling), 480 minutes in: surface 1003, core 1073
    quartz_shock at position 27 (slow cooling), 541 minutes in: surface 593, core 629
cart 131: crack_risk, fired for 81 minutes
    cooling_shock at position 24 (slow cooling), 480 minutes in: surface 1002, core 1072
    quartz_shock at position 27 (slow cooling), 541 minutes in: surface 593, core 629
cart 132: crack_risk, fired for 81 minutes
    cooling_shock at position 24 (slow cooling), 480 minutes in: surface 1001, core 1071
    quartz_shock at position 27 (slow cooling), 542 minutes in: surface 593, core 624
cart 133: crack_risk, fired for 81 minutes
    cooling_shock at position 24 (slow cooling), 480 minutes in: surface 999, core 1069
cart 134: sound, fired for 81 minutes
cart 135: sound, fired for 81 minutes
cart 136: sound, fired for 81 minutes
cart 137: sound, fired for 81 minutes
cart 138: sound, fired for 81 minutes
