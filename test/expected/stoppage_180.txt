pos  zone             air    kW   cart  surface   core  water%  firing
  0  drying           222     0    120      214    211    0.00       0
  1  drying           265     0    119      255    252    0.00       0
  2  drying           320     0    118      309    306    0.00       0
  3  drying           384     0    117      375    371    0.00       0
  4  drying           457     0    116      449    444    0.00       0
  5  drying           534     0    115      527    523    0.00       0
  6  preheat          613     8    114      608    604    0.00       0
  7  preheat          665     8    113      660    656    0.00       0
  8  preheat          717     8    112      713    709    0.00       0
  9  preheat          772     8    111      769    764    0.00       0
 10  preheat          829     8    110      826    822    0.00       0
 11  preheat          888     8    109      885    881    0.00       0
 12  preheat          946     8    108      944    940    0.00       0
 13  preheat          997     8    107      996    993    0.00       0
 14  preheat         1035     8    106     1034   1033    0.00       0
 15  preheat         1055     0    105     1055   1054    0.00       1
 16  preheat         1091     0    104     1091   1091    0.00       4
 17  preheat         1131     0    103     1131   1130    0.00      15
 18  ramp            1166     0    102     1166   1166    0.00      59
 19  firing          1200     9    101     1200   1200    0.00     197
 20  firing          1200     9    100     1200   1200    0.00     217
 21  firing          1200     9     99     1200   1200    0.00     237
 22  firing          1200    42     98     1200   1200    0.00     257
 23  tempering       1080   182     97     1080   1080    0.00      87
 24  slow cooling     450     0     96      460    465    0.00      81
 25  slow cooling     391     0     95      401    406    0.00      81
 26  slow cooling     339     0     94      349    353    0.00      81
 27  slow cooling     293     0     93      303    307    0.00      81
 28  slow cooling     252     0     92      262    265    0.00      81
 29  slow cooling     215     0     91      225    227    0.00      81
 30  slow cooling     181     0     90      191    193    0.00      81
 31  slow cooling     151     0     89      160    162    0.00      81
 32  slow cooling     124     0     88      132    134    0.00      81
 33  slow cooling      99     0     87      107    109    0.00      81
 34  slow cooling      79     0     86       85     87    0.00      81
 35  final cooling     62     0     85       67     68    0.00      81
 36  final cooling     50     0     84       54     55    0.00      81
 37  final cooling     40     0     83       43     44    0.00      81
 38  final cooling     32     0     82       34     35    0.00      81
 39  final cooling     26     0     81       27     28    0.00      81
 40  final cooling     22     0     80       23     23    0.00      81
 41  final cooling     20     0     79       21     21    0.00      81
cart 79: sound, fired for 81 minutes
cart 80: sound, fired for 81 minutes
cart 81: sound, fired for 81 minutes
cart 82: sound, fired for 81 minutes
cart 83: sound, fired for 81 minutes
cart 84: sound, fired for 81 minutes
cart 85: sound, fired for 81 minutes
cart 86: sound, fired for 81 minutes
cart 87: sound, fired for 81 minutes
cart 88: sound, fired for 81 minutes
cart 89: sound, fired for 81 minutes
cart 90: sound, fired for 81 minutes
cart 91: sound, fired for 81 minutes
cart 92: sound, fired for 81 minutes
cart 93: sound, fired for 81 minutes
cart 94: sound, fired for 81 minutes
cart 95: sound, fired for 81 minutes
cart 96: sound, fired for 81 minutes
cart 97: crack_risk, fired for 87 minutes
    cooling_shock at position 24 (slow cooling), 660 minutes in: surface 1005, core 1078
    quartz_shock at position 25 (slow cooling), 680 minutes in: surface 593, core 664
cart 98: crack_risk, fired for 260 minutes
    too_much_firing at position 22 (firing), 533 minutes in: surface 1200, core 1200
    cooling_shock at position 24 (slow cooling), 660 minutes in: surface 1007, core 1078
cart 99: crack_risk, fired for 260 minutes
    too_much_firing at position 21 (firing), 533 minutes in: surface 1200, core 1200
    cooling_shock at position 24 (slow cooling), 660 minutes in: surface 1007, core 1078
    quartz_shock at position 26 (slow cooling), 700 minutes in: surface 563, core 593
cart 100: crack_risk, fired for 260 minutes
    too_much_firing at position 20 (firing), 533 minutes in: surface 1200, core 1200
    cooling_shock at position 24 (slow cooling), 660 minutes in: surface 1007, core 1077
    quartz_shock at position 26 (slow cooling), 700 minutes in: surface 593, core 625
cart 101: crack_risk, fired for 260 minutes
    too_much_firing at position 19 (firing), 533 minutes in: surface 1200, core 1200
    cooling_shock at position 24 (slow cooling), 660 minutes in: surface 1006, core 1077
    quartz_shock at position 26 (slow cooling), 700 minutes in: surface 593, core 642
cart 102: crack_risk, fired for 139 minutes
    cooling_shock at position 24 (slow cooling), 660 minutes in: surface 1005, core 1076
    quartz_shock at position 26 (slow cooling), 701 minutes in: surface 593, core 644
cart 103: crack_risk, fired for 99 minutes
    cooling_shock at position 24 (slow cooling), 660 minutes in: surface 1006, core 1076
cart 104: crack_risk, fired for 88 minutes
    cooling_shock at position 24 (slow cooling), 660 minutes in: surface 1005, core 1076
    quartz_shock at position 27 (slow cooling), 720 minutes in: surface 526, core 556
cart 105: crack_risk, fired for 84 minutes
    cooling_shock at position 24 (slow cooling), 660 minutes in: surface 1004, core 1075
    quartz_shock at position 27 (slow cooling), 720 minutes in: surface 540, core 570
cart 106: crack_risk, fired for 83 minutes
    cooling_shock at position 24 (slow cooling), 660 minutes in: surface 1005, core 1075
    quartz_shock at position 27 (slow cooling), 720 minutes in: surface 552, core 582
cart 107: crack_risk, fired for 82 minutes
    cooling_shock at position 24 (slow cooling), 660 minutes in: surface 1004, core 1075
    quartz_shock at position 27 (slow cooling), 720 minutes in: surface 563, core 593
cart 108: crack_risk, fired for 82 minutes
    cooling_shock at position 24 (slow cooling), 660 minutes in: surface 1005, core 1075
    quartz_shock at position 27 (slow cooling), 720 minutes in: surface 572, core 603
cart 109: crack_risk, fired for 82 minutes
    cooling_shock at position 24 (slow cooling), 660 minutes in: surface 1004, core 1074
    quartz_shock at position 27 (slow cooling), 720 minutes in: surface 581, core 612
cart 110: crack_risk, fired for 82 minutes
    cooling_shock at position 24 (slow cooling), 660 minutes in: surface 1003, core 1074
    quartz_shock at position 27 (slow cooling), 720 minutes in: surface 589, core 619
cart 111: crack_risk, fired for 81 minutes
    cooling_shock at position 24 (slow cooling), 660 minutes in: surface 1003, core 1073
    quartz_shock at position 27 (slow cooling), 720 minutes in: surface 593, core 625
cart 112: crack_risk, fired for 81 minutes
    cooling_shock at position 24 (slow cooling), 660 minutes in: surface 1003, core 1073
    quartz_shock at position 27 (slow cooling), 720 minutes in: surface 593, core 629
cart 113: crack_risk, fired for 81 minutes
    cooling_shock at position 24 (slow cooling), 660 minutes in: surface 1002, core 1072
    quartz_shock at position 27 (slow cooling), 721 minutes in: surface 593, core 630
cart 114: crack_risk, fired for 81 minutes
    cooling_shock at position 24 (slow cooling), 660 minutes in: surface 1001, core 1071
    quartz_shock at position 27 (slow cooling), 721 minutes in: surface 593, core 631
cart 115: crack_risk, fired for 81 minutes
    cooling_shock at position 24 (slow cooling), 660 minutes in: surface 1000, core 1070
    quartz_shock at position 27 (slow cooling), 722 minutes in: surface 593, core 628
cart 116: sound, fired for 81 minutes
cart 117: sound, fired for 81 minutes
cart 118: sound, fired for 81 minutes
cart 119: sound, fired for 81 minutes
cart 120: sound, fired for 81 minutes
cart 121: sound, fired for 81 minutes
cart 122: sound, fired for 81 minutes
cart 123: sound, fired for 81 minutes
cart 124: sound, fired for 81 minutes
cart 125: sound, fired for 81 minutes
cart 126: sound, fired for 81 minutes
cart 127: sound, fired for 81 minutes
cart 128: sound, fired for 81 minutes
cart 129: sound, fired for 81 minutes
cart 130: sound, fired for 81 minutes
cart 131: sound, fired for 81 minutes
cart 132: sound, fired for 81 minutes
cart 133: sound, fired for 81 minutes
cart 134: sound, fired for 81 minutes
cart 135: sound, fired for 81 minutes
cart 136: sound, fired for 81 minutes
cart 137: sound, fired for 81 minutes
cart 138: sound, fired for 81 minutes
