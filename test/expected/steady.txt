pos  zone             air    kW   cart  surface   core  water%  firing
  0  drying            76     5    120       58     54    0.90       0
  1  drying           105     5    119       88     83    0.57       0
  2  drying           133     5    118      116    111    0.15       0
  3  drying           166     5    117      151    148    0.00       0
  4  drying           199     0    116      187    184    0.00       0
  5  drying           251     0    115      236    232    0.00       0
  6  preheat          319     8    114      304    298    0.00       0
  7  preheat          379     8    113      367    362    0.00       0
  8  preheat          438     8    112      428    423    0.00       0
  9  preheat          494     8    111      486    481    0.00       0
 10  preheat          549     8    110      542    538    0.00       0
 11  preheat          603     8    109      598    593    0.00       0
 12  preheat          659     8    108      654    649    0.00       0
 13  preheat          716     8    107      711    707    0.00       0
 14  preheat          778     8    106      774    769    0.00       0
 15  preheat          847     8    105      843    838    0.00       0
 16  preheat          929     8    104      925    918    0.00       0
 17  preheat         1026     8    103     1023   1016    0.00       0
 18  ramp            1130     0    102     1129   1126    0.00       2
 19  firing          1200    10    101     1200   1200    0.00      17
 20  firing          1200     9    100     1200   1200    0.00      37
 21  firing          1200     9     99     1200   1200    0.00      57
 22  firing          1200    42     98     1200   1200    0.00      77
 23  tempering       1080    43     97     1081   1085    0.00      80
 24  slow cooling     934     0     96      940    951    0.00      81
 25  slow cooling     814     0     95      820    830    0.00      81
 26  slow cooling     709     0     94      716    724    0.00      81
 27  slow cooling     617     0     93      625    632    0.00      81
 28  slow cooling     536     0     92      545    551    0.00      81
 29  slow cooling     466     0     91      476    481    0.00      81
 30  slow cooling     404     0     90      414    419    0.00      81
 31  slow cooling     349     0     89      360    364    0.00      81
 32  slow cooling     300     0     88      311    315    0.00      81
 33  slow cooling     256     0     87      267    271    0.00      81
 34  slow cooling     214     0     86      226    229    0.00      81
 35  final cooling    175     0     85      187    191    0.00      81
 36  final cooling    144     0     84      155    158    0.00      81
 37  final cooling    119     0     83      129    131    0.00      81
 38  final cooling     97     0     82      106    108    0.00      81
 39  final cooling     77     0     81       85     87    0.00      81
 40  final cooling     58     0     80       66     68    0.00      81
 41  final cooling     39     0     79       47     49    0.00      81
cart 79: sound, fired for 81 minutes
cart 80: sound, fired for 81 minutes
cart 81: sound, fired for 81 minutes
cart 82: sound, fired for 81 minutes
cart 83: sound, fired for 81 minutes
cart 84: sound, fired for 81 minutes
cart 85: sound, fired for 81 minutes
cart 86: sound, fired for 81 minutes
cart 87: sound, fired for 81 minutes
cart 88: sound, fired for 81 minutes
cart 89: sound, fired for 81 minutes
cart 90: sound, fired for 81 minutes
cart 91: sound, fired for 81 minutes
cart 92: sound, fired for 81 minutes
cart 93: sound, fired for 81 minutes
cart 94: sound, fired for 81 minutes
cart 95: sound, fired for 81 minutes
cart 96: sound, fired for 81 minutes
cart 97: sound, fired for 81 minutes
cart 98: sound, fired for 81 minutes
cart 99: sound, fired for 81 minutes
cart 100: sound, fired for 81 minutes
cart 101: sound, fired for 81 minutes
cart 102: sound, fired for 81 minutes
cart 103: sound, fired for 81 minutes
cart 104: sound, fired for 81 minutes
cart 105: sound, fired for 81 minutes
cart 106: sound, fired for 81 minutes
cart 107: sound, fired for 81 minutes
cart 108: sound, fired for 81 minutes
cart 109: sound, fired for 81 minutes
cart 110: sound, fired for 81 minutes
cart 111: sound, fired for 81 minutes
cart 112: sound, fired for 81 minutes
cart 113: sound, fired for 81 minutes
cart 114: sound, fired for 81 minutes
cart 115: sound, fired for 81 minutes
cart 116: sound, fired for 81 minutes
cart 117: sound, fired for 81 minutes
cart 118: sound, fired for 81 minutes
cart 119: sound, fired for 81 minutes
cart 120: sound, fired for 81 minutes
cart 121: sound, fired for 81 minutes
cart 122: sound, fired for 81 minutes
cart 123: sound, fired for 81 minutes
cart 124: sound, fired for 81 minutes
cart 125: sound, fired for 81 minutes
cart 126: sound, fired for 81 minutes
cart 127: sound, fired for 81 minutes
cart 128: sound, fired for 81 minutes
cart 129: sound, fired for 81 minutes
cart 130: sound, fired for 81 minutes
cart 131: sound, fired for 81 minutes
cart 132: sound, fired for 81 minutes
cart 133: sound, fired for 81 minutes
cart 134: sound, fired for 81 minutes
cart 135: sound, fired for 81 minutes
cart 136: sound, fired for 81 minutes
cart 137: sound, fired for 81 minutes
cart 138: sound, fired for 81 minutes
