# ELEMENT  TOTAL  GOOD  FAIR  POOR  SEVERE
span 1
12     320.5  280  35.5   5  0
107    120    100  20     0  0
strip   11      6   4     1  0
elast    8      7   1     0  0
330     60     55   5     0  0

span 2
12     410    250  120   35  5
107    152    140   10    2  0
elast    8      6    1    1  0
330     76     70    6    0  0
