# A sample owner's file. The numbers are made up.
trigger 70
trigger 300 50   # joints may wear further
importance 310 5

# The price of making one unit good, from fair, poor and severe.
cost 12   40    150  400
cost 107  60    250  900
cost 300  20.50 120  350
cost 310  300   900 2500

# Each row says where a state's quantity is a year later, in thousandths:
# good, fair, poor, severe.
table 12
  950  45   5    0   # from good
    0 940  55    5   # from fair
    0   0 920   80   # from poor
    0   0   0 1000   # from severe

table 107 330
  970  30   0    0
    0 965  35    0
    0   0 950   50
    0   0   0 1000

table 300
  880 100  20    0
    0 850 130   20
    0   0 800  200
    0   0   0 1000

table 310
  975  25   0    0
    0 970  30    0
    0   0 960   40
    0   0   0 1000
