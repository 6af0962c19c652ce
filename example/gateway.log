teas end=gw1#41
REFUND gw1 #42 REFUND gw2 #8 order=0000beef cents=99
order=0000cafe cents=5000
