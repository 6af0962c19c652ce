PAY gw1 #41 len=8 cents=1250 memo=two REFUND gw2 #7 order=00c0ffee cents=300
