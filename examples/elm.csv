1,5000.0000,5000.0000,100.0000,BRASS CAP
2,5062.3192,5388.7229,103.4203,HUB
101,5020.4997,5035.1996,100.6001,HYDRANT
3,5411.8723,5421.0473,108.1473,HUB
102,5101.2096,5440.9028,104.1003,IRON PIN
4,5455.2074,4968.4391,104.7194,NAIL
103,5450.3025,5460.7976,108.9974,"IRON PIN, BENT"
5,5600.4023,5580.1974,111.2976,SPUR
104,5633.1024,5561.6972,111.8977,FENCE CORNER
