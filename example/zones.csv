zone,base_fare,price_sensitivity
Sudirman,12000,0.5
Kuningan,12000,0.5
Kota Tua,14000,0.8
Kemang,14000,0.6
Cawang,14000,0.9
Depok,22000,1.1
Bekasi,22000,1.1
Tangerang,22000,1.1
