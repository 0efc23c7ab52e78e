zone,fare
Sudirman,12000
Kuningan,12000
Kota Tua,17000
Kemang,16000
Cawang,16500
Depok,30000
Bekasi,30000
Tangerang,35000
