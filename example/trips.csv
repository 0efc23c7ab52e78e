from,to,trips_per_hour,minutes
Sudirman,Sudirman,295,10
Sudirman,Kuningan,205,11
Sudirman,Kota Tua,55,20
Sudirman,Kemang,55,17
Sudirman,Cawang,40,19
Sudirman,Depok,10,36
Sudirman,Bekasi,5,38
Sudirman,Tangerang,5,41
Kuningan,Sudirman,290,13
Kuningan,Kuningan,250,10
Kuningan,Kota Tua,60,22
Kuningan,Kemang,65,16
Kuningan,Cawang,60,15
Kuningan,Depok,10,34
Kuningan,Bekasi,10,34
Kuningan,Tangerang,5,45
Kota Tua,Sudirman,320,24
Kota Tua,Kuningan,200,27
Kota Tua,Kota Tua,230,10
Kota Tua,Kemang,65,29
Kota Tua,Cawang,55,29
Kota Tua,Depok,10,49
Kota Tua,Bekasi,10,44
Kota Tua,Tangerang,10,40
Kemang,Sudirman,490,20
Kemang,Kuningan,380,19
Kemang,Kota Tua,65,36
Kemang,Kemang,215,11
Kemang,Cawang,125,18
Kemang,Depok,40,26
Kemang,Bekasi,20,38
Kemang,Tangerang,10,44
Cawang,Sudirman,485,23
Cawang,Kuningan,495,17
Cawang,Kota Tua,80,36
Cawang,Kemang,135,22
Cawang,Cawang,220,11
Cawang,Depok,35,32
Cawang,Bekasi,45,27
Cawang,Tangerang,10,52
Depok,Sudirman,495,45
Depok,Kuningan,405,43
Depok,Kota Tua,65,62
Depok,Kemang,270,32
Depok,Cawang,155,40
Depok,Depok,325,14
Depok,Bekasi,60,44
Depok,Tangerang,20,56
Bekasi,Sudirman,505,47
Bekasi,Kuningan,490,42
Bekasi,Kota Tua,110,55
Bekasi,Kemang,135,47
Bekasi,Cawang,260,33
Bekasi,Depok,70,44
Bekasi,Bekasi,370,14
Bekasi,Tangerang,10,72
Tangerang,Sudirman,255,52
Tangerang,Kuningan,140,57
Tangerang,Kota Tua,95,50
Tangerang,Kemang,60,55
Tangerang,Cawang,25,66
Tangerang,Depok,10,71
Tangerang,Bekasi,5,92
Tangerang,Tangerang,160,16
