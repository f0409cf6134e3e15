observer,north_km,saw,predicted,vanished,returned,error_s,remarks
Lena Fischer,-14,blink,23:59:57.00,23:59:55.80,23:59:59.24,0.04,
Omar Said,-6.5,blink,00:00:03.50,00:00:01.54,00:00:06.04,0.04,GPS time inserter.
Yuki Mori,1,blink,23:59:50.00,23:59:47.60,23:59:52.55,0.02,
Beth Carver,7,blink,23:59:59.50,23:59:56.95,00:00:01.73,0.04,The blink ran across midnight.
Jon Eriksen,19,miss,,,,,"Certain of the star, and the recording is clean. Could the north end be flat?"
