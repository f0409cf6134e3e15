observer,north_km,saw,predicted,vanished,returned,error_s,remarks
Tomas Brandt,21,blink,02:14:42.40,02:14:40.35,02:14:50.54,0.08,Video stamped by my laptop. No internet at the site.
Amara Okafor,-8,blink,02:13:59.00,02:13:53.86,02:14:04.44,0.02,"GPS time inserter, steady air."
Ines Carvalho,39.5,blink,02:15:14.20,02:15:11.76,02:15:19.92,0.04,Both edges were sharp.
Wen Zhao,71,miss,,,,,Recorded for six minutes. The star never wavered.
Hugh Petrie,-15,blink,02:14:47.00,02:14:44.90,02:14:49.60,0.3,"By eye with a stopwatch, through thin cloud."
Sunniva Berg,-36,blink,02:14:21.40,02:14:16.99,02:14:24.53,0.04,GPS camera at the school observatory.
Ravi Menon,8,blink,02:14:33.10,02:14:28.41,02:14:38.99,0.02,
Colm Dwyer,30,miss,,,,,"My first try. The field was crowded, but I think I had the right star."
Noor Haddad,52,blink,02:15:41.50,02:15:40.64,02:15:46.14,0.08,Unattended station by the roadside.
Pia Lindqvist,-22.5,blink,02:14:56.80,02:14:51.77,02:15:01.35,0.04,
Mateo Ruiz,-47,blink,02:13:37.70,02:13:34.20,02:13:39.48,0.08,Some wind shake.
Grace Adeyemi,-64,miss,,,,,"Clear sky, and no dip at all."
