# Each line has a search's popularity, and then the search.
5400 bicicleta
3100 bicicleta eléctrica
2900 "bicicleta de montaña"
2400 bici
1900 bicicleta -eléctrica <300
1600 "bicicleta de carretera"
1300 bicicleta niño
1250 bicicleta <150
1100 mtb 29
980 bicicleta aluminio
940 bicicleta plegable
870 casco bicicleta
820 bicicleta "frenos de disco"
760 bicicleta mujer
720 orbea 29
690 bicicleta "segunda mano"
640 bicicleta eléctrica plegable
610 bicicleta montaña -niño -infantil
560 bicicleta shimano
520 bicicleta "talla M"
480 bicicleta con luces
450 bicicleta montaña >=100 <=250
410 bicicleta "doble suspensión"
390 bicicleta negociable
350 bicicleta -mtb -carretera
330 bicicleta carbono >800
310 bicicleta madrid
280 candados
260 bicicleta "como nueva" -"segunda mano"
240 bicicleta sin golpes
210 orbea aluminio -mtb
180 bicicleta "21 velocidades"
150 bicicleta con cesta
120 mtb aluminio <200
90 sillines gel
