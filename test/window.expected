Summary { strikes: 222119, jams: 74, heard: 59102706.95267453, drawn: -1288374945.3333325 }, with 320 solutions kept
1653243847/28431000
1653243847/28431000
1047509345891/3013686000
Summary { strikes: 58534, jams: 19, heard: 14410772.274750497, drawn: -108341059.70608355 }, with 298 solutions kept
350/27
350/27
221887/2862
Summary { strikes: 1455, jams: 1, heard: 81896.05582589784, drawn: -38845.74480651207 }, with 168 solutions kept
1276631/3280500
1276631/3280500
8393468221359707597447955093491521344930879313591430406180368224536788569354855311156883767221963235419731/10154800306185086334724553265848404133299165962988369250888911067414566756157214370626995581810163806905000
Forecasts { jams: 0, loose: 0, speeds: -162533.1094612399 }
Summary { strikes: 7507, jams: 2, heard: 710311.2502384058, drawn: -1354014.2736550525 }, with 1839 solutions kept
112/81
112/81
2681374703/320901750
Forecasts { jams: 0, loose: 0, speeds: -189089.69835222987 }
Summary { strikes: 5123, jams: 1, heard: 580486.3550073272, drawn: -481395.8398510545 }, with 931 solutions kept
52/45
52/45
16678/2385
Forecasts { jams: 0, loose: 76657, speeds: -50520.88652088156 }
Summary { strikes: 1455, jams: 1, heard: 81896.05582589784, drawn: -38845.74480651207 }, with 2134 solutions kept
1276631/3280500
1276631/3280500
8393468221359707597447955093491521344930879313591430406180368224536788569354855311156883767221963235419731/10154800306185086334724553265848404133299165962988369250888911067414566756157214370626995581810163806905000
