Summary { strikes: 222119, jams: 74, heard: 59102706.95267453, drawn: -1288374945.3333325 }, with 329209 combinations
1653243847/28431000
1653243847/28431000
1047509345891/3013686000
Summary { strikes: 58534, jams: 19, heard: 14410772.274750497, drawn: -108341059.70608355 }, with 94209 combinations
350/27
350/27
221887/2862
Summary { strikes: 1455, jams: 1, heard: 81896.05582589784, drawn: -38845.74480651207 }, with 2496 combinations
1276631/3280500
1276631/3280500
8393468221359707597447955093491521344930879313591430406180368224536788569354855311156883767221963235419731/10154800306185086334724553265848404133299165962988369250888911067414566756157214370626995581810163806905000
