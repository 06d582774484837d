# Millbrook, a made-up neighborhood. Junctions are lettered from west to east, and numbered from
# south to north.

start "Dental practice" d4 north-east
refill "Library" b6 south-east
refill "Chapel car park" c2 north-east
refill "Sam's driveway" f6 north-west
refill "Corner shop" g3 south-west
refill "Bowling green" h7 south-west

crossing b4 toward c4
crossing d4 toward e4
crossing g4 toward f4
crossing e2 toward e3
crossing e5 toward e6
crossing e4 toward e5

street "Brook Road" a1 b1 140 left 17 right 19 no-ads 1
street "Brook Road" c1 d1 150 left 18 right 20 no-ads 2
street "Brook Road" d1 e1 160 left 23 no-ads 2 right 22
street "Brook Road" e1 f1 155 left 22 no-ads 2 right 21
street "Brook Road" f1 g1 155 left 22 right 20 no-ads 1
street "Brook Road" g1 h1 145 left 17 no-ads 1 right 17

street "Albert Road" a2 b2 150 left 20 right 19 no-ads 1
street "Albert Road" b2 c2 156 left 29 no-ads 1 right 26
street "Albert Road" d2 e2 151 left 28 no-ads 1 right 29
street "Albert Road" e2 f2 156 left 27 no-ads 1 right 30
street "Albert Road" f2 g2 145 left 27 right 27
street "Albert Road" g2 h2 141 left 18 right 18

street "Chapel Street" a3 b3 156 left 20 no-ads 2 right 20
street "Chapel Street" b3 c3 145 left 27 no-ads 1 right 25
street "Chapel Street" c3 d3 155 left 28 right 27 no-ads 1
street "Chapel Street" d3 e3 156 left 30 right 30 no-ads 1
street "Chapel Street" e3 f3 155 left 28 right 30 no-ads 1
street "Chapel Street" f3 g3 145 left 140 no-ads 22 right 24 no-ads 1
street "Chapel Street" g3 h3 160 left 23 no-ads 1 right 22 no-ads 1

street "High Street" a4 b4 170 left 24 right 24 no-ads 2 busy
street "High Street" b4 c4 130 left 25 right 23 busy
street "High Street" c4 d4 170 left 30 no-ads 1 right 30 busy
street "High Street" d4 e4 140 left 25 no-ads 1 right 23 busy
street "High Street" e4 f4 150 left 25 no-ads 1 right 26 no-ads 1 busy
street "High Street" f4 g4 140 left 23 right 27 busy
street "High Street" g4 h4 160 left 19 right 23 no-ads 1 busy
street "High Street" h4 east 200 left 3 right 2 busy

street "Mill Road" b5 c5 155 left 27 no-ads 2 right 28
street "Mill Road" c5 d5 150 left 29 right 28
street "Mill Road" d5 e5 140 left 23 no-ads 1 right 26 no-ads 1
street "Mill Road" e5 f5 145 left 27 right 24
street "Mill Road" g5 h5 160 left 19 no-ads 2 right 21 no-ads 2

street "Orchard Way" a6 b6 171 left 23 no-ads 1 right 22 no-ads 1
street "Orchard Way" b6 c6 141 left 17 right 21
street "Orchard Way" c6 d6 151 left 0 right 19 no-ads 2
street "Orchard Way" d6 e6 151 left 22 right 22
street "Orchard Way" e6 f6 146 left 17 no-ads 2 right 19 no-ads 1
street "Orchard Way" f6 g6 160 left 21 right 21
street "Orchard Way" g6 h6 155 left 23 no-ads 1 right 23

street "Park Avenue" a7 b7 151 left 19 no-ads 1 right 19
street "Park Avenue" b7 c7 150 left 21 no-ads 2 right 19
street "Park Avenue" c7 d7 166 left 24 no-ads 1 right 0
street "Park Avenue" d7 e7 141 left 19 no-ads 2 right 17
street "Park Avenue" e7 f7 160 left 21 no-ads 1 right 21
street "Park Avenue" f7 g7 140 left 21 right 20 no-ads 2
street "Park Avenue" g7 h7 160 left 21 right 19

street "Ash Grove" a1 a2 115 left 13 right 16
street "Ash Grove" a2 a3 141 left 19 right 20 no-ads 1
street "Ash Grove" a3 a4 110 left 17 right 16 no-ads 2
street "Ash Grove" a4 a5 130 left 17 no-ads 2 right 15 no-ads 2
street "Ash Grove" a5 a6 120 left 14 no-ads 1 right 15 no-ads 1
street "Ash Grove" a6 a7 100 left 12 no-ads 1 right 13

street "Beech Road" b1 b2 106 left 15 no-ads 1 right 15 no-ads 2
street "Beech Road" b2 b3 120 left 20 no-ads 2 right 21
street "Beech Road" b4 b5 110 left 19 right 19 no-ads 1
street "Beech Road" b5 b6 120 left 23 no-ads 2 right 21 no-ads 1
street "Beech Road" b6 b7 141 left 21 no-ads 1 right 19

street "Cedar Road" c1 c2 117 left 18 no-ads 1 right 15
street "Cedar Road" c2 c3 112 left 18 no-ads 2 right 18 no-ads 1
street "Cedar Road" c3 c4 125 left 22 no-ads 1 right 22
street "Cedar Road" c5 c6 130 left 22 right 23
street "Cedar Road" c6 c7 125 left 19 right 0

street "Elm Street" d1 d2 120 left 18 right 16 no-ads 1
street "Elm Street" d2 d3 100 left 19 right 16 no-ads 2
street "Elm Street" d3 d4 131 left 24 no-ads 1 right 26 no-ads 1
street "Elm Street" d4 d5 115 left 22 no-ads 1 right 20 no-ads 1
street "Elm Street" d5 d6 115 left 20 no-ads 1 right 23
street "Elm Street" d6 d7 120 left 0 right 17

street "Station Road" depot e1 160 left 0 right 4 busy
street "Station Road" e1 e2 100 left 15 right 12 busy
street "Station Road" e2 e3 140 left 24 no-ads 1 right 27 no-ads 2 busy
street "Station Road" e3 e4 110 left 18 no-ads 1 right 18 busy
street "Station Road" e4 e5 115 left 23 no-ads 1 right 23 no-ads 1 busy
street "Station Road" e5 e6 130 left 22 no-ads 1 right 22 busy
street "Station Road" e6 e7 125 left 16 right 15 busy

street "Hazel Road" f1 f2 130 left 19 no-ads 1 right 19
street "Hazel Road" f2 f3 110 left 18 no-ads 1 right 20 no-ads 1
street "Hazel Road" f3 f4 120 left 24 no-ads 1 right 24
street "Hazel Road" f4 f5 115 left 21 no-ads 1 right 23 no-ads 1
street "Hazel Road" f5 f6 115 left 22 no-ads 1 right 20 no-ads 2
street "Hazel Road" f6 f7 131 left 19 right 19

street "Lime Walk" g1 g2 120 left 17 right 17
street "Lime Walk" g3 g4 110 left 16 no-ads 1 right 15
street "Lime Walk" g4 g5 130 left 16 no-ads 1 right 15
street "Lime Walk" g6 g7 120 left 16 right 15 no-ads 2

street "Maple Drive" h1 h2 106 left 14 right 14
street "Maple Drive" h2 h3 141 left 20 right 17 no-ads 1
street "Maple Drive" h3 h4 110 left 16 right 14
street "Maple Drive" h4 h5 120 left 17 no-ads 1 right 17
street "Maple Drive" h5 h6 125 left 18 right 17
street "Maple Drive" h6 h7 120 left 14 no-ads 2 right 16

street "Brook Crescent" b1 bend 113 left 15 no-ads 1 right 16 no-ads 1
street "Brook Crescent" bend c1 103 left 12 no-ads 1 right 14 no-ads 1
street "Elm Close" d7 close 120 left 18 right 18
street "Chapel Court" h3 court 91 left 10 right 10
street "Farm Lane" a7 farm 699 left 2 right 1

junction a1 0 -5
junction a2 5 110
junction a3 -10 250
junction a4 -10 360
junction a5 0 490
junction a6 -10 610
junction a7 -5 710
junction b1 140 5
junction b2 155 110
junction b3 145 230
junction b4 160 360
junction b5 155 470
junction b6 160 590
junction b7 145 730
junction c1 290 10
junction c2 310 125
junction c3 290 235
junction c4 290 360
junction c5 310 475
junction c6 300 605
junction c7 295 730
junction d1 440 10
junction d2 450 130
junction d3 445 230
junction d4 460 360
junction d5 460 475
junction d6 450 590
junction d7 460 710
junction e1 600 10
junction e2 600 110
junction e3 600 250
junction e4 600 360
junction e5 600 475
junction e6 600 605
junction e7 600 730
junction f1 755 0
junction f2 755 130
junction f3 755 240
junction f4 750 360
junction f5 745 475
junction f6 745 590
junction f7 760 720
junction g1 910 5
junction g2 900 125
junction g3 900 250
junction g4 890 360
junction g5 890 490
junction g6 905 595
junction g7 900 715
junction h1 1055 5
junction h2 1040 110
junction h3 1060 250
junction h4 1050 360
junction h5 1050 480
junction h6 1060 605
junction h7 1060 725
junction farm -700 780
junction close 450 830
junction court 1150 240
junction bend 225 -70
junction depot 600 -150
junction east 1250 360
