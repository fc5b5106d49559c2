// The shows of the tour, which tour.stet reads. Players keep a record for each number, so a show
// that has been released mustn't change. The columns are:
// - its number
// - the moon's radius, the moon's lap, the sun's lap, and the ticks in a beat
// - the seating chart, and then the leavers (staging.stet)
// - the teacher's holds, in ticks
// - the venue
  1 | 480 800 800 70 | o...o... ..o....o ...o.o.. | B8:1                          | 50-350                   | St Anne's Church Hall
  2 | 469 770 770 72 | .oo..oo. .o..o... ..o.o.oo | C7:2                          | 60-430                   | Little Wapping Library
  3 | 484 900 940 69 | o....... .o....oo .o.o...o | B7:3                          | 50-440                   | The Scout Hut
  4 | 471 900 940 71 | oo..o..o ....o..o ..o...oo | C7:3                          | 290-720                  | Nether Oakley Infants
  5 | 470 900 940 73 | o......o oo..ooo. .o....oo | C8:3                          | 150-550                  | Sunnyside Care Home
  6 | 475 840 840 74 | o.2..o.. .2o..o.o ..o.o..o | B6:2 B2:3                     | 140-630                  | The Bowls Pavilion
  7 | 490 860 860 65 | o......o 2o....o. o...o.oo | A8:1                          | 260-610                  | Mill Lane Youth Club
  8 | 479 850 910 73 | o.....oo o...o..o .o..o..o | B8:2 C8:2                     | 170-590                  | The Old Bakery
  9 | 468 890 940 71 | o......o o.....o. ...o..o. | C7:2 B7:3                     | 40-440                   | Puddleby Village Hall
 10 | 473 840 810 71 | oo...o.. .2....oo ..ooo1.. | B8:2 B2:3                     | 170-610                  | The Corn Exchange
 11 | 469 890 450 66 | .......o o......o o...oooo | C8:2 C6:3                     | 150-300 870-1010         | Foxglove Farm Barn
 12 | 492 860 880 64 | oo...o.. .o....o. .o..o... | A6:1 A2:2                     | 220-480 860-1210         | The Cricket Tea Room
 13 | 467 840 420 67 | ....o..o o.o....o ooooo.oo | C8:2 B1:3                     | 40-180 370-900           | Upper Dimley Juniors
 14 | 491 860 880 66 | oo..o..o ..o.o.oo .o.o.2o. | A8:1 C7:2                     | 40-270 610-860           | The Allotment Shed
 15 | 476 750 750 65 | oo.o...o 2....... .......o | A8:2 B1:3                     | 110-570                  | Bramble End Chapel
 16 | 469 790 810 64 | ..1o.o.o o.o...o. ....ooo2 | A6:1 A3:2                     | 180-300 690-940          | The Garden Centre
 17 | 472 800 400 73 | ......o. o.o....1 .o.2..o. | B1:2 C7:2                     | 80-390 1010-1160         | Otterbrook Rowing Club
 18 | 493 850 880 63 | oo.1.o.. .....o.. o...ooo. | A2:2                          | 590-950                  | The Drill Hall
 19 | 470 840 420 68 | ..oo..oo .....ooo ooo..1oo | C7:1 C6:3                     | 100-230 520-610          | Thistledown Nursery
 20 | 466 780 390 65 | ...oo.o. o.2....o .oo.o.oo | B8:1 B1:2                     | 140-390 890-1160         | Market Snoring Town Hall
 21 | 487 770 770 72 | ......1. .o...o.o .o.ooo.. | A7:2 B8:3                     | 40-510                   | The Lock Keeper's Loft
 22 | 471 850 850 64 | o.o...oo .....ooo oo..ooo. | A8:1 B6:2                     | 110-380 820-890          | Duckpond Lane School
 23 | 470 780 760 71 | .....o.o .o.....o .2o1o.oo | C8:2 C2:3                     | 50-340 740-990 1230-1640 | The Model Railway Club
 24 | 465 840 880 63 | ooo..ooo ooo..... o.o....o | A7:1 A2:3                     | 180-560                  | Great Mumbling Museum
 25 | 481 850 890 65 | ooo1oooo ...o.ooo ......oo | B8:1 C8:2                     | 40-360 660-720           | The Fire Station
 26 | 462 860 890 64 | o..2..oo oooo.o.. .o.oo... | A8:1 A7:2                     | 40-290 720-850           | Pickle Hill Academy
 27 | 467 750 380 68 | .....ooo ..o....o 2oo..ooo | C2:2 C8:3                     | 170-380                  | The Cheese Market
 28 | 477 850 850 63 | o.oooo.o ..o..o.o ..o1.ooo | A8:1 B8:2                     | 170-430 610-690          | St Bede's Crypt
 29 | 488 870 920 68 | 1...2..o o.....oo ..oo..o. | A8:1 C7:2                     | 150-440 890-1000         | The Beekeepers' Hall
 30 | 480 840 910 63 | oooo..o. o....... 2o...... | A7:1 A1:2                     | 110-310 800-1020         | Wobbleton Assembly Rooms
 31 | 470 810 840 64 | o.oooooo ..o..o.. oo.oo.oo | A8:1 B6:2                     | 40-330 760-830           | The Lifeboat Shed
 32 | 489 850 920 62 | oo.....o ooo....o ooooo..o | C8:1 A8:2                     | 40-340 740-850           | Gullhaven Pier
 33 | 470 850 860 62 | o2o.o.oo ...ooo.o .....o.. | B8:1 A8:2                     | 200-540                  | The Fishermen's Mission
 34 | 465 840 420 70 | .1..ooo1 o.....oo ooo..ooo | B8:1 C3:2 B1:5                | 150-410 1240-1420        | Shrimpton Bandstand
 35 | 463 700 700 62 | ...1.1.o ....oooo .....ooo | B7:1 A6:2                     | 100-470 550-760          | The Lighthouse Cellar
 36 | 467 820 840 62 | ooo..... o.oo.... oooo.... | A3:2 B1:3 C3:4                | 580-920                  | Cockle Bay Holiday Camp
 37 | 459 810 820 63 | o.2oo2.o ..o..o.. .....o.2 | A8:1 B6:2 C6:2                | 70-320 600-710           | The Ferry Waiting Room
 38 | 459 780 820 64 | 1.o....o 1..oo.oo ..1...oo | A8:1 B7:2 A1:3                | 40-340 650-750           | Saltby Aquarium
 39 | 467 810 830 62 | .ooo.... .oooooo. .ooooooo | A3:2 B2:3 C8:3                | 570-910                  | The Sailmakers' Loft
 40 | 484 850 910 64 | ooo...o. ooooo... oo...... | A7:1 B1:2                     | 40-240 840-1090          | Limpet Sands Winter Gardens
 41 | 469 800 400 67 | .oo...o. o.ooo..2 o1o..ooo | C1:2 C7:2 C3:5                | 140-390 1220-1420        | The Biscuit Works Canteen
 42 | 468 720 360 69 | .o.o..oo o...oo.o oo...ooo | C6:1 B8:2 C2:5                | 60-180 690-1460          | Cobbler's Row Institute
 43 | 482 850 900 66 | 1...oo.o ooo.o2oo o.oo..1o | A8:1 B7:1 B8:2                | 50-330 600-710           | The Tram Depot
 44 | 472 800 850 61 | 11oo..oo o...o... .1o.oo.. | A2:2 A7:2 A8:5                | 60-300 820-970           | Sootley Miners' Welfare
 45 | 459 850 890 61 | ooo...o. ooo...o. oo.oo.oo | B7:1 C5:1 A7:3                | 70-270 380-590           | The Brass Band Room
 46 | 465 830 850 63 | ooo.oooo o2oo.ooo o.o.o... | A8:1 A7:2 B7:2                | 40-300 620-720           | Bobbin Street Baths
 47 | 456 760 810 62 | oo.oo.oo .......o oooooo.o | A8:1 B8:2 C2:3                | 150-440 600-720          | The Button Factory
 48 | 455 800 400 71 | .o...1.. oooo.oo1 o2oo.ooo | B8:2 C7:2 C8:3                | 40-570 950-1060          | Kiln Road Bingo Hall
 49 | 468 840 840 63 | o.oo.ooo ooo...o. oo..oooo | A7:1 A8:1 B7:2                | 180-410 770-1000         | The Sorting Office
 50 | 454 820 840 66 | ..ooooo. .oo.22oo .oo..2oo | A6:1 B2:2 C3:5                | 40-350 1250-1330         | Grimwick Hippodrome
 51 | 477 800 840 60 | .o2.o..o .oo..oo1 ooooooo. | A8:1 B7:2 B2:3                | 50-280 630-720           | The Sheep Auction
 52 | 475 810 830 64 | oooooo.. ooo..o.. ooo...o. | A3:2 A6:2 B6:5                | 160-340 760-930          | Drizzledale Youth Hostel
 53 | 454 750 760 60 | ..2.ooo. .oooooo. .o1o.ooo | A6:2 B2:2 C8:5                | 200-360 790-980          | The Mountain Rescue Hut
 54 | 462 770 780 60 | ..oo.o.o .ooo.ooo oo.ooooo | A6:1 A3:2 C7:4                | 50-300 1040-1120         | High Tarn Schoolhouse
 55 | 456 820 410 64 | ..o.oo.o .ooo.o2o ooo.oooo | C6:2 B7:3 C1:3                | 120-240 730-830          | The Slate Mine Café
 56 | 478 800 800 60 | oooo.o.. oo.oo... ooooo... | A6:1 A3:2 C3:4                | 40-180 710-890           | Cragfoot Reading Room
 57 | 467 830 820 60 | ooo.ooo. .o.o..oo o.ooo..o | A6:1 A2:2 C1:3                | 60-280 820-930           | The Curling Rink
 58 | 455 830 830 64 | oo.o.ooo ..oooo.. ooo.oooo | A8:1 A7:2 C5:2                | 130-380 520-630          | Loch Dreary Hotel
 59 | 479 810 840 63 | .ooooooo .ooo1..o ooo..oo2 | A6:1 B2:2 B3:3                | 80-290 870-1000          | The Shortbread Shop
 60 | 457 790 820 61 | .ooooo1. .oo1oo.. ooo.o.oo | A6:2 C1:2 C7:3                | 160-420 1170-1300        | Glen Midge Castle
 61 | 473 810 840 64 | o...o.oo oo1oo.oo ..oo..o. | A8:1 A1:2 B8:2 B1:3           | 40-310 830-920           | The Ukulele Society
 62 | 450 740 370 64 | oooo.o.. o2.o.ooo o2ooo2oo | B8:1 B1:2 C2:4                | 140-410 880-1150         | Muddlecombe Manor
 63 | 462 800 800 61 | .oo.ooo. .oo..... ooooo.oo | A6:2 C1:2 C5:3 C2:5           | 60-310 1180-1260         | The Cider Press
 64 | 449 790 820 64 | o1o..ooo o.o...o. .ooooooo | A8:1 C4:1 A6:2                | 40-310 590-740           | Toadstool Wood Camp
 65 | 470 780 790 61 | .ooooo.. .oooooo. .ooooooo | A3:2 A6:2 C6:4                | 150-310 790-960          | The Owl Sanctuary
 66 | 478 780 800 60 | .oo.ooo. ..o.o.o. oooooooo | A6:1 A7:1 A3:2                | 240-410 740-890          | Long Dawdling Tithe Barn
 67 | 476 820 840 60 | o1o1oo.. .2o.o... oooo2o.. | A6:1 A2:2 A3:2 C6:3           | 50-240 790-960           | The Puppet Theatre
 68 | 455 710 680 66 | .o2.ooo1 .ooo.ooo o2.o.ooo | A7:2 B8:2 C2:3 C8:3           | 40-440 990-1460          | Hedgehog Cross Surgery
 69 | 447 780 390 68 | oo.o...o ooo..ooo oooo.ooo | C2:2 C6:2 C7:2 C1:4           | 580-810 1110-1400        | The Jam Makers' Marquee
 70 | 472 820 820 61 | ..o.oo.o ..oo.ooo .oo.oooo | A6:1 A3:2 B6:5 C2:5           | 80-300 1080-1180         | Chipping Muffin Guildhall
 71 | 455 820 820 64 | .ooo.oo. ...ooooo oo11oooo | A6:1 B5:1 A3:2 C8:4           | 210-370 820-1010         | The Motorway Services
 72 | 449 780 810 61 | oooooooo o.ooo1o. ooooo.oo | A8:1 B7:1 A7:3 C7:3           | 70-330 690-830           | Ring Road Leisure Centre
 73 | 454 790 820 60 | 2.1.2ooo ooooooo. ooo...o1 | A8:1 B7:1 B6:2 B3:4           | 90-330 580-740           | The Carpet Warehouse
 74 | 471 790 790 61 | .o1oooo2 oo.oooo. oo2oo1oo | B5:1 A3:2 A6:2 C1:3           | 130-300 790-940          | Platform Nine
 75 | 470 810 820 62 | ooooooo. ooo.o... .ooooooo | A6:1 A3:2 B2:4 C6:5           | 200-370 760-940          | The Airport Lounge
 76 | 446 800 400 58 | oooooooo ooo.oooo oooo.ooo | A1:2 A8:2 B8:2 C7:3           | 40-160 720-1230          | Tower View Primary
 77 | 460 760 760 58 | oooo.2oo oooooooo o1ooooo. | A8:1 B7:1 A1:2 B2:3           | 50-300 770-820           | The Ice Cream Depot
 78 | 448 760 750 63 | .oo..o.o oo.ooo1o ooooooo2 | A6:2 B2:2 C3:2 C1:4 A3:5      | 170-420 1020-1110        | Canal Street Boxing Club
 79 | 450 810 860 64 | .oo.oooo o..o.ooo oooo.ooo | A5:2 A7:2 B1:2 C7:3           | 50-380 1050-1160         | The Department Store
 80 | 470 750 760 58 | ..o.ooo. oooooooo oooooooo | A3:2 A6:2 B1:2 B2:2           | 190-360 760-900          | Kingsbridge Road Cinema
 81 | 450 590 590 68 | .oooooo1 ooo.oooo oooo..oo | A3:1 A6:1 A2:2 C2:4           | 90-200 560-730           | The Children's Hospital
 82 | 472 790 810 62 | oo..oooo oooooooo .ooo2ooo | A8:1 B6:1 B8:1 A1:2 C6:3      | 130-410 580-640          | The Dinosaur Gallery
 83 | 444 780 390 61 | ..oooooo oooooooo ooooooo. | C7:1 C3:2 B2:3 C4:5           | 40-150 720-850           | The Palm House
 84 | 458 730 730 58 | .ooooooo ooo.ooo. o.oooooo | A6:1 A7:1 A3:2 B2:3 C1:3      | 50-300 1090-1160         | The Clockmakers' Hall
 85 | 451 780 810 59 | .oooooo. .oooooo. ooo..oo2 | A6:1 A2:2 C1:2 C3:4 C7:5      | 60-320 1040-1170         | The Penguin House
 86 | 467 800 810 57 | oooooooo ooo1oooo oooooooo | B8:1 C7:2 A6:3 C1:5           | 140-390 650-740          | The University Refectory
 87 | 472 740 750 58 | oo...oo. oooo.ooo oo.ooooo | A6:1 A1:2 B2:2 B1:4           | 160-320 720-890          | The Television Studio
 88 | 452 750 750 58 | ..ooo2o. .o..oo1o oooooooo | C5:1 C1:2 B6:3 C3:4 C6:5      | 100-350 1110-1200        | The Cathedral Cloisters
 89 | 457 790 830 59 | ooooooo. ooooooo. ooooo..o | A7:1 B5:1 A2:2 B1:4           | 140-370 810-980          | The Circus Big Top
 90 | 443 770 390 64 | o.oooooo oooo.22o ooo.oooo | C7:1 C1:2 A8:4 B7:4 C3:5      | 110-380 980-1200         | The Lord Mayor's Parlour
 91 | 441 780 780 59 | ooo2oooo oooooooo ooo2oooo | A7:1 A8:1 B6:1 C6:3 A2:4      | 90-340 780-910           | The Planetarium
 92 | 457 740 760 58 | oooooooo oooo.oo. oooooooo | A8:1 A7:2 C4:2 C7:3 C8:5      | 40-280 620-730           | The Old Observatory
 93 | 444 740 760 58 | .ooooooo oooo.ooo oo21oooo | A5:1 A6:1 A3:2 B3:3 B2:4      | 120-260 710-960          | The Astronomers' Club
 94 | 448 750 780 58 | oooooooo oooooooo oooooooo | A6:1 A8:1 B7:1 C8:3 C7:4      | 80-330 650-800           | The Rocket Hangar
 95 | 440 770 790 66 | ooo.oo1o .o1o..oo o.ooooo2 | A8:1 B2:2 B7:2 B8:3 B3:5      | 100-430 1050-1130        | The Empire Music Hall
 96 | 440 760 790 61 | oo2o.ooo oooooooo oo2o.ooo | A8:1 B7:1 A1:2 A6:2 A7:2      | 140-420 850-990          | The Grand Pavilion
 97 | 440 780 390 58 | oooooooo oooooooo oooooooo | C6:1 C8:1 B1:2 B8:3 A1:5      | 40-170 710-840           | The Theatre Royal
 98 | 441 730 730 57 | .ooo..o. oooooooo oooooooo | C4:1 A2:2 B1:2 B5:2 C1:4      | 40-320 1100-1180         | The Opera House
 99 | 441 720 760 60 | ooooo.oo ooo.oooo ooo.oooo | A8:1 A1:2 B1:2 B7:2 B2:5      | 70-350 520-580 1010-1100 | The Palace Ballroom
100 | 451 760 800 62 | oooooooo 1o1o1ooo oooooooo | A8:1 B1:2 A1:3 B2:3 B7:4 C7:4 | 200-540 1020-1100        | The Royal Eclipse Gala
