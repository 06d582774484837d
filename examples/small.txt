junction west 0 0
junction middle 150 0
junction head 150 120
street "High Street" west middle 150 left 20 right 18 no-ads 3 busy
street "Elm Close" middle head 120 left 12 right 0
crossing west toward middle
crossing middle toward west
start Surgery middle north-west
