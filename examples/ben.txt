# Ben scores well, but would take the branch far too fast.
station Ashby Central
speed 40
signal AC12
speed 70
station Marlbrooke
junction Moor
signal HB1
speed 45
station Saltmere
junction Kiln
signal HB7
speed 20
station Harbour Quay
