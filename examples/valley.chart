# The Fenwick Valley, a made-up railway.
line Main line
  station Ashby Central
  speed 40
  signal AC12
  speed 70
  return signal AC9
  station Marlbrook
  signal AC18
  junction Moor Junction
  speed 90
  signal FW3
  speed 50
  station Fenwick

branch Harbour branch from Moor Junction
  speed 25
  signal HB1
  speed 45
  return signal HB2
  station Saltmere
  junction Kiln Junction
  signal HB7
  speed 15
  station Harbour Quay

branch Quarry spur from Kiln Junction
  speed 10
  signal QS2
  station Greystone Quarry
