# Ann forgets some places, but knows her speeds.
station Ashby Central
speed 40
speed 70
signal AC18
jn Moor
speed 90
signal FW3
speed 50
station Fenwick
