device gps  id 1 rank 1
device desk id 2 rank 2
device amp  id 3 rank 5
link gps desk
link desk amp
at 5s crash gps
