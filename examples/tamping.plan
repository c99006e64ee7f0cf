# The tamper would block the ballast train's way back, unless it's kept back with --regulate.
possession from=00:00 due=02:00 limits=1-4

section 1 length=500m
section 2 length=500m
section 3 length=500m
section 4 length=500m

train Ballast route=1,3(30min),1 speed=30km/h
train Tamper route=1,4(10min),1 speed=30km/h start=00:05
