# A night of rerailing and drainage, with a ballast train before and a tamper after.
possession from=23:30 due=05:30 limits=11-16

section 11 length=800m
section 12 length=600m
section 13 length=450m
section 14 length=450m
section 15 length=700m
section 16 length=900m

crew Rerail site=13-14 start=23:50 setup=25min work=4h clear=30min
crew Drains site=15 start=00:30 setup=15min work=4h clear=20min abandon=04:15

train Ballast route=11,14(35min),11 speed=15km/h
train Tamper route=16,13(20min),11 speed=10mph start=04:30
