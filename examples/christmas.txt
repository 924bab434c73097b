diameter 12 cm
length 25 cm
oven 160 C
target 57 C
rest 20 min
shelves 2               # not counting the roast's

side 50 min Roast potatoes
side 30 min Parsnips
side 20 min Yorkshire puddings

start 13:00 5 C         # when the roast went in, and how cold it was
probe 13:30 7 C
probe 13:50 17 C
probe 14:10 31 C
