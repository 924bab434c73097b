diameter 12 cm          # the rolled roast's size
length 25 cm
oven 160 C
target 57 C             # what the center should reach
rest 20 min
shelves 2               # not counting the roast's

side 50 min Roast potatoes
side 30 min Parsnips
side 20 min Yorkshire puddings

serve 15:35             # when you want dinner
start 5 C               # how cold the roast is, with no time until it goes in
