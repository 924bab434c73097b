# When the Roast Is Ready

Fits a heat-flow model to a roast's thermometer readings, and prints a likely finishing window and
a timetable for the side dishes.
