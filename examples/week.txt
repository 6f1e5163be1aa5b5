# One route on each line: a name, a colon, and X,Y points.
mon: 0,0 10,0 20,0 30,0 40,0
tue: 40,1 30,0 20,-1 9,1 0,0
wed: 0,0 10,0 15,20 25,30 30,0 40,0
block: 0,50 10,50 10,60 0,60 0,50
block again: 10,61 0,60 0,50 10,50 10,61
