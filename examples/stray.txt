mon: 0,0 100,0 200,0 300,0 400,0
tue: 0,2 101,1 200,900 300,-2 400,0
wed: 0,1 -700,40 200,1 300,0 400,3
