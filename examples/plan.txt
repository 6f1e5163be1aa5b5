plan: 0,0 1000,0
van: 0,3 480,-4 1000,2
