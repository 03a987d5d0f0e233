name,x,y
Syrah,0,0
Syrah,160,0
Syrah,160,60
Syrah,80,60
Syrah,80,140
Syrah,0,140
Grenache,90,70
Grenache,170,70
Grenache,170,0
Grenache,260,0
Grenache,270,140
Grenache,90,140
